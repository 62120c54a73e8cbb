import ./layout
import ./samples { ann, bob, checked, dues, example, member, offices, roll, with_control }

fn faults(layout: Layout, texts: [Text]) -> List<Fault> {
  checked(layout, texts).files.flat_map(file => file.faults)
}

fn roll_faults(members: Text) -> List<Fault> { faults(example(), [members, "", ""]) }

test "a whole set passes" {
  expect checked(example(), [roll([ann(), bob()]), dues, offices]).passes()
  expect checked(with_control(), ["a\nb\n", "2\n"]).passes()
}

test "a missing file isn't an empty one" {
  set = check(example(), [copy "0\n".bytes, none, List<u8>()])
  expect set.files.map(file => file.faults.size) == [0, 1, 0]
  expect set.files[1].faults == [:missing] and not set.passes()
}

test "a file's count has to be there and be right" {
  expect roll_faults("") == [:no_count]
  expect roll_faults("2\n{ann()}") == [:wrong_count(2, "members.dat")]
  expect roll_faults("0\n{ann()}") == [:wrong_count(0, "members.dat")]
  expect roll_faults("1\n{ann()}0") == [:torn]
}

test "a control file counts another" {
  expect faults(with_control(), ["a\n", "2\n"]) == [:wrong_count(2, "totals")]
  expect faults(with_control(), ["a\n", ""]) == [:not_one_record]
  expect faults(with_control(), ["a\n", "x\n"]) == [:flawed(0, :invalid(0))]
  expect not checked(with_control(), ["a\n", "99999999999999999999\n"]).passes()
}

test "keys are unique and references lead to them" {
  expect roll_faults(roll([ann(), member(1, "Other")])) == [:repeated_key(1)]
  expect faults(example(), [roll([ann()]), dues, offices]) == [:dangling(1, 0)]
  expect faults(example(), [roll([bob()]), "", offices]) == [:dangling(0, 1)]
}

test "keys are compared field by field, without spaces or leading zeros" {
  declared = layout.parse(
    `{"files":[{"name":"a","format":"separated","key":["x","y"],`
      + `"fields":[{"name":"x","kind":"number"},{"name":"y"}]}]}`
  )
  expect faults(declared, ["1,11\n11,1\n1,011\n0,1\n"]).is_empty()
  expect faults(declared, ["1,a\n2,a\n 01 , a\n"]) == [:repeated_key(2)]
}

test "member 0 is a key like any other" {
  payment = "0|20260105|25\n"
  expect faults(example(), [roll([member(0, "Nil")]), payment, ""]).is_empty()
  expect faults(example(), [roll([ann()]), payment, ""]) == [:dangling(0, 0)]
}

test "a counted file fails wherever it's cut" {
  whole = roll([ann(), bob()])
  for size in 0..whole.size { expect not roll_faults(whole[..size]).is_empty() }
}
