import ./endings { Ending }
import ./layout { Layout }
import ./samples {
  ann, bob, checked, cy, dee, dues, example, killed, member, offices, roll, with_control,
}
import ./timing { Times }
import ./verdict

fn listed(layout: Layout, good: [Text], found: [Text]) -> Text {
  times = List.filled(good.size, Times { before: none, after: none })
  judgment = verdict.judge(checked(layout, good), checked(layout, found), times, :outside)
  list(checked(layout, good), checked(layout, found), judgment.files).join("\n").trim_suffix(legend)
}

test "each kind of difference is listed under its file" {
  found: [Text] = [
    roll([member(1, "Anne"), bob(), dee()]),
    "1|20260105|25\n4|soon|25\n4|2027",
    offices,
  ]
  expect listed(example(), [roll([ann(), bob(), cy()]), dues, offices], found) == """
    members.dat
      CHANGED     number: 000001 | name: Anne | joined: 19990131
        from      number: 000001 | name: Ann | joined: 19990131
      NEW         number: 000004 | name: Dee | joined: 19990131
      REMOVED     number: 000003 | name: Cy | joined: 19990131

    dues.dat
      UNREADABLE  member: 4 | paid: soon | amount: 25
      UNFINISHED  4|2027
      PUT BACK    member: 2 | paid: 20260106 | amount: 25


    """
}

test "what follows the end mark is listed apart from the unfinished record before it" {
  members = roll([ann(), bob()])
  found: [Text] = ["{members}\u{1a}{dee()}", "{dues}1|2027\u{1a}0108|25\n2|20270108|25\n", offices]
  expect listed(example(), [members, dues, "{offices}\u{1a}Clerk|2\n"], found)
    == "dues.dat\n  UNFINISHED  1|2027\n  AFTER MARK  member: 2 | paid: 20270108 | amount: 25\n\n"
}

test "a second payment that's the same as the first is listed" {
  members = roll([ann(), bob()])
  expect listed(example(), [members, dues, offices], [members, dues + "2|20260106|25\n", offices])
    == "dues.dat\n  NEW         member: 2 | paid: 20260106 | amount: 25\n\n"
}

test "two new payments that are the same get a line each" {
  members = roll([ann(), bob()])
  payment = "1|20270108|25\n"
  expect listed(example(), [members, dues, offices], [members, dues + payment.repeat(2), offices])
    == "dues.dat\n" + "  NEW         member: 1 | paid: 20270108 | amount: 25\n".repeat(2) + "\n"
}

test "a new member who was given another's number isn't a change to that member" {
  found: [Text] = [roll([ann(), bob(), member(2, "Dee")]), dues, offices]
  text = listed(example(), [roll([ann(), bob()]), dues, offices], found)
  expect text == "members.dat\n  CONFLICT    number: 000002 | name: Dee | joined: 19990131\n\n"
}

// Returns the roll once the secretary has typed in each NEW line, and made each CHANGED one.
fn retyped(restored: [Text], text: Str) -> List<Text> {
  var members = copy restored
  for row in text.lines() {
    [label, "number:", number, "|", "name:", name, ..] = row.words().list() else continue
    typed = member(number.to_int() else panic("it's a number"), name)
    if label == "NEW" { members.push(typed) }
    if label == "CHANGED" {
      members[members.find_where(other => other.starts_with(number)) else panic("it's there")] =
        typed
    }
  }

  members
}

test "doing what a list says overwrites nobody who was saved, and repeats no number" {
  choices = [ann(), bob(), member(2, "Rob"), member(2, "Dee"), cy(), member(3, "Eli")]
  saved = List.filled_by(each(1..=4), _ => choices[each(0..choices.size)])
  restored = [ann(), bob()]
  text = listed(example(), [roll(restored), dues, offices], [roll(saved), dues, offices])
  members = retyped(restored, text)

  expect members.all(one => members.count(other => other[..6] == one[..6]) == 1)
  for one in saved {
    if restored.has(one) or saved.count(other => other[..6] == one[..6]) == 1 {
      expect members.has(one)
    } else {
      // Only the secretary can tell whose number it is.
      expect not members.has(one) and text.contains("name: {one[6..26].trim()} ")
    }
  }
}

test "totals are listed, but not for retyping" {
  expect listed(with_control(), ["a\n", "1\n"], ["a\n", "2\n"])
    == "totals\n  TOTALS      names: 2\n\n"
}

test "any bytes can be shown safely" {
  expect readable("Zoë") == "Zoë" and readable(['Z', 'o', 0xeb]) == "Zoë"
  expect readable([0x1b, '[', 0, 0, 0, 'l', 'l', '\n']) == "<1b>[<00 x3>ll<0a>"
}

test "what's shown is safe to print, and safe text is shown as it is" (
  bytes: List<u8>,
  text: Text,
) {
  expect readable(bytes).char_list().all(char => not char.is_unsafe_to_print())
  if text.char_list().all(char => not char.is_unsafe_to_print()) { expect readable(text) == text }
}

// A roll with no count, in this format.
fn roll_layout(format: Str) -> Layout {
  layout.parse(
    `{"files":[{"name":"roll","format":"`
      + format
      + `","key":["id"],"fields":[`
      + `{"name":"id","kind":"number","width":2},{"name":"name","width":4}]}]}`
  )
}

test "wherever a stray mark falls, each later record is restored or listed, and none is removed" {
  (format, ending) = each(("separated", "\n"), ("fixed", "\r\n"), ("packed", ""))
  declared = roll_layout(format)
  names = ["Ann ", "Bob ", "Cy  ", "Dee ", "Eli "]
  rows = List.filled_by(5, at => {
    "0{at + 1}{if format == "separated" { "," } else { "" }}{names[at]}{ending}"
  })

  // The first three are old. The mark takes the place of any byte but a line's ending.
  row = each(0..5)
  place = each(0..6 + Int(format == "separated"))
  var saved = copy rows
  saved[row] = "{rows[row][..place]}\u{1a}{rows[row][place + 1..]}"
  good = checked(declared, [rows[..3].join("")])
  found = checked(declared, [saved.join("")])

  times = [Times { before: none, after: none }]
  judgment = verdict.judge(good, found, times, each(Ending.clean, killed(9)))
  lines = list(good, found, judgment.files)
  for at in row + 1..5 {
    shown = "id: 0{at + 1} | name: {names[at].trim()}"
    expect lines.count(line => line.ends_with(shown)) == 1
    expect lines.has(if at < 3 { "  PUT BACK    {shown}" } else { "  AFTER MARK  {shown}" })
    if at < 3 { expect judgment.verdict == :cut_short }
  }

  // A mark in the place of a leading zero or a trailing space leaves that record's values too.
  if row < 3 and (place == 0 or rows[row][place] == ' ') {
    expect judgment.verdict == :cut_short and judgment.files[0].removed.is_empty()
    expect not lines.any(line => line.starts_with("  AFTER MARK") and line.contains("{row + 1} |"))
  }
}

// The lines that a list has for what follows the marks, where these are added to the good copy.
fn after_marks(members: Str, payments: Str) -> List<Text> {
  two = roll([ann(), bob()])
  listed(example(), [two, dues, offices], [two + members, dues + payments, offices])
    .lines()
    .filter_map(line => copy try line.strip_prefix("  AFTER MARK  "))
}

test "after a mark, only complete records that fit the layout are listed" {
  expect after_marks(
    "\u{1a}{dee()}{cy()}00",
    "\u{1a}\n1|soon|25\n1|2\n1|20270108|5\u{1a}\n2|20270108|5",
  ) == ["number: 000003 | name: Cy | joined: 19990131", "member: 1 | paid: 20270108 | amount: 5"]
}

test "a member who's repeated after the mark isn't listed, but a second equal payment is" {
  expect after_marks("\u{1a}\n{bob()}{bob()}", "\u{1a} 02|20260106| 25\n")
    == ["member: 02 | paid: 20260106 | amount: 25"]
}

test "a count that follows the mark isn't listed as a record" {
  var declared = with_control()
  declared.files[0].starts_with_count = true
  expect listed(declared, ["1\na\n", "1\n"], ["\u{1a}2\na\nb\n", "1\n"])
    == "names\n  AFTER MARK  name: b\n  PUT BACK    name: a\n\n"
}

// Payments with nothing but digits, after a count.
fn digits_layout(format: Str) -> Layout {
  layout.parse(
    `{"files":[{"name":"dues","format":"`
      + format
      + `","starts_with_count":true,"fields":[`
      + `{"name":"member","kind":"number","width":4},{"name":"cents","kind":"number","width":5}]}]}`
  )
}

test "a payment of digits that comes where the count was lost is listed" {
  payments = "000102500\n000202500\n"
  expect listed(digits_layout("fixed"), ["2\n{payments}"], ["000304000\n{payments}"])
    == "dues\n  NEW         member: 0003 | cents: 04000\n\n"
  expect listed(digits_layout("fixed"), ["2\n{payments}"], [payments]).starts_with("No record")
}
