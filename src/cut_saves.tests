import system { FileTime }
import ./layout { Layout }
import ./samples { checked, killed }
import ./verdict { Judgment }

// A roll, and a file that's saved before or after it.
fn two_files(has_count: Bool, roll_at: Size) -> Layout {
  var declared = layout.parse(
    `{"files":[{"name":"roll","format":"separated","key":["id"],"fields":[{"name":"id"},{"name":"name"}]},`
      + `{"name":"notes","format":"separated","fields":[{"name":"note"}]}]}`
  )
  declared.files[0].starts_with_count = has_count
  declared.files.swap(0, roll_at)
  declared
}

// Judges a save that stopped in the roll, having written `left`.
fn stopped_in_roll(declared: Layout, was: Text, left: Text, ending: Ending) -> Judgment {
  roll_at = declared.position("roll")
  var before = List.filled(2, copy "note\n"), after = copy before
  before[roll_at] = was
  after[roll_at] = left
  times = List.filled_by(2, at => Times {
    before: FileTime.from_seconds(0),
    after: FileTime.from_seconds(if at <= roll_at { at + 1 } else { 0 }),
  })

  verdict.judge(checked(declared, before), checked(declared, after), times, ending)
}

fn ids(records: [Record]) -> List<Text> { records.map(record => record.bytes[..1].utf8_lossy()) }

test "whatever a save changed and wherever it's cut, nobody that it meant to write drops off" {
  has_count = each(false, true)
  roll_at: Size = each(0, 1)
  ending: Ending = each(Ending.clean, killed(9), Ending.unseen)
  declared = two_files(has_count, roll_at)
  was = (if has_count { "3\n" } else { "" }) + "1,A\n2,B\n3,C\n"
  for choice in 0..54 {
    // Each member is unchanged, renamed or removed, and one may join.
    meant: List<Text> = [
      ["1,A\n", "1,X\n", ""][choice % 3],
      ["", "4,D\n"][choice / 27],
      ["2,B\n", "2,Y\n", ""][choice / 3 % 3],
      ["3,C\n", "3,Z\n", ""][choice / 9 % 3],
    ]
      .filter(line => line != "")
      .map(line => copy line)
    whole = (if has_count { "{meant.size}\n" } else { copy "" }) + meant.join("")
    for size in 0..whole.size {
      left = whole[..size]
      judgment = stopped_in_roll(declared, was, left, ending)
      cut_off = meant
        .filter(line => line != "4,D\n" and not left.contains(line))
        .map(line => copy line[..1])
      if cut_off.is_empty() { continue }

      is_exception = ending is :clean and roll_at == 1 and not has_count and left.ends_with("\n")
      judged = judgment.files[roll_at]
      expect judgment.verdict == if is_exception { :smaller } else { :cut_short }
      for id in cut_off {
        expect ids(judged.removed).has(id) == is_exception
        expect ids(judged.lost).has(id) != is_exception
      }
    }
  }
}

// Ann became Zoe, and was to be written last.
test "without records_may_move, a member who moved and was then cut off looks removed" {
  was = "1,Ann\n2,Bob\n"
  kept = stopped_in_roll(two_files(has_count: false, roll_at: 1), was, "2,Bob\n", killed(9))
  expect kept.verdict == :smaller and ids(kept.files[1].removed) == ["1"]

  restored =
    stopped_in_roll(two_files(has_count: true, roll_at: 1), "2\n{was}", "2\n2,Bob\n", killed(9))
  expect restored.verdict == :cut_short and ids(restored.files[1].removed) == ["1"]
}

table Row  | text: Str {
  ann      | "1,Ann\n"
  bob      | "2,Bob\n"
  cy       | "3,Cy\n"
  renamed  | "1,Zoe\n"
  joined   | "4,Dee\n"
  mistyped | "2,Bob,Jr\n"
}

type Rows = List<Row> where it.size <= 4

// Judges a save that began both files. If the roll has a count, that's of `meant` records.
fn judge_roll(declared: Layout, was: [Row], saved: [Row], meant: Int, ending: Ending) -> Judgment {
  roll_at = declared.position("roll")
  sets = [(was.size, was), (meant, saved)].map(((count, rows)) => {
    var texts = List.filled(2, copy "note\n")
    texts[roll_at] = if declared.files[roll_at].starts_with_count { "{count}\n" } else { "" }
    for row in rows { texts[roll_at] += row.text }

    checked(declared, texts)
  })

  times = [1, 2].map(at => Times { before: none, after: FileTime.from_seconds(at) })
  verdict.judge(sets[0], sets[1], times, ending)
}

test "where records may move, what's missing is judged just as if it used to be last" (
  saved: Rows,
  ending: Ending,
  has_key: Bool,
  has_count: Bool,
  is_cut: Bool,
) {
  roll_at: Size = each(0, 1)
  var fixed = two_files(has_count, roll_at)
  if not has_key { fixed.files[roll_at].key = [] }

  var moving = copy fixed
  moving.files[roll_at].records_may_move = true

  was: List<Row> = [:ann, :bob, :cy]
  missing_last = was.sorted_by(
    row => not saved.has(row) and not (has_key and row is :ann and saved.has(:renamed))
  )
  meant = saved.size + Int(is_cut)
  expect judge_roll(moving, was, saved, meant, ending)
    == judge_roll(fixed, missing_last, saved, meant, ending)
}
