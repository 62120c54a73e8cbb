import system { FileTime }
import ./report
import ./samples {
  ann, bob, checked, cy, dee, dues, example, exited, killed, offices, roll, with_control,
}

// Every file's time was 0 when the session began.
fn written_at(seconds: [Int]) -> List<Times> {
  seconds.map(at => Times { before: FileTime.from_seconds(0), after: FileTime.from_seconds(at) })
}

fn three() -> Text { roll([ann(), bob(), cy()]) }

fn judged(texts: [Text], seconds: [Int], ending: Ending) -> Judgment {
  good = checked(example(), [three(), dues, offices])
  judge(good, checked(example(), texts), written_at(seconds), ending)
}

fn outcome(texts: [Text], seconds: [Int], ending: Ending) -> (Verdict, Progress) {
  judgment = judged(texts, seconds, ending)
  (judgment.verdict, judgment.progress)
}

const first_dues = "1|20260105|25\n"

test "a finished save is kept, however the program ended" {
  ending: Ending = each(Ending.clean, killed(11), Ending.unseen)
  expect outcome([roll([ann(), bob(), cy(), dee()]), dues, offices], [1, 2, 3], ending)
    == (:whole, :finished)

  // The count shows that the last member was removed, and the gap that the first payment was.
  expect outcome([roll([ann(), bob()]), dues, offices], [1, 1, 1], ending) == (:smaller, :finished)
  expect outcome([three(), "2|20260106|25\n", offices], [1, 1, 1], ending) == (:smaller, :finished)
}

test "a crash before the save leaves the set whole" {
  expect outcome([three(), dues, offices], [0, 0, 0], killed(11)) == (:whole, :stopped_before(0))
}

test "a save that stopped between files is cut short, though the set passes its checks" {
  four = roll([ann(), bob(), cy(), dee()])
  expect outcome([four, dues, offices], [1, 0, 0], killed(11)) == (:cut_short, :stopped_before(1))

  // The other files are from an earlier save in the same session.
  expect outcome([four, dues, offices], [5, 2, 3], killed(11)) == (:cut_short, :stopped_before(1))
}

test "a removal and a missing tail in one crash are told apart" {
  judgment = judged([roll([ann(), bob()]), first_dues, offices], [1, 2, 0], killed(11))
  expect judgment.verdict == :cut_short and judgment.progress == :stopped_in(1)
  expect judgment.files.map(file => (file.removed.size, file.lost.size)) == [(1, 0), (0, 1), (0, 0)]
}

test "a tail with no count was removed only if the save is seen to have finished the file" {
  texts: [Text] = [three(), first_dues, offices]
  expect outcome(texts, [1, 1, 1], :clean) == (:smaller, :finished)
  expect outcome(texts, [1, 2, 3], killed(11)) == (:smaller, :finished)
  expect outcome(texts, [1, 2, 2], killed(11)) == (:cut_short, :stopped_in(1))
  expect outcome(texts, [1, 2, 3], each(Ending.unseen, Ending.disk_full, Ending.outside))
    == (:cut_short, :stopped_in(1))
}

test "a member who was lost to a failed write, and has a payment, is put back" {
  var layout = example()
  layout.files[0].starts_with_count = false
  good = checked(layout, [ann() + bob(), dues, offices])
  found = checked(layout, [ann(), dues, offices])
  judgment = judge(good, found, written_at([1, 2, 3]), each(exited(1), Ending.clean))
  expect judgment.verdict == :cut_short and judgment.progress == :stopped_in(0)
  expect judgment.files[0].removed.is_empty() and judgment.files[0].lost.size == 1
}

test "a flawed record may hide others, so the tail after it is lost even if the count agrees" {
  flawed = "2\n{ann()}{bob().trim_suffix("\n")}{cy()}"
  judgment = judged([flawed, dues, offices], [1, 2, 3], killed(11))
  expect judgment.files[0].removed.is_empty() and judgment.files[0].lost.size == 2
}

test "an emptied file is cut short even after a clean exit, unless the layout allows it" {
  expect outcome([three(), "", offices], [1, 2, 3], :clean) == (:cut_short, :stopped_in(1))

  var lenient = example()
  lenient.files[1].may_be_emptied = true
  good = checked(lenient, [three(), dues, offices])
  found = checked(lenient, [three(), "", offices])
  expect judge(good, found, written_at([1, 2, 3]), :clean).verdict == :smaller
}

test "wherever a file is cut, an end mark there matters only if the rest follows it" {
  ending: Ending = each(Ending.clean, exited(1), killed(11), Ending.unseen)
  seconds: [Int] = each([1, 2, 3], [1, 2, 2], [1, 2, 0])
  whole: List<Text> = [three(), dues, offices]
  at = each(0..3)
  for size in 0..whole[at].size {
    var cut = copy whole
    cut[at].truncate(size)
    var marked = copy cut
    marked[at] += "\u{1a}\0\0\n{cut[at]}"
    expect judged(marked, seconds, ending) == judged(cut, seconds, ending)

    // The first file has a count, which shows the cut anyway.
    marked[at] = "{cut[at]}\u{1a}\0\0\n{whole[at]}"
    if at == 0 {
      expect judged(marked, seconds, ending) == judged(cut, seconds, ending)
    }

    expect judged(marked, seconds, ending).verdict == :cut_short
  }
}

test "a finished save that fails its checks is damaged" {
  expect outcome([roll([ann(), cy()]), dues, offices], [1, 2, 3], :clean) == (:damaged, :finished)
}

test "a finished save with a mistyped record is damaged, and not cut short" {
  mistyped = "1|20260105|2x\n2|20260106|25\n"
  expect outcome([three(), mistyped, offices], [1, 2, 3], :clean) == (:damaged, :finished)
}

test "records that a power cut left as zeros show where the save stopped, though the count agrees" {
  var packed = with_control()
  packed.files[0].format = :packed
  packed.files[0].fields[0].width = 1
  good = checked(packed, ["abc", "3\n"])
  found = checked(packed, ["a\0\0", "3\n"])
  expect judge(good, found, written_at([1, 2]), :unseen).progress == :stopped_in(0)
}

// A file that's none is missing, and has no time.
fn place_named(texts: [Text?], seconds: [Int], ending: Ending) -> Progress {
  var times = written_at(seconds)
  for at, text in texts {
    if text is none { times[at].after = none }
  }

  found = checks.check(example(), texts.map(text => text.map(there => copy there.bytes)))
  judge(checked(example(), [three(), dues, offices]), found, times, ending).progress
}

test "a second save that stops at a missing file isn't taken to have reached the next" {
  expect place_named([three(), none, "Chair|1\n"], [4, 5, 3], killed(9)) == :stopped_in(1)
}

// Each file as it was, with its first record mistyped, with its last mistyped, and without its
// last.
fn finished_forms() -> List<List<Text>> {
  [
    [three(), roll(["?\n", bob(), cy()]), roll([ann(), bob(), "?\n"]), roll([ann(), bob()])],
    [dues, "1|soon|25\n2|20260106|25\n", first_dues + "2|soon|25\n", first_dues],
    [offices, "Chair|x|1\nBugler|\n", "Chair|1\nBugler|x|\n", "Chair|1\n"],
  ]
}

test "whatever the files hold, and whatever an earlier save left, the place named is the true one" {
  chosen = [each(0..4), each(0..4), each(0..4)]
  whole = List.filled_by(3, at => some(finished_forms()[at][chosen[at]]))
  for begun in 1..=3 {
    // The files that this save didn't begin are from an earlier one in the session.
    seconds = List.filled_by(3, at => if at < begun { at + 4 } else { at + 1 })
    last: Size = begun - 1

    remains: [Text?] = [none, "", "1"]
    for left in remains {
      var texts = copy whole
      texts[last] = left
      expect place_named(texts, seconds, killed(9)) == :stopped_in(last)
    }

    // Only members.dat has a count, so another file that lacks its old last record looks cut.
    expect place_named(whole, seconds, killed(9))
      == if last > 0 and chosen[last] >= 2 {
        :stopped_in(last)
      } else if begun < 3 {
        :stopped_before(begun)
      } else {
        :finished
      }
  }
}

test "an error exit after the last file is judged like a full disk, and an earlier one like a kill" {
  chosen = [each(0..4), each(0..4), each(0..4)]
  good = checked(example(), [three(), dues, offices])
  found = checked(example(), List.filled_by(3, at => finished_forms()[at][chosen[at]]))

  // An unreadable record marks a cut only where it would after a kill. The first file has a count.
  is_flawed = chosen.any(form => form is 1 | 2)
  last_cut = [1, 2].last_where(at => chosen[at] == 3)
  for seconds in [[1, 2, 3], [1, 2, 2], [1, 1, 2], [4, 5, 3], [4, 2, 3]] {
    times = written_at(seconds)
    like: Ending = if seconds.is_sorted() and not is_flawed { :disk_full } else { killed(9) }
    var expected = Judgment { ..judge(good, found, times, like), ending: exited(1) }
    if seconds.is_sorted() and is_flawed {
      expected.files = judge(good, found, times, :disk_full).files
      if last_cut is some(at) and expected.progress is not :stopped_in(2) {
        expected.verdict = :cut_short
        expected.progress = :stopped_in(at)
      }
    }

    expect judge(good, found, times, exited(1)) == expected
  }
}

test "a control file's count is believed only if this save wrote it" {
  good = checked(with_control(), ["a\nb\n", "2\n"])
  fresh = judge(good, checked(with_control(), ["a\n", "1\n"]), written_at([1, 1]), :unseen)
  expect fresh.verdict == :smaller

  stale = judge(good, checked(with_control(), ["x\na\n", "2\n"]), written_at([1, 0]), :unseen)
  expect stale.verdict == :cut_short and stale.files[0].lost.size == 1
}

test "wherever a save is cut, no old record is lost and the file is named" {
  before: [Text] = [three(), dues, offices]
  after: [Text] = [roll([ann(), bob(), cy(), dee()]), dues + "4|20270108|25\n", offices]
  for file in 0..3 {
    for size in 0..after[file].size {
      texts = copy after[..file] + [copy after[file][..size]] + copy before[file + 1..]
      seconds = List.filled_by(3, at => if at <= file { at + 1 } else { 0 })
      judgment = judged(texts, seconds, killed(9))
      expect judgment.verdict == :cut_short
      expect judgment.files.all(judged_file => judged_file.removed.is_empty())

      // Cut just before its new record, dues.dat can't be told from one that's finished.
      expect judgment.progress
        == if texts[1] == dues and file == 1 { :stopped_before(2) } else { :stopped_in(file) }
    }
  }
}

// The example's files with no count, each as it was, longer, with a gap, cut short, and emptied.
fn uncounted_forms() -> List<List<Text>> {
  [
    [ann() + bob() + cy(), ann() + bob() + cy() + dee(), ann() + cy(), ann() + bob(), ann(), ""],
    [dues, dues + "4|20270108|25\n", "2|20260106|25\n", first_dues, first_dues + "2|20", ""],
    [offices, "Chair|1\n", ""],
  ]
}

test "exit code 0 counts as an error exit, unless the files bear it out" {
  var layout = example(), forms = uncounted_forms()
  layout.files[0].starts_with_count = false
  if each(false, true) {
    layout.files.reverse()
    forms.reverse()
  }

  before = forms.map(choices => choices[0])
  texts = forms.map(choices => choices[each(0..choices.size)])
  good = checked(layout, before)
  found = checked(layout, texts)
  for choice in 0..64 {
    seconds = [choice / 16, choice / 4 % 4, choice % 4]
    rewritten = [0, 1, 2].count(at => seconds[at] > 0 or texts[at] != before[at])
    judgment = judge(good, found, written_at(seconds), :clean)
    account = report.account(found, judgment).text()

    if rewritten == 0 {
      expect account == "WHOLE: the files are in order.\n" + report.findings(found)
    } else if rewritten == 3 and seconds.is_sorted() and found.passes() and not texts.has("") {
      gone = [0, 1, 2].map(at => before[at].lines().count(line => not texts[at].contains(line)))
      expect judgment.verdict == if gone.sum() == 0 { :whole } else { :smaller }
      expect judgment.files.map(file => file.removed.size) == gone
      expect account.lines()[1..] == report.findings(found).lines()
    } else {
      failed = judge(good, found, written_at(seconds), exited(1))
      expect Judgment { ..judgment, ending: failed.ending } == failed
      expect account
        == report.account(found, failed).text().replace("The program ended with error 1.\n", "")
    }
  }
}

test "a roll that was killed just after its count of 0 has lost every member" {
  judgment = judged(["0\n", dues, offices], [1, 0, 0], killed(9))
  expect judgment.progress == :stopped_in(0)
  expect judgment.files[0].removed.is_empty() and judgment.files[0].lost.size == 3
}

test "unless exit code 0 is believed, a file with only a count of 0 is judged like an emptied one" (
  ending: Ending,
  may_be_emptied: Bool,
) {
  at = each(0..3)
  forms = uncounted_forms()
  var bare = example()
  bare.files[0].starts_with_count = false
  bare.files[at].may_be_emptied = may_be_emptied

  var counted = copy bare
  counted.files[at].starts_with_count = true

  var texts = forms.map(choices => choices[0])
  bare_good = checked(bare, texts)
  texts[at] = "{texts[at].lines().size}\n{texts[at]}"
  counted_good = checked(counted, texts)
  texts[at] = ""
  emptied = checked(bare, texts)
  texts[at] = each("0\n", " 000\r\n\u{1a}x")
  zeroed = checked(counted, texts)

  for seconds in [[1, 2, 3], [1, 1, 1], [1, 2, 0], [1, 0, 0], [4, 5, 3]] {
    // A file that the save didn't write wouldn't have changed.
    if seconds[at] == 0 { continue }

    judgment = judge(counted_good, zeroed, written_at(seconds), ending)
    if ending is :clean and seconds.is_sorted() and zeroed.passes() {
      expect judgment.verdict == :smaller and judgment.is_believed
    } else {
      expect judgment == judge(bare_good, emptied, written_at(seconds), ending)
    }
  }
}

test "a file's last record that's found after its mark was removed only if a count agrees" (
  ending: Ending,
) {
  // A flawed record doesn't explain it away, and nor does a later file.
  first = each(first_dues, "1|soon|25\n")
  hidden = "{first}\u{1a}02 |20260106|25\n"
  judgment = judged([three(), hidden, offices], [1, 2, each(0, 3)], ending)
  expect judgment.verdict == :cut_short and judgment.progress == :stopped_in(1)
  expect judgment.files[1].removed.is_empty()

  counted = roll([ann(), bob()])
  expect judged(["{counted}\u{1a}\n{cy()}", dues, offices], [1, 2, 3], ending)
    == judged([counted, dues, offices], [1, 2, 3], ending)
}

test "nothing else after a mark affects a judgment" (ending: Ending) {
  // The first is gone from the file's start, and the second from its end.
  left = each("2|20260106|25\n", first_dues)
  padding =
    each(first_dues, "2|20260106|26\n", "2|20260106|25", "2|20260106|25|\n", "3|20270108|5\n")
  expect judged([three(), "{left}\u{1a}{padding}", offices], [1, 2, 3], ending)
    == judged([three(), left, offices], [1, 2, 3], ending)
}

test "where records may move, any missing record that's found after the mark is put back" {
  var moving = example()
  moving.files[1].records_may_move = true
  good = checked(moving, [three(), dues, offices])
  found = checked(moving, [three(), "2|20260106|25\n\u{1a}{first_dues}", offices])
  judgment = judge(good, found, written_at([1, 2, 3]), :clean)
  expect judgment.progress == :stopped_in(1) and judgment.files[1].lost.size == 1
}
