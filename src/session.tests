import ./samples { ann, checked, dues, example, offices, roll }

fn at_seconds(seconds: [Int]) -> List<FileTime?> {
  seconds.map(second => some(FileTime.from_seconds(second)))
}

test "a file that an earlier save left is as found only if it has the session's first time" {
  found = checked(example(), [roll([ann()]), dues, offices])
  roll_time = each(0, 1)
  var session = Session { modified: Map.of_pairs([("members.dat", FileTime.from_seconds(0))]) }
  session.last_save["members.dat"] = Trace {
    modified: FileTime.from_seconds(roll_time),
    checksum: copies.checksum_line(found.files[0]),
    was_missed: false,
  }

  // The write to dues.dat has started a new save.
  expected: LeftOver = if roll_time == 0 { :as_found } else { :from_earlier_save }
  expect times("store", session, found, at_seconds([roll_time, 2, 3])).map(time => time.left_over)
    == [some(expected), none, none]
}
