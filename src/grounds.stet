// What a judgment has to rest on, for the claims. None of this is built, and it shares no code with
// the judging itself, which is proved to agree with it.
import ./after_mark
import ./changes
import ./checks { CheckedFile, CheckedSet }
import ./endings { Ending }
import ./format
import ./records { Record }
import ./timing { Times }
import ./verdict { FileJudgment, Judgment }

// Whether each record that's called removed is a gap, or is from a file whose end has a witness.
pub spec fn files_show_removals(
  good: CheckedSet,
  found: CheckedSet,
  times: [Times],
  judged: [FileJudgment],
) -> Bool {
  good.files.size == found.files.size == times.size == judged.size
    and every at, file in found.files {
      has_witness_to_end(file, times, at)
        or judged[at].removed == gaps(good.files[at], file, times[at])
    }
}

// Whether each file's missing end counts as lost, unless something shows otherwise. Exit code 0 is
// enough only in a set that's kept. If some of the end is after the mark, only a count is.
pub spec fn ends_are_lost_unless_shown(
  good: CheckedSet,
  found: CheckedSet,
  times: [Times],
  ending: Ending,
  judgment: Judgment,
) -> Bool {
  good.files.size == found.files.size == times.size == judgment.files.size
    and every at, file in found.files {
      is_end_lost(good.files[at], file, times[at], judgment.files[at])
        or (is_end_removed(good.files[at], file, times[at], judgment.files[at])
          and not is_end_hidden(good.files[at], file)
          and (is_end_shown(good, found, times, ending, at)
            or (ending is :clean and judgment.verdict.is_kept)))
    }
}

// No file is as it was before the save, and none follows one that's missing or newer.
pub spec fn reached_every_file(good: CheckedSet, found: CheckedSet, times: [Times]) -> Bool {
  is_reached(good, found, times, times.size - 1)
}

// The same, of the files up to this one.
pub spec fn is_reached(good: CheckedSet, found: CheckedSet, times: [Times], last: Int) -> Bool {
  good.files.size == found.files.size == times.size
    and last < times.size
    and every at in 0..last + 1 {
      (times[at].after != times[at].before or found.files[at].contents != good.files[at].contents)
        and times[at].left_over is none
        and if at > 0 {
          times[at - 1].after is some(previous)
            and if times[at].after is some(own) { previous <= own }
        }
    }
}

// A count that this save wrote agrees with the file, and isn't a 0 at its start. Or the program was
// seen to end, with no writes lost, and this save had gone on to another file at a later time. A
// program that began every file and then exited may have gone on after a failed write.
pub spec fn is_end_shown(
  good: CheckedSet,
  found: CheckedSet,
  times: [Times],
  ending: Ending,
  at: Int,
) -> Bool {
  file = found.files.get(at) else return false
  file.counts.any(
    count => count.stated == file.table.records.size
      and (count.stated > 0 or count.stated_in != at)
      and is_reached(good, found, times, count.stated_in)
  )
    or (ending is not :disk_full | :unseen | :outside | :during_restore
      and not ((ending is :clean or is_error_exit(ending))
        and reached_every_file(good, found, times))
      and any next in at + 1..times.size {
        is_reached(good, found, times, next)
          and times[at].after is some(own)
          and times[next].after is some(later)
          and own < later
      })
}

// The command exited with an error, or a process that it left behind failed.
pub spec fn is_error_exit(ending: Ending) -> Bool {
  ending is :troubled(first, has_orphan_failed) and (first is :exited(_) or has_orphan_failed)
}

// A record that's gone from the file's end is after its mark, and no count agrees with the file.
spec fn is_end_hidden(good: CheckedFile, found: CheckedFile) -> Bool {
  after_mark.is_end_behind_mark(good, found)
    and found.counts.all(count => count.stated != found.table.records.size)
}

// A file is empty and may not be emptied, or has some of its missing end after its mark.
pub spec fn has_doubtful_file(good: CheckedSet, found: CheckedSet) -> Bool {
  good.files.size == found.files.size and any at, file in found.files {
    (file.table.records.is_empty() and not file.layout.may_be_emptied)
      or after_mark.is_end_behind_mark(good.files[at], file)
  }
}

pub spec fn is_end_lost(
  good: CheckedFile,
  found: CheckedFile,
  time: Times,
  judged: FileJudgment,
) -> Bool {
  judged.removed == gaps(good, found, time) and judged.lost == missing_end(good, found, time)
}

pub spec fn is_end_removed(
  good: CheckedFile,
  found: CheckedFile,
  time: Times,
  judged: FileJudgment,
) -> Bool {
  judged.removed == gaps(good, found, time) + missing_end(good, found, time)
    and judged.lost.is_empty()
}

// A count agrees with the file, or a file that's saved after it was written at a later time.
spec fn has_witness_to_end(file: CheckedFile, times: [Times], at: Size) -> Bool {
  file.counts.any(count => count.stated == file.table.records.size)
    or any next in at + 1..times.size {
      times[at].after is some(own) and times[next].after is some(later) and own < later
    }
}

// The records that are gone from before an unchanged one, in a file that keeps its order.
spec fn gaps(good: CheckedFile, found: CheckedFile, time: Times) -> [Record] {
  if found.layout.records_may_move or time.left_over is some(:as_found) { return [] }
  changes.gaps(good.table.records, found.table.records)
}

// The missing records that a cut could have taken. Where records may move, or the whole save has
// been lost, that's all of them.
spec fn missing_end(good: CheckedFile, found: CheckedFile, time: Times) -> [Record] {
  if found.layout.records_may_move or time.left_over is some(:as_found) {
    return changes.missing(good.table.records, found.table.records, 0, good.table.records.size)
  }

  changes.missing_end(good.table.records, found.table.records)
}

pub spec fn has_every_difference(
  good: CheckedFile,
  found: CheckedFile,
  judged: FileJudgment,
) -> Bool {
  opaque

  judged.entries.map(entry => entry.record.bytes) == differences(good, found)
    and every record in found.table.records {
      good.table.records.any(old_one => old_one.bytes == record.bytes)
        or judged.entries.any(entry => entry.record == record)
    }
}

// The complete records in one file's bytes that aren't in the good copy's, extra copies included.
pub spec fn differences(good: CheckedFile, found: CheckedFile) -> List<List<u8>> {
  format.extra(
    format.records_in(good.layout, good.contents else []),
    format.records_in(found.layout, found.contents else []),
  )
}
