// Rule 4, from the members' side: what becomes of a record that a save meant to write and didn't.
// These claims start from what happened to the save, and not from how the judgment works.
import ./changes
import ./checks { CheckedSet }
import ./endings { Ending }
import ./grounds
import ./records { Record }
import ./timing { Times }
import ./verdict

// The save meant to write the records in file `at`, and then `cut_off`, which has this member,
// changed or not. Then the set isn't kept, and the member is put back and not called removed.
pub proof fn nobody_drops_off(
  good: CheckedSet,
  found: CheckedSet,
  times: [Times],
  ending: Ending,
  at: Size,
  cut_off: [Record],
  member: Record,
) {
  require good.files.size == found.files.size == times.size and at < times.size
  require good.files[at].layout == found.files[at].layout
  require good.files[at].table.records.has(member) and member.key is not none
  require cut_off.any(record => record.key == member.key)
  require found.files[at].table.records.all(record => record.key != member.key)
  require found.files[at].layout.records_may_move
    or keeps_order(good.files[at].table.records, found.files[at].table.records + cut_off)
  require is_cut(good, found, times, ending, at)

  claim if verdict.judge(good, found, times, ending) returns judgment {
    not judgment.verdict.is_kept
      and judgment.files[at].lost.has(member)
      and not judgment.files[at].removed.has(member)
  }

  spec was = good.files[at].table.records
  spec left = found.files[at].table.records
  prove left.all(record => record.bytes != member.bytes)
  prove not found.has_same_bytes(good)
  cut_end_is_lost(good, found, times, ending, at)
  if found.files[at].layout.records_may_move {
    is_among_missing(was, left, member)
  } else {
    is_in_missing_end(was, left, cut_off, member)
  }
}

// The save writes nobody after an unchanged record that used to follow them.
pub spec fn keeps_order(good: [Record], meant: [Record]) -> Bool {
  every later, follower in good {
    every at in 0..later {
      every place, record in meant {
        if record.key == good[at].key {
          every earlier in 0..place { meant[earlier].bytes != follower.bytes }
        }
      }
    }
  }
}

// The ways in which file `at` comes to lack its end. Each count that this save wrote for it is for
// all that it meant to write, or is a 0 at its start that's yet to be filled in. Rule 4's
// exceptions are left out. One is that the save stopped in the last file, which has no count but
// such a 0, and the exit code was 0. The other is a failed write that's hidden by a 0, by a kill,
// or by the save's stopping later.
pub spec fn is_cut(
  good: CheckedSet,
  found: CheckedSet,
  times: [Times],
  ending: Ending,
  at: Size,
) -> Bool {
  file = found.files.get(at) else return false
  counts_are_true = file.counts.all(count => {
    count.stated > file.table.records.size
      or (count.stated == 0 and count.stated_in == at)
      or not grounds.is_reached(good, found, times, count.stated_in)
  })

  may_have_lost_writes = ending is :unseen | :disk_full | :outside | :during_restore
  may_have_failed_to_write = grounds.is_reached(good, found, times, times.size - 1)
    and (grounds.is_error_exit(ending) or (ending is :clean and not found.passes()))
  stopped_here = if at + 1 < times.size {
    not grounds.is_reached(good, found, times, at + 1)
  } else {
    ending is not :clean
      or file.counts.any(
        count => count.stated > 0 or count.stated_in != at or file.table.records.size > 0
      )
  }

  counts_are_true and (may_have_lost_writes or may_have_failed_to_write or stopped_here)
}

// Rule 4: where records may move, it doesn't matter what the save meant to write, or whether
// records have keys. Nothing in a file that was cut is called removed, and whatever it lacks is put
// back.
pub proof fn a_cut_removes_nothing(
  good: CheckedSet,
  found: CheckedSet,
  times: [Times],
  ending: Ending,
  at: Size,
) {
  require good.files.size == found.files.size == times.size and at < times.size
  require good.files[at].layout == found.files[at].layout
  require found.files[at].layout.records_may_move
  require is_cut(good, found, times, ending, at)

  spec was = good.files[at].table.records
  spec left = found.files[at].table.records
  claim if verdict.judge(good, found, times, ending) returns judgment {
    judgment.files[at].removed.is_empty() and every place, record in was {
      if changes.is_missing(was, left, place) {
        not judgment.verdict.is_kept and judgment.files[at].lost.has(record)
      }
    }
  }

  cut_end_is_lost(good, found, times, ending, at)
  changes.missing_has(was, left, 0, was.size)
  if found.has_same_bytes(good) { none_is_missing(was, left) }
}

// Rule 4: after an error exit, or the failure of a process that was left behind, a set that lacks
// a file's last record is kept only if a count agrees.
pub proof fn an_error_exit_needs_a_count(
  good: CheckedSet,
  found: CheckedSet,
  times: [Times],
  ending: Ending,
  at: Size,
) {
  require grounds.is_error_exit(ending)
  require good.files.size == found.files.size == times.size and at < times.size
  require good.files[at].layout == found.files[at].layout

  spec was = good.files[at].table.records
  spec left = found.files[at].table.records

  require changes.is_missing(was, left, was.size - 1)

  claim if verdict.judge(good, found, times, ending) returns judgment {
    not judgment.verdict.is_kept or found.files[at].counts.any(count => count.stated == left.size)
  }

  changes.last_passed_is_found(was, left)
  changes.missing_has(was, left, changes.records_passed(was, left), was.size)
  changes.missing_has(was, left, 0, was.size)
  if found.has_same_bytes(good) { none_is_missing(was, left) }
}

// Records with no key, such as payments: a save that only adds to the end leaves no gap, wherever
// it's cut, and even if some are equal.
pub proof fn a_cut_leaves_no_gap(good: [Record], added: [Record], found: [Record]) {
  require found.is_prefix_of(good + added)

  claim changes.gaps(good, found).is_empty()

  prove every at in 0..changes.records_passed(good, found) {
    not changes.is_missing(good, found, at)
  } by {
    changes.start_is_not_missing(good, added, found, at)
  }

  changes.missing_has(good, found, 0, changes.records_passed(good, found))
}

proof fn cut_end_is_lost(
  good: CheckedSet,
  found: CheckedSet,
  times: [Times],
  ending: Ending,
  at: Size,
) {
  require good.files.size == found.files.size == times.size and at < times.size
  require is_cut(good, found, times, ending, at)

  claim if verdict.judge(good, found, times, ending) returns judgment {
    grounds.is_end_lost(good.files[at], found.files[at], times[at], judgment.files[at])
      or (found.has_same_bytes(good)
        and grounds.is_end_removed(good.files[at], found.files[at], times[at], judgment.files[at]))
  }

  prove not grounds.is_end_shown(good, found, times, ending, at)
}

proof fn none_is_missing(good: [Record], found: [Record]) {
  require changes.bytes_of(good) == changes.bytes_of(found)

  claim every at in 0..good.size { not changes.is_missing(good, found, at) }
}

proof fn is_among_missing(good: [Record], found: [Record], member: Record) {
  require good.has(member)
  require found.all(record => record.key != member.key and record.bytes != member.bytes)

  claim changes.missing(good, found, 0, good.size).has(member)

  changes.missing_has(good, found, 0, good.size)
}

proof fn is_in_missing_end(good: [Record], found: [Record], cut_off: [Record], member: Record) {
  require good.has(member) and member.key is not none
  require cut_off.any(record => record.key == member.key)
  require found.all(record => record.key != member.key and record.bytes != member.bytes)
  require keeps_order(good, found + cut_off)

  claim changes.missing_end(good, found).has(member) and not changes.gaps(good, found).has(member)

  passed = changes.records_passed(good, found)
  changes.last_passed_is_found(good, found)
  changes.missing_has(good, found, 0, passed)
  changes.missing_has(good, found, passed, good.size)
}
