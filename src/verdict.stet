// Judges what a session left: is the set whole, legitimately smaller, or not to be kept?
import ./after_mark
import ./changes { Entry }
import ./checks { CheckedFile, CheckedSet }
import ./endings { Ending }
import ./evidence { End, Evidence }
import ./grounds
import ./records { Record }
import ./timing { Times }

// A file is named by its position in the save.
pub type Progress =
  | finished
  | stopped_before(file: Size)
  | stopped_in(file: Size)
  | missed_first  // It wrote another file, but not the first.

pub table Verdict | is_kept: Bool {
  whole           | true
  smaller         | true
  cut_short       | false
  damaged         | false
}

pub data FileJudgment {
  entries: List<Entry>,
  removed: List<Record>,  // Gone on purpose.
  lost: List<Record>,     // Gone with nothing to show that it was on purpose.
}

pub data Judgment {
  verdict: Verdict,
  ending: Ending,
  is_believed: Bool,  // The exit code was 0, and the files bear that out.
  progress: Progress,
  files_begun: Size,  // How many the save began, before the first that it didn't.
  files: List<FileJudgment>,
}

pub fn judge(good: CheckedSet, found: CheckedSet, times: [Times], ending: Ending) -> Judgment {
  require good.files.size == found.files.size == times.size

  // What fails its checks isn't kept, and what passes them after a finished save is.
  claim if result.verdict.is_kept { found.passes() }
  claim if found.passes() and result.progress is :finished and ending is not :during_restore {
    result.verdict.is_kept
  }

  // A changed set is kept only if its save finished, and nothing is gone without an explanation.
  claim if result.verdict.is_kept and not found.has_same_bytes(good) {
    result.progress is :finished and result.files.all(file => file.lost.is_empty())
  }

  // Rule 7: whatever the exit code, a save that didn't reach every file changes no good copy.
  claim if result.verdict.is_kept and not found.has_same_bytes(good) {
    grounds.reached_every_file(good, found, times)
  }

  // Rule 8: a list calls a record removed only if the files themselves show it.
  claim result.verdict.is_kept or grounds.files_show_removals(good, found, times, result.files)

  // Rule 4: kept or not, a file's missing end counts as lost unless something shows otherwise.
  claim grounds.ends_are_lost_unless_shown(good, found, times, ending, result)

  // Rules 4 and 11: nothing was removed from a file that's as the session found it.
  claim every at, time in times {
    if time.left_over is some(:as_found) { result.files[at].removed.is_empty() }
  }

  // Rule 5: exit code 0 is enough for a save that rewrote every file, whatever else it removed.
  claim if ending is :clean and found.passes() and grounds.reached_every_file(good, found, times) {
    result.verdict.is_kept or grounds.has_doubtful_file(good, found)
  }

  // Rule 3: a file's entries are the records in its bytes that the good copy lacks, once each.
  claim result.files.size == found.files.size
  claim every at in 0..found.files.size {
    grounds.has_every_difference(good.files[at], found.files[at], result.files[at])
  }

  known = evidence.gather(good, found, times, ending)
  ends = List.filled_by(times.size, at => known.end_of(at))
  files = List.filled_by(
    times.size,
    at => judge_file(good.files[at], found.files[at], times[at], ends[at]),
  )
  progress = progress_of(known, ends, files)
  Judgment {
    verdict: verdict_of(known, progress, files),
    ending,
    is_believed: known.trust is :all_done,
    progress,
    files_begun: known.files_begun,
    files,
  }
}

// Sorts the records that a file lacks into those that were removed and those that were lost.
fn judge_file(good: CheckedFile, found: CheckedFile, time: Times, end: End) -> FileJudgment {
  spec is_removal = is_end_a_removal(found, time, end)
  claim if is_removal or good.table.records.is_empty() { result.lost.is_empty() }
  claim grounds.has_every_difference(good, found, result)
  claim if is_removal {
    grounds.is_end_removed(good, found, time, result)
  } else {
    grounds.is_end_lost(good, found, time, result)
  }

  changes.Changes { entries, skipped, tail } =
    changes.compare(good.table.records, found.table.records)
  proof changes.gaps_and_end_are_all(good.table.records, found.table.records)
  if is_end_a_removal(found, time, end) {
    FileJudgment { entries, removed: skipped + tail, lost: [] }
  } else if found.layout.records_may_move or time.left_over is some(:as_found) {
    // Any of them may have moved to the part that's missing, or be newer than this file.
    FileJudgment { entries, removed: [], lost: skipped + tail }
  } else {
    FileJudgment { entries, removed: skipped, lost: tail }
  }
}

// Rule 4: the save has to have reached the file's end. Even then, a flawed record may hide any
// number of others, and a file that's as the session found it is too old to have had them.
fn is_end_a_removal(file: CheckedFile, time: Times, end: End) -> Bool {
  end.is_reached and not file.has_flaw() and time.left_over is not some(:as_found)
}

// Says how far the save got. If it seems to have stopped in several files, that's the last of them.
fn progress_of(known: Evidence, ends: [End], files: [FileJudgment]) -> Progress {
  for at in reverse 0..known.files_begun {
    if is_stopped_in(known.good.files[at], known.found.files[at], files[at].lost, ends[at]) {
      return :stopped_in(at)
    }
  }

  if known.files_begun == 0 and known.wrote_any_file() { return :missed_first }
  if known.began_every_file() { :finished } else { :stopped_before(known.files_begun) }
}

// Whether the save seems to have stopped in this file. A flawed record can explain what's lost, if
// the file is seen to reach its end, or keeps its order and still has its old last record.
fn is_stopped_in(good: CheckedFile, found: CheckedFile, lost: [Record], end: End) -> Bool {
  if end is :cut { return true }
  if lost.is_empty() { return false }
  if not found.has_flaw() or (not end.is_reached and after_mark.hides_end(good, found)) {
    return true
  }

  // Zeros aren't a slip in typing, but what a power cut leaves in place of unwritten data.
  if found.table.records.any(record => record.bytes.has(0)) { return true }
  not end.is_reached and (found.layout.records_may_move or lost.last() == good.table.records.last())
}

fn verdict_of(known: Evidence, progress: Progress, files: [FileJudgment]) -> Verdict {
  passes = known.found.passes()
  if passes and known.found.has_same_bytes(known.good) { return :whole }
  if progress is not :finished { return :cut_short }
  if not passes or known.ending is :during_restore { return :damaged }
  if files.any(file => not file.removed.is_empty()) { :smaller } else { :whole }
}
