// Judges what a session left: is the set whole, legitimately smaller, or not to be kept?
import ./changes { Entry }
import ./checks { CheckedFile, CheckedSet }
import ./endings { Ending, Trust }
import ./grounds
import ./padding
import ./records { Record }
import ./timing { Times }

// A file is named by its position in the save.
pub type Progress =
  | finished
  | stopped_before(file: Size)
  | stopped_in(file: Size)
  | missed_first  // It wrote another file, but not the first.

pub table Verdict | is_kept: Bool {
  whole           | true
  smaller         | true
  cut_short       | false
  damaged         | false
}

pub data FileJudgment {
  entries: List<Entry>,
  removed: List<Record>,  // Gone on purpose.
  lost: List<Record>,     // Gone with nothing to show that it was on purpose.
}

pub data Judgment {
  verdict: Verdict,
  ending: Ending,
  is_believed: Bool,  // The exit code was 0, and the files bear that out.
  progress: Progress,
  files_begun: Size,  // How many the save began, before the first that it didn't.
  files: List<FileJudgment>,
}

pub fn judge(good: CheckedSet, found: CheckedSet, times: [Times], ending: Ending) -> Judgment {
  require good.files.size == found.files.size == times.size

  // What fails its checks isn't kept, and what passes them after a finished save is.
  claim if result.verdict.is_kept { found.passes() }
  claim if found.passes() and result.progress is :finished and ending is not :during_restore {
    result.verdict.is_kept
  }

  // A changed set is kept only if its save finished, and nothing is gone without an explanation.
  claim if result.verdict.is_kept and not found.has_same_bytes(good) {
    result.progress is :finished and result.files.all(file => file.lost.is_empty())
  }

  // Rule 7: whatever the exit code, a save that didn't reach every file changes no good copy.
  claim if result.verdict.is_kept and not found.has_same_bytes(good) {
    grounds.reached_every_file(good, found, times)
  }

  // Rule 8: a list calls a record removed only if the files themselves show it.
  claim result.verdict.is_kept or grounds.files_show_removals(good, found, times, result.files)

  // Rule 4: kept or not, a file's missing end counts as lost unless something shows otherwise.
  claim grounds.ends_are_lost_unless_shown(good, found, times, ending, result)

  // Rules 4 and 11: nothing was removed from a file that's as the session found it, whatever it
  // lacks.
  claim every at, time in times {
    if time.left_over is some(:as_found) { result.files[at].removed.is_empty() }
  }

  // Rule 5: exit code 0 is enough for a save that rewrote every file, whatever else it removed.
  claim if ending is :clean and found.passes() and grounds.reached_every_file(good, found, times) {
    result.verdict.is_kept or grounds.has_doubtful_file(good, found)
  }

  // Rule 3: a file's entries are the records in its bytes that the good copy lacks, once each.
  claim result.files.size == found.files.size
  claim every at in 0..found.files.size {
    grounds.has_every_difference(good.files[at], found.files[at], result.files[at])
  }

  is_changed = List.filled_by(times.size, at => found.files[at].contents != good.files[at].contents)
  begun = timing.files_begun(times, is_changed)
  is_doubted = ending is :clean and not is_borne_out(good, found, times, begun)
  trust: Trust = if is_doubted { :may_have_failed } else { endings.trust_in(ending) }

  prove every last in 0..begun { grounds.is_reached(good, found, times, last) }
  prove (begun == times.size) == grounds.reached_every_file(good, found, times)

  var files = List<FileJudgment>(), last_cut: Size? = none
  for at, file in found.files {
    invariant if last_cut is none and begun == times.size and found.passes() {
      files.all(done => done.lost.is_empty())
    }

    invariant if trust is :all_done and begun == times.size and not found.has_same_bytes(good) {
      last_cut is none
    }

    invariant if trust is not :all_done {
      every done in 0..at {
        grounds.has_witness_to_end(found.files[done], times, done)
          or files[done].removed == grounds.gaps(good.files[done], found.files[done], times[done])
      }
    }

    invariant files.size == at
    invariant every done in 0..at {
      grounds.is_end_lost(good.files[done], found.files[done], times[done], files[done])
        or not grounds.is_end_hidden(good.files[done], found.files[done])
    }

    invariant every done in 0..at {
      if times[done].left_over is some(:as_found) { files[done].removed.is_empty() }
    }

    invariant every done in 0..at {
      grounds.is_end_lost(good.files[done], found.files[done], times[done], files[done])
        or (grounds.is_end_removed(good.files[done], found.files[done], times[done], files[done])
          and (grounds.is_end_shown(good, found, times, ending, done) or trust is :all_done))
    }

    has_end = reaches_end(good.files[at], file, at, times, begun, trust)
    is_sure = is_end_sure(file, has_end) and times[at].left_over is not some(:as_found)
    judged = judge_file(good.files[at], file, times[at], is_sure)
    if at < begun and is_stopped_in(good.files[at], file, judged.lost, begun, has_end) {
      last_cut = at
    }

    files.push(judged)
  }

  progress: Progress = match last_cut {
    some(at) => :stopped_in(at)
    none if begun == 0 and any at, time in times { timing.is_written(time, is_changed[at]) } =>
      :missed_first
    none if begun < times.size => :stopped_before(begun)
    none => :finished
  }

  verdict = verdict_of(found.passes(), is_changed.has(true), ending, progress, files)
  Judgment { verdict, ending, is_believed: trust is :all_done, progress, files_begun: begun, files }
}

fn verdict_of(
  passes: Bool,
  is_changed: Bool,
  ending: Ending,
  progress: Progress,
  files: [FileJudgment],
) -> Verdict {
  if passes and not is_changed { return :whole }
  if progress is not :finished { return :cut_short }
  if not passes or ending is :during_restore { return :damaged }
  if files.any(file => not file.removed.is_empty()) { :smaller } else { :whole }
}

// Whether the files bear out exit code 0, which a script or an emulator gives whatever happened
// inside it. They do if nothing was saved, or if the save began every file and left a set to keep.
fn is_borne_out(good: CheckedSet, found: CheckedSet, times: [Times], begun: Size) -> Bool {
  proved require good.files.size == found.files.size

  claim if result and not found.has_same_bytes(good) {
    every at, file in found.files {
      not is_visibly_cut(file, begun)
        and (good.files[at].table.records.is_empty()
          or is_end_sure(file, reaches_end(good.files[at], file, at, times, begun, :all_done)))
    }
  }

  claim if found.passes() and begun == times.size {
    result or grounds.has_doubtful_file(good, found)
  }

  claim if result {
    found.passes() and (found.has_same_bytes(good) or begun == times.size)
  }

  if not found.passes() { return false }
  if found.has_same_bytes(good) and times.all(time => time.after == time.before) { return true }

  begun == times.size and every at, file in found.files {
    good.files[at].table.records.is_empty()
      or is_end_sure(file, reaches_end(good.files[at], file, at, times, begun, :all_done))
  }
}

// Whether the save finished this file, as shown by its going on to another. That shows nothing if
// writes may have been lost, and nor does an equal time, which could be from an earlier save.
fn is_passed(file: CheckedFile, at: Size, times: [Times], begun: Size, trust: Trust) -> Bool {
  // The program goes on after a failed write. But a flawed record is the likelier reason for what
  // its file lacks, and that's put back in any case.
  if trust is :may_have_failed and begun == times.size and not has_flaw(file) { return false }

  trust is :stopped | :may_have_failed
    and at < begun
    and timing.is_earlier(times[at].after, times[begun - 1].after)
}

// Whether the save seems to have stopped in this file. A flawed record can explain what's lost, if
// the file is seen to reach its end, or keeps its order and still has its old last record.
fn is_stopped_in(
  good: CheckedFile,
  found: CheckedFile,
  lost: [Record],
  begun: Size,
  has_end: Bool,
) -> Bool {
  if is_visibly_cut(found, begun) { return true }
  if lost.is_empty() { return false }
  if not has_flaw(found) or (not has_end and padding.hides_end(good, found)) { return true }

  // Zeros aren't a slip in typing, but what a power cut leaves in place of unwritten data.
  if found.table.records.any(record => record.bytes.has(0)) { return true }
  not has_end and (found.layout.records_may_move or lost.last() == good.table.records.last())
}

fn has_flaw(file: CheckedFile) -> Bool { file.table.records.any(record => record.flaw is not none) }

// Whether a missing tail is a removal. A flawed record may hide any number of others.
fn is_end_sure(file: CheckedFile, has_end: Bool) -> Bool { has_end and not has_flaw(file) }

// Whether the file ends where the program meant it to.
fn reaches_end(
  good: CheckedFile,
  file: CheckedFile,
  at: Size,
  times: [Times],
  begun: Size,
  trust: Trust,
) -> Bool {
  if is_visibly_cut(file, begun) { return false }
  if is_counted(file, at, begun, trust) { return true }

  // Emptying is the first thing that a save does, so an empty file is most likely a failed one.
  (trust is :all_done or is_passed(file, at, times, begun, trust))
    and (not file.table.records.is_empty() or file.layout.may_be_emptied)
    and not padding.hides_end(good, file)
}

// Whether a count from this save agrees with the file. Some programs start a file with 0 and fill
// its count in last, so only exit code 0 vouches for that one.
fn is_counted(file: CheckedFile, at: Size, begun: Size, trust: Trust) -> Bool {
  file.counts.any(count => {
    count.stated_in < begun
      and count.stated == file.table.records.size
      and (count.stated > 0 or count.stated_in != at or trust is :all_done)
  })
}

// A count in a file that the save didn't reach is out of date, and says nothing.
fn is_visibly_cut(file: CheckedFile, begun: Size) -> Bool {
  file.faults.any(fault => fault is :missing | :torn)
    or (file.table.records.is_empty()
      and file.faults.any(fault => fault is :no_count | :not_one_record))
    or file.counts.any(count => count.stated_in < begun and count.stated > file.table.records.size)
}

fn judge_file(good: CheckedFile, found: CheckedFile, time: Times, is_sure: Bool) -> FileJudgment {
  claim if is_sure or good.table.records.is_empty() { result.lost.is_empty() }
  claim grounds.has_every_difference(good, found, result)
  claim if is_sure {
    grounds.is_end_removed(good, found, time, result)
  } else {
    grounds.is_end_lost(good, found, time, result)
  }

  changes.Changes { entries, skipped, tail } =
    changes.compare(good.table.records, found.table.records)
  proof changes.gaps_and_end_are_all(good.table.records, found.table.records)
  if is_sure {
    FileJudgment { entries, removed: skipped + tail, lost: [] }
  } else if found.layout.records_may_move or time.left_over is some(:as_found) {
    // Any of them may have moved to the part that's missing, or be newer than this file.
    FileJudgment { entries, removed: [], lost: skipped + tail }
  } else {
    FileJudgment { entries, removed: skipped, lost: tail }
  }
}
