// Rule 4: weighs what's known of a save, to say whether each file ends where the program meant it
// to.
import ./after_mark
import ./checks { CheckedSet }
import ./endings { Ending, Trust }
import ./grounds
import ./timing { Times }

// What's known of a file's end, and whether that shows that the save reached it.
pub table End | is_reached: Bool {
  counted     | true   // A count from this save agrees with the file.
  believed    | true   // Exit code 0 vouches for it.
  passed      | true   // The save went on to a later file.
  cut         | false  // The file is missing or torn, or is shorter than its count.
  unshown     | false  // Nothing vouches for it.
  emptied     | false  // That's the first thing that a save does, so it's most likely a failed one.
  behind_mark | false  // Some of what it lacks is after its end mark.
}

// A file is named by its position in the save.
pub type Evidence {
  pub readonly good: read CheckedSet,
  pub readonly found: read CheckedSet,
  pub readonly times: [Times],
  pub readonly ending: Ending,
  pub readonly files_begun: Size,
  pub readonly trust: Trust,
}
  claim @good.files.size == @found.files.size == @times.size and @files_begun <= @times.size
  claim every last in 0..@files_begun { grounds.is_reached(@good, @found, @times, last) }
  claim (@files_begun == @times.size) == grounds.reached_every_file(@good, @found, @times)

  // Exit code 0 may be doubted, and is then taken for an error exit.
  claim @trust == endings.trust_in(@ending) or (@ending is :clean and @trust is :may_have_failed)

pub fn gather(good: CheckedSet, found: CheckedSet, times: [Times], ending: Ending) -> Evidence {
  require good.files.size == found.files.size == times.size

  files_begun = timing.files_begun(times, found.changes_from(good))
  evidence = Evidence { good, found, times, ending, files_begun, trust: endings.trust_in(ending) }
  if evidence.trust is :all_done and not evidence.is_borne_out() {
    return Evidence { ..evidence, trust: :may_have_failed }
  }

  evidence
}

// Whether the files bear out exit code 0, which a script or an emulator gives whatever happened
// inside it. They do if nothing was saved, or if the save began every file and left a set to keep.
fn Evidence.is_borne_out(self) -> Bool {
  proved require @trust is :all_done

  claim if result and not @found.has_same_bytes(@good) {
    every at, file in @good.files {
      @end_of(at) is not :cut and (file.table.records.is_empty() or @end_of(at).is_reached)
    }
  }

  claim if @found.passes() and @began_every_file() {
    result or grounds.has_doubtful_file(@good, @found)
  }

  claim if result {
    @found.passes() and (@found.has_same_bytes(@good) or @began_every_file())
  }

  if not @found.passes() { return false }
  if @found.has_same_bytes(@good) and @times.all(time => time.after == time.before) { return true }

  @began_every_file()
    and every at, file in @good.files { file.table.records.is_empty() or @end_of(at).is_reached }
}

pub fn Evidence.began_every_file(self) -> Bool { @files_begun == @times.size }

pub fn Evidence.wrote_any_file(self) -> Bool {
  is_changed = @found.changes_from(@good)
  any at, time in @times { timing.is_written(time, is_changed[at]) }
}

pub fn Evidence.end_of(self, at: Size) -> End {
  require at < @times.size

  claim if @found.passes() { result is not :cut }
  claim if result.is_reached and @trust is not :all_done and not @found.files[at].has_flaw() {
    grounds.is_end_shown(@good, @found, @times, @ending, at)
  }

  if @is_visibly_cut(at) { return :cut }
  if @is_counted(at) { return :counted }
  if @trust is not :all_done and not @is_passed(at) { return :unshown }

  // For these two, only a count would have done.
  file = @found.files[at]
  if file.table.records.is_empty() and not file.layout.may_be_emptied { return :emptied }
  if after_mark.hides_end(@good.files[at], file) { return :behind_mark }

  if @trust is :all_done { :believed } else { :passed }
}

// A count in a file that the save didn't reach is out of date, and says nothing.
fn Evidence.is_visibly_cut(self, at: Size) -> Bool {
  file = @found.files[at]
  size = file.table.records.size
  file.faults.any(fault => fault is :missing | :torn)
    or (size == 0 and file.faults.any(fault => fault is :no_count | :not_one_record))
    or file.counts.any(count => count.stated_in < @files_begun and count.stated > size)
}

// Whether a count from this save agrees with the file. Some programs start a file with 0 and fill
// its count in last, so only exit code 0 vouches for that one.
fn Evidence.is_counted(self, at: Size) -> Bool {
  file = @found.files[at]
  file.counts.any(count => {
    count.stated_in < @files_begun
      and count.stated == file.table.records.size
      and (count.stated > 0 or count.stated_in != at or @trust is :all_done)
  })
}

// Whether the save finished this file, as shown by its going on to another. An equal time shows
// nothing, since it could be from an earlier save.
fn Evidence.is_passed(self, at: Size) -> Bool {
  does_later_file_count = match @trust {
    :all_done | :stopped => true
    :may_be_lost => false

    // The program goes on after a failed write. But a flawed record is the likelier reason for what
    // its file lacks, and that's put back in any case.
    :may_have_failed => not @began_every_file() or @found.files[at].has_flaw()
  }

  does_later_file_count
    and at < @files_begun
    and timing.is_earlier(@times[at].after, @times[@files_begun - 1].after)
}
