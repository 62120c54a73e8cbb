// What the files' times show of the latest save.
import system { FileTime }

pub data Times {
  before: FileTime?,  // A file's modification time when the session began, if that's known.
  after: FileTime?,   // And now.
  left_over: LeftOver? = none,
}

// A file is left over if it has the bytes and the time that it had before the latest save, whatever
// the good copy holds.
pub type LeftOver =
  | as_found  // It still has the session's first time, so it can only be older than the good copy.
  | from_earlier_save

// Returns how many files the latest save began. It writes them in order, so it didn't reach one
// that's untouched, or that may be left from an earlier save.
pub fn files_begun(times: [Times], is_changed: [Bool]) -> Size {
  require is_changed.size == times.size

  claim result <= times.size
  claim every at in 0..result {
    is_written(times[at], is_changed[at])
      and not (at > 0 and may_be_stale(times[at], times[at - 1]))
  }

  claim (result == times.size) == every at, time in times {
    is_written(time, is_changed[at]) and not (at > 0 and may_be_stale(time, times[at - 1]))
  }

  for at, time in times {
    if not is_written(time, is_changed[at]) { return at }
    if at > 0 and may_be_stale(time, times[at - 1]) { return at }
  }

  times.size
}

pub fn is_written(time: Times, is_changed: Bool) -> Bool {
  time.left_over is none and (is_changed or time.after != time.before)
}

// A file may be from an earlier save if the one before it is newer, or is missing and has no time.
fn may_be_stale(own: Times, previous: Times) -> Bool {
  previous.after is none or is_earlier(own.after, previous.after)
}

pub fn is_earlier(first: FileTime?, second: FileTime?) -> Bool {
  first is some(a) and second is some(b) and a < b
}
