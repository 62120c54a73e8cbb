// The store's session.json, which is there from before the old program starts until its work has
// been judged. It says how the files were before the latest save, to show which ones that reached.
import io
import json { Json }
import system { FileTime }
import ./checks { CheckedFile, CheckedSet }
import ./copies
import ./folders
import ./office { Office }
import ./timing { LeftOver, Times }
import ./verdict { Judgment }

pub data Session {
  modified: Map<Text, FileTime>,
  good_copy: Int? = none,  // The number of the copy that it began with. Later ones are its own.
  last_save: Map<Text, Trace> = Map(),  // How each file was left by the last save that's over.
}

// `checksum` is the file's whole line of SHA256SUMS. That's the field's name in session.json.
pub data Trace { modified: FileTime?, checksum: Text?, was_missed: Bool }

Session is Json { is_saved = true }

pub fn begin(office: Office) -> Session {
  claim if succeeds { copies.latest_number(office.store) returned result.good_copy }

  var modified = Map<Text, FileTime>()
  for at, time in office.times() {
    if time is some(known) { modified[office.layout.files[at].name] = known }
  }

  session = Session { modified, good_copy: copies.latest_number(office.store) }
  save(office.store, session)
  session
}

pub fn save(store: Path, session: Session) { io.save("{store}/session.json", json.encode(session)) }

// Pairs each file's time now with its time when the session began, if there is one, and says which
// are left over from then or from an earlier save.
pub fn times(store: Path, current: Session?, found: CheckedSet, now: [FileTime?]) -> List<Times> {
  require now.size == found.files.size

  // Whoever left it, a file that's left over with the session's first time is as found.
  claim if succeeds {
    every time in result {
      if time.left_over is some(how) { (how is :as_found) == (time.after == time.before) }
    }
  }

  session = current else return now.map(after => Times { before: none, after })
  is_as_left = List.filled_by(now.size, at => session.has_left(found.files[at], now[at]))

  // The last file may still be added to, but a write to any other starts a new save.
  is_new_save = any at in 0..now.size - 1 { not is_as_left[at] }

  List.filled_by(now.size, at => {
    file = found.files[at]
    before = session.modified.get(file.layout.name)
    was_missed = session.last_save.get(file.layout.name)?.was_missed == true
    is_from_earlier_save = is_as_left[at] and (is_new_save or was_missed)
    left_over: LeftOver? = if now[at] != before {
      if is_from_earlier_save { :from_earlier_save } else { none }
    } else if session.began_with(store, file) or is_from_earlier_save {
      :as_found
    } else {
      none
    }

    Times { before, after: now[at], left_over }
  })
}

// Whether the file has the bytes that it had at the session's start.
fn Session.began_with(self, store: Path, file: CheckedFile) -> Bool {
  @good_copy is some(first) and copies.has_file(store, first, file)
}

// Whether the last save that's over left the file with these bytes and this time.
fn Session.has_left(self, file: CheckedFile, modified: FileTime?) -> Bool {
  @last_save.get(file.layout.name) is some(trace)
    and trace.modified == modified
    and trace.checksum == copies.checksum_line(file)
}

// Remembers the files, which are at rest, if their save is over. Returns whether it is.
pub fn Session.note_save(edit self, found: CheckedSet, times: [Times], judgment: Judgment) -> Bool {
  claim @good_copy == old @good_copy

  is_fit = judgment.verdict.is_kept and judgment.progress is :finished
  has_missed = judgment.files_begun < times.size

  // Until a save has been fit or has missed a file, the program may still mend its first one.
  is_over = is_fit or (wrote_last_file(times) and (has_missed or not @last_save.is_empty()))
  if not is_over { return false }

  for at, file in found.files {
    @last_save[file.layout.name] = Trace {
      modified: times[at].after,
      checksum: copies.checksum_line(file),
      was_missed: times[at].left_over is not none,
    }
  }

  true
}

// Whether the last file has been written, and no other since.
fn wrote_last_file(times: [Times]) -> Bool {
  times.last() is some(last)
    and last.left_over is none
    and last.after is some(latest)
    and times.all(time => (time.after else latest) <= latest)
}

pub fn unsettled(store: Path) -> Session? {
  saved = try folders.read_if_there("{store}/session.json")

  // Files can be judged without the earlier times, so a damaged record needn't block a recovery.
  json.decode_saved<Session>(saved) catch e {
    Log.line("muster: session.json can't be read, so the files are judged without it: {e}")
    Session { modified: Map() }
  }
}

pub fn end(store: Path) { io.remove("{store}/session.json") }
