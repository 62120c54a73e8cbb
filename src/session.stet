// The store's session.json, which is there from before the old program starts until its work has
// been judged. It says when each file had last been written, to show which ones a save reached.
import io
import json { Json }
import system { FileTime }
import ./checks { CheckedSet }
import ./copies
import ./folders
import ./office { Office }
import ./verdict { Times }

pub data Session {
  modified: Map<Text, FileTime>,
  good_copy: Int? = none,  // The number of the copy that it began with. Later ones are its own.
}

Session is Json { is_saved = true }

pub fn begin(office: Office) -> Session {
  claim if succeeds { copies.latest_number(office.store) returned result.good_copy }

  var modified = Map<Text, FileTime>()
  for at, time in office.times() {
    if time is some(known) { modified[office.layout.files[at].name] = known }
  }

  begun = Session { modified, good_copy: copies.latest_number(office.store) }
  io.save("{office.store}/session.json", json.encode(begun))
  begun
}

// Pairs each file's time now with its time when the session began, if there is one.
pub fn times(store: Path, begun: Session?, found: CheckedSet, now: [FileTime?]) -> List<Times> {
  List.filled_by(now.size, at => {
    file = found.files[at]
    before = begun?.modified.get(file.layout.name)
    is_left_over =
      now[at] == before and begun?.good_copy is some(first) and copies.has_file(store, first, file)
    Times { before, after: now[at], is_left_over }
  })
}

pub fn unsettled(store: Path) -> Session? {
  saved = try folders.read_if_there("{store}/session.json")

  // Files can be judged without the earlier times, so a damaged record needn't block a recovery.
  json.decode_saved<Session>(saved) catch e {
    Log.line("muster: session.json can't be read, so the files are judged without it: {e}")
    Session { modified: Map() }
  }
}

pub fn end(store: Path) { io.remove("{store}/session.json") }
