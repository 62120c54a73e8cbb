// The store's removed.txt, which names what has gone from the sets that were kept. It only grows.
import io
import ./checks { CheckedSet }
import ./folders
import ./report
import ./verdict { Judgment }

spec fn log_in(store: Path) -> Path { folders.file_in(store, "removed.txt") }

// Names the records that were judged removed from a set that's about to be kept, if there are any,
// and returns their lines.
pub fn record(store: Path, found: CheckedSet, judgment: Judgment) -> Text {
  lines = report.removals(found, judgment)
  if not lines.is_empty() { save(store, report.date(Clock.now()), lines) }
  lines
}

// Adds the date and these lines. The whole file is saved anew, so a crash can't leave half a name.
pub fn save(store: Path, date: Str, lines: Str) {
  claim if succeeds { io.save_private returned _ }
  claim before io.save_private(path, bytes) {
    path == log_in(store)
      and last folders.read_if_there(from) returned earlier
      and from == path
      and (earlier else []).is_prefix_of(bytes)
      and bytes.ends_with(lines)
  }

  claim never uses files except [files.read, io.save_private]

  path = folders.file_in(store, "removed.txt")
  earlier = folders.read_if_there(path) else []
  line_end = if earlier.is_empty() or earlier.ends_with("\n") { "" } else { "\n" }
  io.save_private(path, concat([earlier, line_end, date, "\n", lines]))
}
