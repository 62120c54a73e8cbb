// The list from which the secretary retypes the work that a restore undid.
part proofs/retyping

import ./after_mark
import ./changes { Entry }
import ./checks { CheckedFile, CheckedSet }
import ./layout { FileLayout }
import ./records { Record }
import ./verdict { FileJudgment }
import ./wording

const legend = """
  NEW         Type this in again.
  CHANGED     Make this change again. The line below it is what the record says now.
  CONFLICT    The save gave this record's number, or other key, to another too. Check your papers.
  REMOVED     This was removed on purpose, and is back. Remove it again.
  PUT BACK    This was missing, and is back. Leave it, unless you know that you removed it.
  TOTALS      The program works these out by itself.
  UNREADABLE  This is damaged. Type it in again if you recognize it.
  UNFINISHED  The save stopped here. Type it in again if you recognize it.
  AFTER MARK  This came after a Ctrl-Z, so it may be stale padding. Check your papers first.

  Anything that the program never saved can't be listed. Check the latest entries against your papers.

  """

// Returns the list's lines.
pub fn list(good: CheckedSet, found: CheckedSet, judged: [FileJudgment]) -> List<Text> {
  require judged.size == found.files.size == good.files.size

  // Rule 3: each entry has a line of its own, below its file's name, even if another is the same.
  claim every at, file in found.files {
    wording.lists(result, file.layout, entry_bytes(judged[at]))
  }

  claim every at, file in found.files { wording.lists_after_mark(result, good.files[at], file) }

  var lines = List<Text>()
  for at, file in found.files {
    invariant every done in 0..at {
      wording.lists(lines, found.files[done].layout, entry_bytes(judged[done]))
    }

    invariant every done in 0..at {
      wording.lists_after_mark(lines, good.files[done], found.files[done])
    }

    spec before = lines
    below = file_lines(good.files[at], file, judged[at])
    if below.is_empty() { continue }
    lines.push(file.layout.name)
    lines.append(below)
    lines.push("")

    prove every done in 0..at {
      wording.lists(lines, found.files[done].layout, entry_bytes(judged[done]))
    } by {
      still_lists(before, lines, found.files[done].layout, entry_bytes(judged[done]))
    }
  }

  if lines.is_empty() { lines.push("No record differs from the restored files.\n") }
  lines.push(legend)
  lines
}

// What needs work comes first, since a cut file can leave thousands of records to put back.
fn file_lines(good: CheckedFile, file: CheckedFile, judged: FileJudgment) -> List<Text> {
  claim wording.begins_with(result, file.layout, entry_bytes(judged))

  claim wording.lists_after_mark(result, good, file)

  // Rules 4 and 8: the rest is any fragment and what follows the mark, and then just what was
  // judged removed, and what was lost.
  spec rest =
    judged.entries.size + Int(not file.table.fragment.is_empty()) + after_mark.news(good, file).size
  claim rest <= result.size
    and result[rest..].map(text => text.bytes)
      == judged.removed.map(record => wording.labeled("  REMOVED     ", file.layout, record.bytes))
        + judged.lost.map(record => wording.labeled("  PUT BACK    ", file.layout, record.bytes))

  shared_keys = repeated_keys(file.table.records)
  var lines = judged.entries.map(entry => entry_text(file.layout, entry, shared_keys))
  if not file.table.fragment.is_empty() {
    lines.push(line("UNFINISHED", readable(file.table.fragment)))
  }

  lines
    + after_mark.news(good, file)
      .map(record => line("AFTER MARK", record_text(file.layout, record)))
    + judged.removed.map(record => line("REMOVED", record_text(file.layout, record)))
    + judged.lost.map(record => line("PUT BACK", record_text(file.layout, record)))
}

pub spec fn entry_bytes(judged: FileJudgment) -> List<List<u8>> {
  judged.entries.map(entry => entry.record.bytes)
}

fn repeated_keys(found: [Record]) -> Set<List<u8>> {
  var seen = Set<List<u8>>(), repeated = Set<List<u8>>()
  for record in found {
    key = record.key else continue
    if seen.has(key) { repeated.add(key) } else { seen.add(key) }
  }

  repeated
}

fn entry_text(file: FileLayout, entry: Entry, shared_keys: Set<List<u8>>) -> Text {
  claim wording.asks_for(result.bytes, file, entry.record.bytes)

  shown = record_text(file, entry.record)
  if entry.record.flaw is not none { return line("UNREADABLE", shown) }
  if file.is_control() { return line("TOTALS", shown) }

  // A key that two records have can't show which of them is new, and which was changed.
  if entry.record.key is some(key) and shared_keys.has(key) { return line("CONFLICT", shown) }
  was = entry.was else return line("NEW", shown)
  "{line("CHANGED", shown)}\n{line("  from", record_text(file, was))}"
}

fn line(label: Str, text: Str) -> Text { "  {label.pad_end(12)}{text}" }

pub fn record_text(file: FileLayout, record: Record) -> Text {
  claim result.bytes == wording.record_shown(file, record.bytes)

  values = records.values(file, record.bytes) else return readable(record.bytes)
  List
    .filled_by(values.size, at => {
      "{file.fields[at].name}: {if values[at].is_empty() { "(blank)" } else { readable(values[at]) }}"
    })
    .join(" | ")
}

// Old programs seldom write UTF-8, so anything else is read as Latin-1. What can't be printed is
// spelled out, so that it can't act on the secretary's terminal.
fn readable(bytes: [u8]) -> Text {
  claim result.bytes == wording.legible(bytes)

  chars = if bytes.utf8() is some(valid) {
    valid.char_list()
  } else {
    bytes.map(byte => Char(byte))
  }

  prove chars == wording.characters(bytes)
  runs = chars.chunks_by(char => char)
  var text = ""
  for at, run in runs {
    invariant text.bytes == runs[..at].flat_map(done => wording.run_shown(done))

    if not run[0].is_unsafe_to_print() {
      spec before = text.bytes
      for place, char in run {
        invariant text.bytes == before + run[..place].flat_map(done => "{done}".bytes)

        text.push_char(char)
      }
    } else if run.size == 1 {
      text += "<{Int(run[0]).hex(2)}>"
    } else {
      text += "<{Int(run[0]).hex(2)} x{run.size}>"
    }
  }

  text
}
