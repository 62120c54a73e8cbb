// What a retyping list and removed.txt have to say, for the claims. None of this is built, and it
// shares no code with retyping.stet or report.stet, which are proved to agree with it.
import ./after_mark
import ./checks { CheckedFile, CheckedSet }
import ./format
import ./layout { FileLayout }
import ./verdict { FileJudgment }

// Whether the list has the file's name, and right below it a line for each of these records in
// turn.
pub spec fn lists(lines: [Text], file: FileLayout, records: [List<u8>]) -> Bool {
  records.is_empty() or any start, name in lines {
    name == file.name and begins_with(lines[start + 1..], file, records)
  }
}

pub spec fn begins_with(lines: [Text], file: FileLayout, records: [List<u8>]) -> Bool {
  records.size <= lines.size
    and every at, record in records { asks_for(lines[at].bytes, file, record) }
}

// Whether the line shows the record as one to act on. Only totals are shown as needing no work,
// and a change may be followed by what it was changed from.
pub spec fn asks_for(line: [u8], file: FileLayout, record: [u8]) -> Bool {
  line == labeled("  NEW         ", file, record)
    or line == labeled("  CONFLICT    ", file, record)
    or line == labeled("  UNREADABLE  ", file, record)
    or line.starts_with(labeled("  CHANGED     ", file, record) + ['\n'])
    or (line == labeled("  TOTALS      ", file, record)
      and file.fields.any(field => field.counts is not none))
}

// Whether the list has a line for each record after the file's mark whose values the good copy
// lacks.
pub spec fn lists_after_mark(lines: [Text], good: CheckedFile, found: CheckedFile) -> Bool {
  every record in found.after_mark {
    after_mark.has_alike(found, good.table.records, record) or any line in lines {
      line.bytes == labeled("  AFTER MARK  ", found.layout, record.bytes)
    }
  }
}

// Whether the text has a line for each record that was judged removed.
pub spec fn names_removals(text: [u8], set: CheckedSet, judged: [FileJudgment]) -> Bool {
  judged.size == set.files.size and every at, file in set.files {
    every record in judged[at].removed { text.contains(removal(file.layout, record.bytes)) }
  }
}

pub spec fn removal(file: FileLayout, record: [u8]) -> List<u8> {
  "Removed from ".bytes + file.name.bytes + ": ".bytes + record_shown(file, record) + ['\n']
}

pub spec fn labeled(label: [u8], file: FileLayout, record: [u8]) -> List<u8> {
  label + record_shown(file, record)
}

// A record as the secretary reads it: each field's name and value, or its bytes if it has no
// fields.
pub spec fn record_shown(file: FileLayout, record: [u8]) -> [u8] {
  if not format.has_shape(file, record) { return legible(record) }
  range_list(0, file.fields.size).map(column => field_shown(file, record, column)).join(" | ")
}

pub spec fn field_shown(file: FileLayout, record: [u8], column: Int) -> List<u8> {
  field = file.fields.get(column) else return []
  value = format.value_at(file, record, column)
  field.name.bytes + ": ".bytes + if value.is_empty() { "(blank)".bytes } else { legible(value) }
}

// Each character stands for itself, except that a run of one that's unsafe is given by its code.
pub spec fn legible(bytes: [u8]) -> List<u8> {
  characters(bytes).chunks_by(char => char).flat_map(run => run_shown(run))
}

// What isn't UTF-8 is Latin-1.
pub spec fn characters(bytes: [u8]) -> List<Char> {
  if is_utf8(bytes) {
    utf8_chars(bytes).map(code => character(code))
  } else {
    bytes.map(byte => Char(byte))
  }
}

pub spec fn character(code: Int) -> Char {
  if 0 <= code <= 0x10ffff and Char.of(u32(code)) is some(char) { char } else { '?' }
}

pub spec fn run_shown(run: [Char]) -> List<u8> {
  first = run.first() else return []
  if not first.is_unsafe_to_print() { return run.flat_map(char => "{char}".bytes) }
  times = if run.size == 1 { "".bytes } else { " x".bytes + signed_decimal(run.size) }
  "<".bytes + Int(first).hex(2).bytes + times + ">".bytes
}
