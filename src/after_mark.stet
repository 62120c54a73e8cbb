// Compares the records after a file's end mark with the good copy's. They may be stale padding, or
// real ones behind a stray Ctrl-Z, which leaves a space in them. So they're compared by their
// values.
import ./changes
import ./checks { CheckedFile }
import ./format
import ./records { Record }

// Returns the records after the mark that the good copy lacks. With no key, a record may be there
// more than once, so that includes each copy beyond those that it has.
pub fn news(good: CheckedFile, found: CheckedFile) -> List<Record> {
  claim every record in found.after_mark {
    result.has(record) or has_alike(found, good.table.records, record)
  }

  if found.after_mark.is_empty() { return [] }

  known = tally(found, good.table.records)
  var seen = tally(found, found.table.records), lacking = List<Record>()
  for record in found.after_mark {
    values = records.compared(found.layout, record.bytes)
    seen.increment(values)
    is_lacking = match known.get(values) {
      none => true
      some(copies) => record.key is none and (seen.get(values) else 0) > copies
    }

    if is_lacking { lacking.push(record) }
  }

  lacking
}

// Returns how many of these records have each list of values.
fn tally(file: CheckedFile, among: [Record]) -> Map<List<List<u8>>, Int> {
  claim every values: List<List<u8>> {
    result.has(values) == among.any(record => format.compared(file.layout, record.bytes) == values)
  }

  var copies = Map<List<List<u8>>, Int>()
  for record in among {
    copies.increment(records.compared(file.layout, record.bytes))
  }

  copies
}

// Whether a record that's gone from the file's end is found after its mark.
pub fn hides_end(good: CheckedFile, found: CheckedFile) -> Bool {
  claim result == is_end_behind_mark(good, found)

  if found.after_mark.is_empty() { return false }

  changes.Changes { skipped, tail, .. } = changes.compare(good.table.records, found.table.records)
  hidden = Set.of(found.after_mark.map(record => records.compared(found.layout, record.bytes)))
  tail.any(gone => hidden.has(records.compared(found.layout, gone.bytes)))
    or (found.layout.records_may_move
      and skipped.any(gone => hidden.has(records.compared(found.layout, gone.bytes))))
}

// The same, for the claims.
pub spec fn is_end_behind_mark(good: CheckedFile, found: CheckedFile) -> Bool {
  changes.missing_end(good.table.records, found.table.records)
      .any(gone => has_alike(found, found.after_mark, gone))
    or (found.layout.records_may_move
      and changes.gaps(good.table.records, found.table.records)
        .any(gone => has_alike(found, found.after_mark, gone)))
}

// Whether one of `others` has the same values as this record.
pub spec fn has_alike(file: CheckedFile, others: [Record], record: Record) -> Bool {
  any other in others {
    format.compared(file.layout, other.bytes) == format.compared(file.layout, record.bytes)
  }
}
