// What a file's bytes mean, for the claims. None of this is built, and it shares no code with the
// reader in records.stet, which is proved to agree with it.
import ./layout { Field, FileLayout }

// A file's complete records, without their line endings or the count at its start.
pub spec fn records_in(file: FileLayout, contents: [u8]) -> List<List<u8>> {
  all = pieces(file, before_mark(file, contents))
  if count_in(file, contents) is none { all } else { all[1..] }
}

// The count that a file starts with, if it should have one and does.
pub spec fn count_in(file: FileLayout, contents: [u8]) -> Int? {
  all = pieces(file, before_mark(file, contents))
  first = all.first() else return none
  stated = first.trim().parse_digits(10) else return none
  is_count = stated == all.size - 1 or not fills_fields(file, first)
  if file.starts_with_count and is_count { stated } else { none }
}

// Whether digits lie as a record's do, and not as a count's that has been padded to a record's
// size: they're in the first field, where they aren't all 0, in a later one, and in each that's
// required.
pub spec fn fills_fields(file: FileLayout, digits: [u8]) -> Bool {
  has_shape(file, digits)
    and value_at(file, digits, 0).any(byte => byte != '0')
    and any column in 1..file.fields.size { not value_at(file, digits, column).is_empty() }
    and every column, field in file.fields {
      field.optional or not value_at(file, digits, column).is_empty()
    }
}

// A file ends at its first end mark, if it has one. Whatever follows that is padding.
pub spec fn before_mark(file: FileLayout, contents: [u8]) -> [u8] {
  at = contents.find_where(byte => is_mark(file, byte)) else return contents
  contents[..at]
}

// The end mark is Ctrl-Z, unless that's what separates the file's fields.
pub spec fn is_mark(file: FileLayout, byte: u8) -> Bool {
  byte == 0x1a and not (file.format is :separated and file.separator[0] == byte)
}

// The complete lines, or the complete packed records, in what comes before the mark.
pub spec fn pieces(file: FileLayout, contents: [u8]) -> List<List<u8>> {
  decreases contents.size

  size = piece_size(file, contents) else return []
  [piece(file, contents[..size])] + pieces(file, contents[size..])
}

// What follows the last of them.
pub spec fn fragment_of(file: FileLayout, contents: [u8]) -> [u8] {
  decreases contents.size

  size = piece_size(file, contents) else return contents
  fragment_of(file, contents[size..])
}

pub spec fn piece_size(file: FileLayout, rest: [u8]) -> Int? {
  claim if result is some(size) { 0 < size <= rest.size }

  size = if file.format is :packed { width_of(file.fields) } else { rest.find_or_end('\n') + 1 }
  if 0 < size <= rest.size { size } else { none }
}

pub spec fn piece(file: FileLayout, bytes: [u8]) -> [u8] {
  if file.format is :packed { return bytes }
  bytes.strip_suffix("\r\n") else bytes.strip_suffix("\n") else bytes
}

pub spec fn width_of(fields: [Field]) -> Int {
  claim result >= 0

  fields.sum(field => field.width else 0)
}

// Whether a record has as many fields, or as many bytes, as its layout says.
pub spec fn has_shape(file: FileLayout, record: [u8]) -> Bool {
  if file.format is :separated {
    record.parts(file.separator[0]).size == file.fields.size
  } else {
    record.size == width_of(file.fields)
  }
}

// The value of a record's field, without its padding.
pub spec fn value_at(file: FileLayout, record: [u8], column: Int) -> [u8] {
  if file.format is :separated {
    return (record.parts(file.separator[0]).get(column) else []).trim()
  }

  if not (0 <= column < file.fields.size) { return [] }
  start = width_of(file.fields[..column])
  end = width_of(file.fields[..column + 1])
  if start <= end <= record.size { record[start..end].trim() } else { [] }
}

// A value as it's compared in a key or a reference, where a number's leading zeros don't count.
pub spec fn key_part(file: FileLayout, record: [u8], column: Int) -> [u8] {
  value = value_at(file, record, column)
  if file.fields.get(column)?.kind is some(:number) { value[value.skip(0, "0")..] } else { value }
}

// A record's values as they're compared, or none of them if it has the wrong shape.
pub spec fn compared(file: FileLayout, record: [u8]) -> List<List<u8>> {
  if not has_shape(file, record) { return [] }
  range_list(0, file.fields.size).map(column => compared_at(file, record, column))
}

pub spec fn compared_at(file: FileLayout, record: [u8], column: Int) -> List<u8> {
  field = file.fields.get(column) else return []
  if file.key.has(field.name) or field.refers_to is not none {
    key_part(file, record, column)
  } else {
    value_at(file, record, column)
  }
}

// The parts of a record's key that are among its first `columns` fields.
pub spec fn key_parts(file: FileLayout, record: [u8], columns: Int) -> List<List<u8>> {
  field = file.fields.get(columns - 1) else return []
  key_parts(file, record, columns - 1)
    + if file.key.has(field.name) { [key_part(file, record, columns - 1)] } else { [] }
}

// What identifies a record. A file that counts others has one record, whose key is empty.
pub spec fn key_of(file: FileLayout, record: [u8]) -> List<u8>? {
  is_keyed = not file.key.is_empty() or file.fields.any(field => field.counts is not none)
  if is_keyed and has_shape(file, record) {
    key_parts(file, record, file.fields.size).join([0])
  } else {
    none
  }
}

// The records in `found` that `good` lacks, in order. Of equal ones, it has as many as are extra.
pub spec fn extra(good: [List<u8>], found: [List<u8>]) -> List<List<u8>> {
  claim every record: List<u8> {
    result.count(other => other == record)
      == max(found.count(other => other == record) - good.count(other => other == record), 0)
  }

  last = found.last() else return []
  is_extra = found.count(other => other == last) > good.count(other => other == last)
  extra(good, found[..found.size - 1]) + if is_extra { [last] } else { [] }
}
