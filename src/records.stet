// Cuts one file into records, and finds what's wrong with each. Any bytes at all can be read.
import time
import ./format
import ./layout { Field, FileLayout, Kind }

const end_mark: u8 = 0x1a  // Ctrl-Z, with which DOS ends a file.

// A field is named by its position in the layout.
pub type Flaw = wrong_shape | blank(field: Size) | invalid(field: Size)

// A complete record, without its line ending. It has no key if its file has none, or if its fields
// can't be told apart.
pub data Record { bytes: List<u8>, key: List<u8>?, flaw: Flaw? }

pub data Table {
  stated_count: Int?,  // The count at the start of the file.
  records: List<Record>,
  fragment: List<u8>,  // What follows the last complete record, up to any end mark.
}

pub fn read(file: FileLayout, contents: [u8]) -> Table {
  claim is_table_of(file, contents, result)

  body = before_mark(file, contents)
  var records = List<Record>(), at: Size = 0
  while first_size(file, body[at..]) is some(size) {
    invariant format.fragment_of(file, body[at..]) == format.fragment_of(file, body)
    invariant every record in records { is_read_right(file, record) }
    invariant records.map(record => record.bytes) + format.pieces(file, body[at..])
      == format.pieces(file, body)

    records.push(read_record(file, without_ending(file, body[at..at + size])))
    at += size
  }

  stated_count = count_among(file, records)
  if stated_count is not none { _ = records.remove(0) }

  Table { stated_count, records, fragment: copy body[at..] }
}

// Returns the count that these lines start with. If it's gone, what's in its place may be a record,
// even one of digits, and mustn't be passed over.
fn count_among(file: FileLayout, lines: [Record]) -> Int? {
  if not file.starts_with_count { return none }
  first = try lines.first()
  stated = try read_count(first.bytes)
  if stated == lines.size - 1 or not fills_fields(file, first.bytes) { stated } else { none }
}

// A count that's padded to a record's size leaves the first field blank or 0, or the others blank.
fn fills_fields(file: FileLayout, digits: [u8]) -> Bool {
  claim result == format.fills_fields(file, digits)

  found = values(file, digits) else return false
  found[0].any(byte => byte != '0')
    and any at in 1..found.size { not found[at].is_empty() }
    and every at, field in file.fields { field.optional or not found[at].is_empty() }
}

// Reads on from the record in which the first mark falls, with each mark as a space, and returns
// the complete records that fit the layout. `table` is what was read before the mark.
pub fn read_after_mark(file: FileLayout, contents: [u8], table: Table) -> List<Record> {
  body = before_mark(file, contents)
  if body.size == contents.size { return [] }

  start = body.size - table.fragment.size
  spaced = contents[start..].map(byte => if byte == end_mark { u8(' ') } else { byte })
  rest = FileLayout { ..file, starts_with_count: file.starts_with_count and start == 0 }
  read(rest, spaced).records.filter(record => record.flaw is none)
}

// Rule 15: a file with no mark is read to its last byte, and adding a mark and any padding to it
// changes nothing in its table. So padding can't pass for a record, finish one or make up a count.
pub proof fn padding_is_never_read(file: FileLayout, saved: [u8], mark: u8, padding: [u8]) {
  require saved.all(byte => not format.is_mark(file, byte)) and format.is_mark(file, mark)

  claim format.before_mark(file, saved) == saved
  claim every table: Table {
    is_table_of(file, saved + [mark] + padding, table) == is_table_of(file, saved, table)
  }
}

// The table has every complete record before the end mark, in order, and nothing else.
pub spec fn is_table_of(file: FileLayout, contents: [u8], table: Table) -> Bool {
  table.records.map(record => record.bytes) == format.records_in(file, contents)
    and table.stated_count == format.count_in(file, contents)
    and table.fragment == format.fragment_of(file, format.before_mark(file, contents))
    and every record in table.records { is_read_right(file, record) }
}

// A record's key is the one in its bytes, and one with no flaw has the shape of its layout, and
// a value in each field that needs one.
pub spec fn is_read_right(file: FileLayout, record: Record) -> Bool {
  record.key == format.key_of(file, record.bytes)
    and (record.flaw is some(:wrong_shape)) == not format.has_shape(file, record.bytes)
    and if record.flaw is none {
      every column, field in file.fields {
        field.optional or not format.value_at(file, record.bytes, column).is_empty()
      }
    }
}

// A program that separates its fields with Ctrl-Z can't also end its files with it.
fn before_mark(file: FileLayout, contents: [u8]) -> [u8] {
  claim result == format.before_mark(file, contents)

  if file.format is :separated and file.separator[0] == end_mark { return contents }
  contents[..contents.find_or_end(end_mark)]
}

// Returns the size of the first record with its line ending, or none if it's incomplete.
fn first_size(file: FileLayout, rest: [u8]) -> Int? {
  claim result == format.piece_size(file, rest)

  size = if file.format is :packed { file.record_size() } else { (try rest.find('\n')) + 1 }
  if 0 < size <= rest.size { size } else { none }
}

fn without_ending(file: FileLayout, piece: [u8]) -> [u8] {
  if file.format is :packed { return piece }
  piece.strip_suffix("\r\n") else piece[..piece.size - 1]
}

pub fn read_count(bytes: [u8]) -> Int? { Int.of(try bytes.trim().parse_digits(10)) }

fn read_record(file: FileLayout, bytes: [u8]) -> Record {
  claim result.bytes == bytes and is_read_right(file, result)

  found = values(file, bytes) else return Record { bytes, key: none, flaw: :wrong_shape }
  Record { bytes, key: key_of(file, found), flaw: flaw_in(file, found) }
}

// Returns each field's value without its padding, or none if the record has the wrong shape.
pub fn values(file: FileLayout, bytes: [u8]) -> List<List<u8>>? {
  claim (result is not none) == format.has_shape(file, bytes)
  claim if result is some(found) { are_values(file, bytes, found) }

  if file.format is :separated {
    found = bytes.split(file.separator[0]).map(value => copy value.trim())
    return if found.size == file.fields.size { found } else { none }
  }

  if bytes.size != file.record_size() { return none }
  var cut = List<List<u8>>(), at = 0
  for column, field in file.fields {
    invariant at == format.width_of(file.fields[..column]) and cut.size == column

    // The fields so far have been cut at their places. The proof is slow without this.
    invariant every done, value in cut { value == format.value_at(file, bytes, done) }

    cut.push(copy bytes[at..at + field.fixed_width()].trim())
    at += field.fixed_width()
  }

  cut
}

pub spec fn are_values(file: FileLayout, bytes: [u8], found: [List<u8>]) -> Bool {
  format.has_shape(file, bytes)
    and found.size == file.fields.size
    and every column, value in found { value == format.value_at(file, bytes, column) }
}

// A control file's key is empty, so its one record is the same record whatever it says.
fn key_of(file: FileLayout, found: [List<u8>]) -> List<u8>? {
  claim every bytes: List<u8> {
    if are_values(file, bytes, found) { result == format.key_of(file, bytes) }
  }

  if file.key.is_empty() and not file.is_control() { return none }
  var parts = List<List<u8>>()
  for at, field in file.fields {
    invariant every bytes: List<u8> {
      if are_values(file, bytes, found) { parts == format.key_parts(file, bytes, at) }
    }

    if file.key.has(field.name) { parts.push(copy as_key(field, found[at])) }
  }

  parts.join([0])
}

// Returns a record's values in the form in which they're compared.
pub fn compared(file: FileLayout, bytes: [u8]) -> List<List<u8>> {
  claim result == format.compared(file, bytes)

  found = values(file, bytes) else return []
  List.filled_by(found.size, at => {
    field = file.fields[at]
    is_name = file.key.has(field.name) or field.refers_to is not none
    if is_name { copy as_key(field, found[at]) } else { copy found[at] }
  })
}

// Member 000007 in one file is member 7 in another.
pub fn as_key(field: Field, value: [u8]) -> [u8] {
  if field.kind is :number { value[value.skip(0, "0")..] } else { value }
}

fn flaw_in(file: FileLayout, found: [List<u8>]) -> Flaw? {
  claim result is not some(:wrong_shape)
  claim if result is none {
    every at, field in file.fields {
      field.optional or found.get(at) is some(value) and not value.is_empty()
    }
  }

  for at, field in file.fields {
    if found[at].is_empty() {
      if not field.optional { return :blank(at) }
    } else if not is_of_kind(field.kind, found[at]) {
      return :invalid(at)
    }
  }

  none
}

fn is_of_kind(kind: Kind, value: [u8]) -> Bool {
  match kind {
    :text => not value.has(0)  // Zeros are what a power cut leaves in place of unwritten data.
    :number => is_digits(value)
    :amount => {
      (whole, decimals) = (value.strip_prefix("-") else value).cut('.')
      if decimals is some(digits) {
        is_digits(digits) and (whole.is_empty() or is_digits(whole))
      } else {
        is_digits(whole)
      }
    }
    :date => if value.size == 8 {
      time.Date.parse(concat([value[..4], "-", value[4..6], "-", value[6..]])) is not none
    } else {
      time.Date.parse(value) is not none
    }
  }
}

fn is_digits(value: [u8]) -> Bool { not value.is_empty() and value.all(byte => byte.is_digit()) }
