// The operator's declaration of the old program's files: their records, counts and references.
import json { Json }

pub table Kind | description: Str {
  text         | "text"
  number       | "a whole number"
  amount       | "an amount"
  date         | "a date"
}

// Separated and fixed records each take a line. Packed ones are fixed, with nothing between them.
pub type Format = separated | fixed | packed

pub type Width = Int where 1 <= it <= 1 << 30

pub data Field {
  name: Text,
  kind: Kind = :text,
  width: Width? = none,
  optional: Bool = false,
  refers_to: Text? = none,  // The value is the key of a record in this file.
  counts: Text? = none,     // The value is the number of records in this file.
}

type FileName = Text where is_file_name(it), "must be a file's name, without a folder"
type Separator = Text where it.size == 1 and it != "\n" and it != "\r", "must be one character"

pub data FileLayout {
  name: FileName,
  format: Format,
  separator: Separator = ",",
  starts_with_count: Bool = false,
  may_be_emptied: Bool = false,
  records_may_move: Bool = false,  // A save may write the records in another order.
  key: List<Text> = [],
  fields: List<Field>,
}

// The files are in the order in which the old program saves them.
pub data Layout { files: List<FileLayout> }

Layout is Json

pub data InvalidLayout { reason: Text }

fn is_file_name(name: Str) -> Bool {
  name is not "" | "." | ".." and name.bytes.all(byte => byte >= ' ' and byte != '/')
}

pub fn parse(contents: [u8]) -> Layout {
  layout = json.decode_strict<Layout>(contents) catch e { fail InvalidLayout { reason: "{e}" } }
  if layout.files.is_empty() { fail InvalidLayout { reason: "it declares no files" } }
  for file in layout.files {
    if layout.mistake_in(file) is some(mistake) {
      fail InvalidLayout { reason: "{file.name}: {mistake}" }
    }
  }

  layout
}

fn Layout.mistake_in(self, file: FileLayout) -> Text? {
  if @files.count(other => other.name == file.name) > 1 { return "it's declared twice" }
  if file.fields.is_empty() { return "it has no fields" }
  for name in file.key {
    field = file.fields.first_where(field => field.name == name)
      else return "its key names {name}, which isn't a field"
    if field.optional { return "{name} is in the key, so it can't be optional" }
  }

  if file.is_control() and not file.key.is_empty() {
    return "it counts other files, so it has one record and no key"
  }

  for field in file.fields {
    if @mistake_in_field(file, field) is some(mistake) { return "{field.name} {mistake}" }
  }

  none
}

fn Layout.mistake_in_field(self, file: FileLayout, field: Field) -> Text? {
  if file.fields.count(other => other.name == field.name) > 1 { return "is declared twice" }
  if file.format is not :separated and field.width is none { return "needs a width" }

  if field.counts is some(name) {
    if name == file.name or not @files.any(other => other.name == name) {
      return "counts {name}, which isn't another declared file"
    }

    if field.kind is not :number or field.optional { return "has to be a required number" }
  }

  if field.refers_to is some(name) {
    target = @files.first_where(other => other.name == name)
      else return "refers to {name}, which isn't declared"
    if target.key.size != 1 { return "refers to {name}, whose key isn't one field" }
    if not target.fields.any(other => other.name == target.key[0] and other.kind == field.kind) {
      return "isn't of the same kind as the key of {name}"
    }
  }

  none
}

// Returns the place in the save of a file that a field names.
pub fn Layout.position(self, name: Str) -> Size {
  @files.find_where(file => file.name == name) else panic("parse has checked each name")
}

// A control file has exactly one record, which gives the counts of other files.
pub fn FileLayout.is_control(self) -> Bool { @fields.any(field => field.counts is not none) }

// Returns the width of a field of a fixed or packed record.
pub fn Field.fixed_width(self) -> Width { @width else panic("parse has checked each width") }

pub fn FileLayout.record_size(self) -> Int { @fields.sum(field => field.fixed_width()) }
