// Checks a set of files against the declared record layouts, counts and references.
import ./layout { FileLayout, Layout }
import ./records { Flaw, Record, Table }

// The bytes of each declared file, in the layout's order, or none where one is missing.
pub type Contents = List<List<u8>?>

// Records and fields are named by their positions.
pub type Fault =
  | missing
  | torn
  | no_count
  | wrong_count(stated: Int, stated_in: Text)
  | not_one_record
  | flawed(record: Size, Flaw)
  | repeated_key(record: Size)
  | dangling(record: Size, field: Size)

pub type CheckedFile {
  pub readonly layout: FileLayout,
  pub readonly contents: List<u8>?,
  pub readonly table: Table,
  pub readonly counts: List<Count>,
  pub readonly faults: List<Fault>,
}
  // A file with no faults is there, ends with a complete record, and agrees with its counts.
  claim if @faults.is_empty() {
    @contents is not none
      and @table.fragment.is_empty()
      and (@table.stated_count is not none or not @layout.starts_with_count)
      and @table.records.all(record => record.flaw is none)
      and @counts.all(count => count.stated == @table.records.size)
  }

// What the file at position `stated_in`, which may be the same one, says of a file's records.
pub data Count { stated: Int, stated_in: Size }

// Only `check` makes one, so its faults are always those of its bytes.
pub type CheckedSet { pub readonly files: List<CheckedFile> }

pub fn CheckedSet.passes(self) -> Bool {
  claim result == every file in @files { file.faults.size == 0 }

  @files.all(file => file.faults.is_empty())
}

pub fn CheckedSet.has_same_bytes(self, other: CheckedSet) -> Bool {
  @files.size == other.files.size
    and every at in 0..@files.size { @files[at].contents == other.files[at].contents }
}

pub fn check(layout: Layout, contents: Contents) -> CheckedSet {
  require contents.size == layout.files.size

  tables =
    List.filled_by(contents.size, at => { records.read(layout.files[at], contents[at] else []) })

  var files = List<CheckedFile>()
  for at, file in layout.files {
    counts = counts_of(layout, tables, at)
    faults: List<Fault> = if contents[at] is none {
      [:missing]
    } else {
      size_faults(layout, file, tables[at], counts)
        + record_faults(tables[at].records)
        + reference_faults(layout, tables, at)
    }

    files.push(CheckedFile {
      layout: file,
      contents: contents[at],
      table: tables[at],
      counts,
      faults,
    })
  }

  CheckedSet { files }
}

fn counts_of(layout: Layout, tables: [Table], counted: Size) -> List<Count> {
  var counts = List<Count>()
  if tables[counted].stated_count is some(stated) {
    counts.push(Count { stated, stated_in: counted })
  }

  for stated_in, file in layout.files {
    for at, field in file.fields {
      if field.counts != layout.files[counted].name { continue }

      // A control file that can't be read has a fault of its own.
      if tables[stated_in].records is [record]
          and record.flaw is none
          and records.values(file, record.bytes) is some(values) {
        // No file has as many records as a number that's too large for an Int.
        stated = records.read_count(values[at]) else Int.max_value()
        counts.push(Count { stated, stated_in })
      }
    }
  }

  counts
}

fn size_faults(layout: Layout, file: FileLayout, table: Table, counts: [Count]) -> List<Fault> {
  claim if result.is_empty() {
    table.fragment.is_empty()
      and (table.stated_count is not none or not file.starts_with_count)
      and counts.all(count => count.stated == table.records.size)
  }

  var faults = List<Fault>()
  if not table.fragment.is_empty() { faults.push(:torn) }
  if file.starts_with_count and table.stated_count is none { faults.push(:no_count) }
  if file.is_control() and table.records.size != 1 { faults.push(:not_one_record) }
  for count in counts {
    if count.stated != table.records.size {
      faults.push(:wrong_count(count.stated, layout.files[count.stated_in].name))
    }
  }

  faults
}

fn record_faults(found: [Record]) -> List<Fault> {
  claim if result.is_empty() { found.all(record => record.flaw is none) }

  var faults = List<Fault>(), keys = Set<List<u8>>()
  for at, record in found {
    if record.flaw is some(flaw) {
      faults.push(:flawed(at, flaw))
    } else if record.key is some(key) {
      if keys.has(key) { faults.push(:repeated_key(at)) }
      keys.add(key)
    }
  }

  faults
}

fn reference_faults(layout: Layout, tables: [Table], from: Size) -> List<Fault> {
  file = layout.files[from]
  var faults = List<Fault>()
  for column, field in file.fields {
    target = layout.position(field.refers_to else continue)
    keys = Set.of(tables[target].records.filter_map(record => record.key))
    for at, record in tables[from].records {
      values = records.values(file, record.bytes) else continue  // It's reported as flawed.
      if not values[column].is_empty() and not keys.has(records.as_key(field, values[column])) {
        faults.push(:dangling(at, column))
      }
    }
  }

  faults
}
