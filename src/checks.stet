// Checks a set of files against the declared record layouts, counts and references.
part proofs/checks

import ./format
import ./layout { FileLayout, Layout }
import ./records { Flaw, Record, Table }

// The bytes of each declared file, in the layout's order, or none where one is missing.
pub type Contents = List<List<u8>?>

// Records and fields are named by their positions.
pub type Fault =
  | missing
  | torn
  | no_count
  | wrong_count(stated: Int, stated_in: Text)
  | not_one_record
  | flawed(record: Size, Flaw)
  | repeated_key(record: Size)
  | dangling(record: Size, field: Size)

pub type CheckedFile {
  pub readonly layout: FileLayout,
  pub readonly contents: List<u8>?,
  pub readonly table: Table,
  // The complete records after the file's end mark that fit the layout. They aren't checked or
  // counted.
  pub readonly after_mark: List<Record>,
  pub readonly counts: List<Count>,
  pub readonly faults: List<Fault>,
}
  // The table has just what's in the bytes.
  claim records.is_table_of(@layout, @contents else [], @table)

  // A file with no faults is in order, as far as it can tell by itself, and agrees with its counts.
  claim if @faults.is_empty() {
    is_in_order(@layout, @contents, @table)
      and @counts.all(count => count.stated == @table.records.size)
  }

// What the file at position `stated_in`, which may be the same one, says of a file's records.
pub data Count { stated: Int, stated_in: Size }

// Only `check` makes one, so its faults are always those of its bytes.
pub type CheckedSet { pub readonly files: List<CheckedFile> }
  // Rule 1: a set without a fault is sound, keys and references included.
  claim if @files.all(file => file.faults.is_empty()) {
    every file in @files { is_sound(file, @files) }
  }

  // Rule 5: and a sound set has no fault.
  claim if every file in @files { is_sound(file, @files) } {
    @files.all(file => file.faults.is_empty())
  }

  // Sound or not, each count is in the file that it's said to be in.
  claim every at, file in @files {
    every count in file.counts {
      @files.get(count.stated_in) is some(other)
        and ((count.stated_in == at and file.table.stated_count == count.stated)
          or states(other.layout, other.table, file.layout.name, count.stated))
    }
  }

spec fn is_sound(file: CheckedFile, files: [CheckedFile]) -> Bool {
  is_in_order(file.layout, file.contents, file.table)
    and references_hold(file, files)
    and every control in files { counts_hold(control, file) }
}

// The file is there, ends with a complete record, and starts with the right count if it should. No
// record is flawed, and no two have the same key.
spec fn is_in_order(file: FileLayout, contents: List<u8>?, table: Table) -> Bool {
  contents is not none
    and table.fragment.is_empty()
    and (table.stated_count == table.records.size or not file.starts_with_count)
    and (table.records.size == 1 or file.fields.all(field => field.counts is none))
    and table.records.all(record => record.flaw is none)
    and has_unique_keys(table.records)
}

spec fn has_unique_keys(found: [Record]) -> Bool {
  every later, record in found {
    every at in 0..later { record.key is none or found[at].key != record.key }
  }
}

// Each reference is the key of a record in the file that it names.
spec fn references_hold(file: CheckedFile, files: [CheckedFile]) -> Bool {
  every column, field in file.layout.fields {
    if field.refers_to is some(name) {
      files.find_where(other => other.layout.name == name) is some(target)
        and leads_into(file.layout, column, file.table, files[target].table)
    }
  }
}

// Whether this field of each readable record is blank, or is a key in `target`.
spec fn leads_into(file: FileLayout, column: Int, table: Table, target: Table) -> Bool {
  every record in table.records { leads_to_key(file, column, record, target) }
}

spec fn leads_to_key(file: FileLayout, column: Int, record: Record, target: Table) -> Bool {
  not format.has_shape(file, record.bytes)
    or format.value_at(file, record.bytes, column).is_empty()
    or any other in target.records {
      other.key is some(key) and key == format.key_part(file, record.bytes, column)
    }
}

// Each count that `control` gives for the other file is its number of records.
spec fn counts_hold(control: CheckedFile, counted: CheckedFile) -> Bool {
  every column, field in control.layout.fields {
    if field.counts == counted.layout.name {
      control.table.records is [record]
        and count_at(control.layout, record, column) == counted.table.records.size
    }
  }
}

// Whether `control` gives this count for the file with that name.
spec fn states(control: FileLayout, table: Table, name: Str, stated: Int) -> Bool {
  table.records is [record] and any column, field in control.fields {
    field.counts == name and stated == (count_at(control, record, column) else Int.max_value())
  }
}

spec fn count_at(control: FileLayout, record: Record, column: Int) -> Int? {
  format.value_at(control, record.bytes, column).trim().parse_digits(10)
}

pub fn CheckedSet.passes(self) -> Bool {
  claim result == every file in @files { file.faults.size == 0 }

  @files.all(file => file.faults.is_empty())
}

pub fn CheckedSet.has_same_bytes(self, other: CheckedSet) -> Bool {
  claim result == (@files.map(file => file.contents) == other.files.map(file => file.contents))

  @files.size == other.files.size
    and every at in 0..@files.size { @files[at].contents == other.files[at].contents }
}

// Says of each file whether its bytes differ from those in the other set.
pub fn CheckedSet.changes_from(self, other: CheckedSet) -> List<Bool> {
  require @files.size == other.files.size

  List.filled_by(@files.size, at => @files[at].contents != other.files[at].contents)
}

pub fn CheckedFile.has_flaw(self) -> Bool { @table.records.any(record => record.flaw is not none) }

pub fn check(layout: Layout, contents: Contents) -> CheckedSet {
  require contents.size == layout.files.size

  claim result.files.size == contents.size
  claim every at, file in result.files {
    file.layout == layout.files[at] and file.contents == contents[at]
  }

  tables =
    List.filled_by(contents.size, at => { records.read(layout.files[at], contents[at] else []) })

  var files = List<CheckedFile>()
  for at, file in layout.files {
    invariant files.size == at
    invariant every done, checked in files {
      identical(checked.layout, layout.files[done])
        and checked.contents == contents[done]
        and identical(checked.table, tables[done])
    }

    invariant every done, checked in files {
      has_counts(layout, tables, done, checked.counts)
        and are_stated(layout, tables, done, checked.counts)
    }

    invariant every done, checked in files {
      checked.faults.is_empty()
        == (is_in_order(checked.layout, checked.contents, checked.table)
          and references_lead(layout, tables, done)
          and checked.counts.all(count => count.stated == checked.table.records.size))
    }

    counts = counts_of(layout, tables, at)
    faults: List<Fault> = if contents[at] is none {
      [:missing]
    } else {
      size_faults(layout, file, tables[at], counts)
        + record_faults(tables[at].records)
        + reference_faults(layout, tables, at)
    }

    files.push(CheckedFile {
      layout: file,
      contents: contents[at],
      table: tables[at],
      after_mark: records.read_after_mark(file, contents[at] else [], tables[at]),
      counts,
      faults,
    })
  }

  prove every name: Text {
    files.find_where(other => other.layout.name == name)
      == layout.files.find_where(other => other.name == name)
  }

  prove every at, file in files {
    references_hold(file, files) == references_lead(layout, tables, at)
  }

  CheckedSet { files }
}

fn counts_of(layout: Layout, tables: [Table], counted: Size) -> List<Count> {
  proved require counted < tables.size == layout.files.size

  claim has_counts(layout, tables, counted, result)
  claim are_stated(layout, tables, counted, result)
  claim if tables[counted].stated_count is some(stated) {
    result.any(count => count.stated == stated)
  }

  var counts = List<Count>()
  if tables[counted].stated_count is some(stated) {
    counts.push(Count { stated, stated_in: counted })
  }

  for stated_in, file in layout.files {
    for at, field in file.fields {
      invariant every done in 0..stated_in {
        every column in 0..layout.files[done].fields.size {
          has_count(layout.files[done], tables[done], column, layout.files[counted].name, counts)
        }
      }

      invariant every column in 0..at {
        has_count(file, tables[stated_in], column, layout.files[counted].name, counts)
      }

      if field.counts != layout.files[counted].name { continue }

      // A control file that can't be read has a fault of its own.
      if tables[stated_in].records is [record]
          and record.flaw is none
          and records.values(file, record.bytes) is some(values) {
        // No file has as many records as a number that's too large for an Int.
        stated = records.read_count(values[at]) else Int.max_value()
        counts.push(Count { stated, stated_in })
      }
    }
  }

  counts
}

fn size_faults(layout: Layout, file: FileLayout, table: Table, counts: [Count]) -> List<Fault> {
  claim result.is_empty()
    == (table.fragment.is_empty()
      and (table.records.size == 1 or file.fields.all(field => field.counts is none))
      and (table.stated_count is not none or not file.starts_with_count)
      and counts.all(count => count.stated == table.records.size))

  var faults = List<Fault>()
  if not table.fragment.is_empty() { faults.push(:torn) }
  if file.starts_with_count and table.stated_count is none { faults.push(:no_count) }
  if file.is_control() and table.records.size != 1 { faults.push(:not_one_record) }
  for count in counts {
    if count.stated != table.records.size {
      faults.push(:wrong_count(count.stated, layout.files[count.stated_in].name))
    }
  }

  faults
}

fn record_faults(found: [Record]) -> List<Fault> {
  claim result.is_empty() == (found.all(record => record.flaw is none) and has_unique_keys(found))

  var faults = List<Fault>(), keys = Set<List<u8>>()
  for at, record in found {
    invariant if faults.is_empty() {
      every key: List<u8> { keys.has(key) == found[..at].any(done => done.key == key) }
    }

    if record.flaw is some(flaw) {
      faults.push(:flawed(at, flaw))
    } else if record.key is some(key) {
      if keys.has(key) { faults.push(:repeated_key(at)) }
      keys.add(key)
    }
  }

  faults
}

fn reference_faults(layout: Layout, tables: [Table], from: Size) -> List<Fault> {
  proved require from < tables.size == layout.files.size

  claim result.is_empty() == references_lead(layout, tables, from)

  file = layout.files[from]
  var faults = List<Fault>()
  for column, field in file.fields {
    invariant faults.is_empty()
      == every done in 0..column { reference_leads(layout, tables, from, done) }

    target = layout.position(field.refers_to else continue)
    keys = Set.of(tables[target].records.filter_map(record => record.key))
    spec was_empty = faults.is_empty()
    for at, record in tables[from].records {
      invariant faults.is_empty()
        == (was_empty and every done in 0..at {
          leads_to_key(file, column, tables[from].records[done], tables[target])
        })

      values = records.values(file, record.bytes) else continue  // It's reported as flawed.
      if not values[column].is_empty() and not keys.has(records.as_key(field, values[column])) {
        faults.push(:dangling(at, column))
      }
    }
  }

  faults
}
