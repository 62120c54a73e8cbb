// What the loops in checks.stet have established so far, in terms of the layout and the tables.
part of checks

// Whether `counts` has each count that a readable control file gives for this file.
spec fn has_counts(layout: Layout, tables: [Table], counted: Int, counts: [Count]) -> Bool {
  0 <= counted < tables.size == layout.files.size and every stated_in, file in layout.files {
    every column in 0..file.fields.size {
      has_count(file, tables[stated_in], column, layout.files[counted].name, counts)
    }
  }
}

spec fn has_count(file: FileLayout, table: Table, column: Int, name: Str, counts: [Count]) -> Bool {
  if file.fields.get(column)?.counts == name
      and table.records is [record]
      and record.flaw is none
      and format.has_shape(file, record.bytes) {
    stated = count_at(file, record, column) else Int.max_value()
    counts.any(count => count.stated == stated)
  }
}

// Whether each count is the file's own, or is given for it by a control file.
spec fn are_stated(layout: Layout, tables: [Table], counted: Int, counts: [Count]) -> Bool {
  0 <= counted < tables.size == layout.files.size and every count in counts {
    count.stated_in < tables.size
      and ((count.stated_in == counted and tables[counted].stated_count == count.stated)
        or states(
          layout.files[count.stated_in],
          tables[count.stated_in],
          layout.files[counted].name,
          count.stated,
        ))
  }
}

spec fn references_lead(layout: Layout, tables: [Table], from: Int) -> Bool {
  0 <= from < tables.size == layout.files.size
    and every column in 0..layout.files[from].fields.size {
      reference_leads(layout, tables, from, column)
    }
}

spec fn reference_leads(layout: Layout, tables: [Table], from: Int, column: Int) -> Bool {
  if layout.files.get(from) is some(file) and file.fields.get(column)?.refers_to is some(name) {
    layout.files.find_where(other => other.name == name) is some(target)
      and tables.get(from) is some(table)
      and tables.get(target) is some(target_table)
      and leads_into(file, column, table, target_table)
  }
}
