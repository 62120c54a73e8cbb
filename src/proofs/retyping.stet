// Lemmas for retyping.stet.
part of retyping

// Adding lines to a list takes nothing off it.
proof fn still_lists(lines: [Text], longer: [Text], file: FileLayout, records: [List<u8>]) {
  require lines.is_prefix_of(longer) and wording.lists(lines, file, records)

  claim wording.lists(longer, file, records)
}
