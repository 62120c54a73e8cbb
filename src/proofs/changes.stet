// Lemmas for changes.stet.
part of changes

proof fn place_is(good: [Record], bytes: [u8], count: Int, at: Int, size: Int) {
  require 0 <= at < size <= good.size
  require copies(good[..at], bytes) < count <= copies(good[..at + 1], bytes)

  claim place_after(good, bytes, count, size) == at + 1
}

pub proof fn missing_has(good: [Record], found: [Record], from: Int, to: Int) {
  require 0 <= from and to <= good.size

  claim every at in from..to {
    if is_missing(good, found, at) { missing(good, found, from, to).has(good[at]) }
  }

  claim every record in missing(good, found, from, to) {
    any at in from..to { is_missing(good, found, at) and good[at] == record }
  }

  if from < to { missing_has(good, found, from, to - 1) }
}

pub proof fn gaps_and_end_are_all(good: [Record], found: [Record]) {
  claim gaps(good, found) + missing_end(good, found) == missing(good, found, 0, good.size)

  missing_splits(good, found, records_passed(good, found), good.size)
}

proof fn missing_splits(good: [Record], found: [Record], at: Int, to: Int) {
  require 0 <= at <= to <= good.size

  claim missing(good, found, 0, at) + missing(good, found, at, to) == missing(good, found, 0, to)

  if at < to { missing_splits(good, found, at, to - 1) }
}

// The last record that the save is seen to have passed is one that was found.
pub proof fn last_passed_is_found(good: [Record], found: [Record]) {
  spec passed = records_passed(good, found)
  claim 0 <= passed <= good.size
  claim passed == 0
    or (found.any(record => record.bytes == good[passed - 1].bytes)
      and copies(good[..passed], good[passed - 1].bytes) <= copies(found, good[passed - 1].bytes))

  readable = found.find_where(record => record.flaw is not none) else found.size
  if last_unchanged(good, found, readable) is some(last) {
    place_has(good, found[last].bytes, copies(found[..last + 1], found[last].bytes), good.size)
  }
}

proof fn place_has(good: [Record], bytes: [u8], count: Int, size: Int) {
  require 0 <= size <= good.size and 0 < count <= copies(good[..size], bytes)

  spec place = place_after(good, bytes, count, size)
  claim 0 < place and good[place - 1].bytes == bytes and copies(good[..place], bytes) == count

  if size > 0 and copies(good[..size - 1], bytes) >= count {
    place_has(good, bytes, count, size - 1)
  }
}

pub proof fn start_is_not_missing(good: [Record], added: [Record], found: [Record], at: Int) {
  require found.is_prefix_of(good + added) and 0 <= at < records_passed(good, found)

  claim not is_missing(good, found, at)

  last_passed_is_found(good, found)
  passed = records_passed(good, found)
  if found.size < passed { prove found == good[..passed - 1][..found.size] }

  prove found[..at + 1] == good[..at + 1]
  prove copies(good[..at + 1], good[at].bytes) <= copies(found, good[at].bytes)
}

proof fn extra_grows(good: [Record], found: [Record], at: Int) {
  require 0 <= at < found.size

  claim format.extra(bytes_of(good), bytes_of(found)[..at + 1])
    == format.extra(bytes_of(good), bytes_of(found)[..at])
      + if is_extra(good, found, at) { [found[at].bytes] } else { [] }
}
