// Compares one file's records with those of the good copy.
part proofs/changes

import ./format
import ./records { Record }

// A record that the good copy doesn't have. `was` is the good copy's record with the same key.
pub data Entry { record: Record, was: Record? }

pub data Changes {
  entries: List<Entry>,

  // The save wrote records that came after these. Unless they moved, it left them out on purpose.
  skipped: List<Record>,

  // Nothing that came after these is there either, so the records alone can't say why they're gone.
  tail: List<Record>,
}

pub fn compare(good: [Record], found: [Record]) -> Changes {
  // Rule 3: each record that the good copy doesn't have is an entry.
  claim every record in found {
    good.any(old_one => old_one.bytes == record.bytes)
      or result.entries.any(entry => entry.record == record)
  }

  // So is each extra copy of one that it has, and nothing else is, so nothing gets typed in twice.
  claim every bytes: List<u8> {
    result.entries.count(entry => entry.record.bytes == bytes)
      == max(copies(found, bytes) - copies(good, bytes), 0)
  }

  // The entries are in the file's order.
  claim result.entries.map(entry => entry.record.bytes)
    == format.extra(bytes_of(good), bytes_of(found))

  // Rule 4: a missing record is skipped if it came before the last unchanged one, and else it's in
  // the tail. None is left out of both, and nothing else is in either.
  claim result.skipped == gaps(good, found)
  claim result.tail == missing_end(good, found)

  is_new = surplus(found, good)
  is_gone = surplus(good, found)
  good_keys = positions_by_key(good)
  found_keys = positions_by_key(found)

  var entries = List<Entry>()
  for at, record in found {
    invariant every earlier in 0..at {
      if is_new[earlier] { entries.any(entry => entry.record == found[earlier]) }
    }

    invariant every bytes: List<u8> {
      entries.count(entry => entry.record.bytes == bytes)
        == max(copies(found[..at], bytes) - copies(good, bytes), 0)
    }

    invariant entries.map(entry => entry.record.bytes)
      == format.extra(bytes_of(good), bytes_of(found)[..at])

    proof extra_grows(good, found, at)
    if is_new[at] {
      entries.push(Entry { record, was: same_key(record, good, good_keys) })
    }
  }

  reached = point_reached(good, found, is_new)
  var skipped = List<Record>(), tail = List<Record>()
  for at, record in good {
    invariant skipped == missing(good, found, 0, min(at, reached))
    invariant tail == missing(good, found, reached, at)

    if not is_gone[at] or same_key(record, found, found_keys) is not none { continue }
    if at < reached { skipped.push(record) } else { tail.push(record) }
  }

  Changes { entries, skipped, tail }
}

pub spec fn bytes_of(records: [Record]) -> List<List<u8>> { records.map(record => record.bytes) }

spec fn copies(records: [Record], bytes: [u8]) -> Int {
  records.count(record => record.bytes == bytes)
}

// The good records that are missing from before the last unchanged one.
pub spec fn gaps(good: [Record], found: [Record]) -> List<Record> {
  missing(good, found, 0, records_passed(good, found))
}

// The good records that are missing from after it.
pub spec fn missing_end(good: [Record], found: [Record]) -> List<Record> {
  missing(good, found, records_passed(good, found), good.size)
}

// The missing records among `good[from..to]`, in order.
pub spec fn missing(good: [Record], found: [Record], from: Int, to: Int) -> List<Record> {
  if not (0 <= from < to <= good.size) { return [] }
  missing(good, found, from, to - 1)
    + if is_missing(good, found, to - 1) { [good[to - 1]] } else { [] }
}

// A good record is missing if neither a copy of it nor a record with its key is left for it.
pub spec fn is_missing(good: [Record], found: [Record], at: Int) -> Bool {
  good.get(at) is some(record)
    and copies(good[..at], record.bytes) >= copies(found, record.bytes)
    and (record.key is none or found.all(other => other.key != record.key))
}

// How many of the good records come up to the last unchanged one, with that one included.
pub spec fn records_passed(good: [Record], found: [Record]) -> Int {
  readable = found.find_where(record => record.flaw is not none) else found.size
  last = last_unchanged(good, found, readable) else return 0
  place_after(good, found[last].bytes, copies(found[..last + 1], found[last].bytes), good.size)
}

// The last of the first `size` records that were found which has a copy left for it in `good`.
spec fn last_unchanged(good: [Record], found: [Record], size: Int) -> Int? {
  claim if result is some(at) {
    0 <= at < size <= found.size and not is_extra(good, found, at)
  }

  claim if size <= found.size {
    every at in (result else -1) + 1..size { is_extra(good, found, at) }
  }

  if not (0 < size <= found.size) { return none }
  if is_extra(good, found, size - 1) { last_unchanged(good, found, size - 1) } else { size - 1 }
}

spec fn is_extra(good: [Record], found: [Record], at: Int) -> Bool {
  found.get(at) is some(record) and copies(found[..at], record.bytes) >= copies(good, record.bytes)
}

// How few of the first `size` records have `count` copies of these bytes among them.
spec fn place_after(good: [Record], bytes: [u8], count: Int, size: Int) -> Int {
  claim 0 <= result <= good.size

  if not (0 < size <= good.size) { return 0 }
  if copies(good[..size - 1], bytes) >= count {
    place_after(good, bytes, count, size - 1)
  } else {
    size
  }
}

// Says of each record whether it's left over once equal ones are paired off in order. Two payments
// can be the same in every byte, so it isn't enough to ask whether `others` has one like it.
fn surplus(records: [Record], others: [Record]) -> List<Bool> {
  claim result.size == records.size
  claim every at in 0..records.size {
    result[at] == (copies(records[..at], records[at].bytes) >= copies(others, records[at].bytes))
  }

  var unpaired = Map<List<u8>, Int>()
  for at, other in others {
    invariant every bytes: List<u8> { (unpaired.get(bytes) else 0) == copies(others[..at], bytes) }

    unpaired.increment(other.bytes)
  }

  var is_left_over = List<Bool>()
  for at, record in records {
    invariant every bytes: List<u8> {
      (unpaired.get(bytes) else 0) == copies(others, bytes) - copies(records[..at], bytes)
    }

    edit left = unpaired.get_or_insert(record.bytes, 0)
    is_left_over.push(left <= 0)
    left -= 1
  }

  is_left_over
}

fn positions_by_key(records: [Record]) -> Map<List<u8>, Size> {
  claim every key: List<u8> { result.has(key) == records.any(record => record.key == key) }

  var positions = Map<List<u8>, Size>()
  for at, record in records {
    if record.key is some(key) { positions[key] = at }
  }

  positions
}

fn same_key(record: Record, others: [Record], positions: Map<List<u8>, Size>) -> Record? {
  others[try positions.get(try record.key)]
}

// Returns how many of the good records the save is seen to have got past. Only an unchanged record
// shows that: a changed one may have moved in a sorted file, and a flawed one may hide any number.
fn point_reached(good: [Record], found: [Record], is_new: [Bool]) -> Size {
  proved require is_new.size == found.size
    and every at, differs in is_new { differs == is_extra(good, found, at) }

  claim result == records_passed(good, found)

  readable = found.find_where(record => record.flaw is not none) else found.size
  last = is_new[..readable].find_last_where(differs => not differs) else return 0
  var repeats = found[..last + 1].count(record => record.bytes == found[last].bytes)
  for at, record in good {
    if record.bytes == found[last].bytes {
      repeats -= 1
      if repeats == 0 {
        proof place_is(
          good,
          found[last].bytes,
          copies(found[..last + 1], found[last].bytes),
          at,
          good.size,
        )
        return at + 1
      }
    }
  }

  panic("a record that isn't new has a partner in the good copy")
}
