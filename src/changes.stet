// Compares one file's records with those of the good copy.
import ./records { Record }

// A record that the good copy doesn't have. `was` is the good copy's record with the same key.
pub data Entry { record: Record, was: Record? }

pub data Changes {
  entries: List<Entry>,

  // The save wrote records that come after these, so it left them out on purpose.
  skipped: List<Record>,

  // Nothing that came after these is there either, so the records alone can't say why they're gone.
  tail: List<Record>,
}

pub fn compare(good: [Record], found: [Record]) -> Changes {
  is_new = surplus(found, good)
  is_gone = surplus(good, found)
  good_keys = positions_by_key(good)
  found_keys = positions_by_key(found)

  var entries = List<Entry>()
  for at, record in found {
    if is_new[at] {
      entries.push(Entry { record, was: same_key(record, good, good_keys) })
    }
  }

  reached = point_reached(good, found, is_new)
  var skipped = List<Record>(), tail = List<Record>()
  for at, record in good {
    if not is_gone[at] or same_key(record, found, found_keys) is not none { continue }
    if at < reached { skipped.push(record) } else { tail.push(record) }
  }

  Changes { entries, skipped, tail }
}

// Says of each record whether it's left over once equal ones are paired off in order. Two payments
// can be the same in every byte, so it isn't enough to ask whether `others` has one like it.
fn surplus(records: [Record], others: [Record]) -> List<Bool> {
  var unpaired = Map<List<u8>, Int>()
  for other in others { unpaired.increment(other.bytes) }

  var is_left_over = List<Bool>()
  for record in records {
    edit left = unpaired.get_or_insert(record.bytes, 0)
    is_left_over.push(left <= 0)
    left -= 1
  }

  is_left_over
}

fn positions_by_key(records: [Record]) -> Map<List<u8>, Size> {
  var positions = Map<List<u8>, Size>()
  for at, record in records {
    if record.key is some(key) { positions[key] = at }
  }

  positions
}

fn same_key(record: Record, others: [Record], positions: Map<List<u8>, Size>) -> Record? {
  others[try positions.get(try record.key)]
}

// Returns how many of the good records the save is seen to have got past. Only an unchanged record
// shows that: a changed one may have moved in a sorted file, and a flawed one may hide any number.
fn point_reached(good: [Record], found: [Record], is_new: [Bool]) -> Size {
  readable = found.find_where(record => record.flaw is not none) else found.size
  last = is_new[..readable].find_last_where(differs => not differs) else return 0
  var copies = found[..last + 1].count(record => record.bytes == found[last].bytes)
  for at, record in good {
    if record.bytes == found[last].bytes {
      copies -= 1
      if copies == 0 { return at + 1 }
    }
  }

  panic("a record that isn't new has a partner in the good copy")
}
