// Damaged sets, in the store's incidents/. Each has its files, its retyping list, and a file called
// `restoring`, which says what the list was made against and is there until the restore has
// finished. They appear together, so a restore that's interrupted is taken up again by the next
// run.
import file_changes
import io
import ./checks { CheckedSet }
import ./copies
import ./folders
import ./office { Office }

const list_name = "retype.txt"
const restoring_name = "restoring"

// A copy doesn't record modes, so a file that's gone comes back private. Any other keeps its own.
const missing_file_mode = 0o600

fn incidents_in(store: Path) -> Path { "{store}/incidents" }

fn folder(store: Path, number: Int) -> Path { folders.numbered(incidents_in(store), number) }

pub fn list_path(store: Path, number: Int) -> Path {
  folders.file_in(folder(store, number), list_name)
}

// Returns the incident's number.
pub fn set_aside(
  store: Path,
  good: CheckedSet,
  found: CheckedSet,
  heading: Str,
  lines: [Text],
) -> Int {
  // Rule 3: the list on the disk has the heading and every line.
  claim if succeeds {
    any folders.publish(parent, set, notes) returned number {
      parent == incidents_in(store)
        and number == result
        and identical(set, found)
        and any note in notes {
          note.0 == list_name and note.1.bytes == heading.bytes + lines.join("\n")
        }
    }
  }

  list = heading + lines.join("\n")
  folders.publish(incidents_in(store), found, [
    (list_name, list),
    (restoring_name, copies.fingerprint(good)),
  ])
}

// Returns the incidents whose restores haven't finished, oldest first.
pub fn unfinished(store: Path) -> List<Int> { holding(store, restoring_name) }

pub fn not_yet_retyped(store: Path) -> List<Int> { holding(store, list_name) }

pub fn mark_retyped(store: Path, number: Int) {
  io.rename(list_path(store, number), "{folder(store, number)}/retyped.txt")
}

fn holding(store: Path, name: Str) -> List<Int> {
  folders.numbers(incidents_in(store))
    .filter(number => { io.exists("{folder(store, number)}/{name}") })
}

pub fn finish_all(store: Path) {
  for number in unfinished(store) { io.remove("{folder(store, number)}/{restoring_name}") }
}

// Whether a restore may go on from here: the incident's list was made against this good copy, and
// each file is either restored, or as it was set aside.
pub fn covers(store: Path, number: Int, good: CheckedSet, found: CheckedSet) -> Bool {
  if io.read("{folder(store, number)}/{restoring_name}") != copies.fingerprint(good).bytes {
    return false
  }

  for at, file in found.files {
    if file.contents != good.files[at].contents
        and file.contents != read_aside(store, number, file.layout.name) {
      return false
    }
  }

  true
}

fn read_aside(store: Path, number: Int, name: Str) -> List<u8>? {
  folders.read_if_there("{folders.files_in(folder(store, number))}/{name}")
}

// Puts the good copy back. This is the only code that changes what the old program's files hold.
// It writes even a file that looks right, whose bytes may never have reached the disk.
pub fn restore(office: Office, number: Int, good: CheckedSet) {
  proved require good.passes()

  // Rule 2: what's overwritten has just been read back from the incident, or is good already.
  claim before file_changes.Snapshot.replace_if_unchanged(seen, _, bytes) {
    seen.bytes == bytes
      or (last read_aside(_, incident, _) returned aside
        and incident == number
        and aside == seen.bytes)
  }

  // What it leaves is the good copy, which the list was made against: every file, and nothing else.
  claim before file_changes.Snapshot.replace_if_unchanged(_, path, bytes) {
    any file in good.files {
      path == office.path_of(file.layout.name) and file.contents == bytes
    }
  }

  claim if succeeds {
    every file in good.files { was_replaced(office.path_of(file.layout.name)) }
  }

  claim never uses files except [
    files.read,
    io.sync,
    file_changes.snapshot,
    file_changes.Snapshot.replace_if_unchanged,
  ]

  // Whoever set the files aside may have been killed before doing this.
  io.sync(incidents_in(office.store))

  for file in good.files {
    path = office.path_of(file.layout.name)
    seen = file_changes.snapshot(path)
    aside = read_aside(office.store, number, file.layout.name)
    if seen.bytes != aside and seen.bytes != file.contents { fail io.error(path, :changed) }
    contents = file.contents else panic("a good copy has every file")
    seen.replace_if_unchanged(path, contents, mode: missing_file_mode)
  }
}

spec fn was_replaced(path: Path) -> Bool {
  any file_changes.Snapshot.replace_if_unchanged(_, to, _) returned _ { to == path }
}
