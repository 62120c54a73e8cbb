// The good copies, in the store's copies/. The last good copy is the one with the highest number.
import codec
import io
import sha256
import ./checks { CheckedFile, CheckedSet }
import ./folders
import ./layout { Layout }

const copies_kept = 10

pub type NoGoodCopy = none_yet | altered(folder: Text) | fails_checks(folder: Text)

pub fn latest_number(store: Path) -> Int? {
  claim if succeeds {
    last folders.numbers returned numbers and result == numbers.max()
  }

  folders.numbers("{store}/copies").last()
}

// Makes this set the last good copy. If it's from a session, `began_with` is the number of the good
// copy at that session's start.
pub fn keep(store: Path, set: CheckedSet, began_with: Int?) {
  // Rule 1: a set that fails its checks never replaces the last good copy.
  proved require set.passes()

  // Nothing is pruned until the new copy is in place, and then only what's older than it.
  claim before prune(folder, latest) {
    last folders.publish(parent, _, _) returned number and parent == folder and number == latest
  }

  // The same goes for the session's earlier copies, which leave before they can push out another.
  claim before withdraw_between(folder, first, latest) {
    began_with == first
      and last folders.publish(parent, _, _) returned number
      and parent == folder
      and number == latest
  }

  claim before prune(_, _) { began_with is none or withdraw_between returned _ }
  claim never uses files except [folders.publish, withdraw_between, prune]

  folder: Path = "{store}/copies"
  latest = folders.publish(folder, set, [("SHA256SUMS", fingerprint(set))])
  if began_with is some(first) { withdraw_between(folder, first, latest) }
  prune(folder, latest)
}

// Frees the room that a failed `keep` has taken.
pub fn discard_draft(store: Path) { io.remove_tree(folders.draft_in("{store}/copies")) }

// Removes a session's earlier copies. There's only one, unless a run has failed or been
// interrupted.
fn withdraw_between(folder: Path, first: Int, latest: Int) {
  // The copy that the session began with is never removed, nor any before it, nor the latest.
  claim before folders.withdraw(parent, number) { parent == folder and first < number < latest }
  claim never uses files except [files.read, folders.withdraw]

  for number in reverse folders.numbers(folder) {
    if first < number < latest { folders.withdraw(folder, number) }
  }
}

// Removes the oldest copies, given the number of the one that has just been made.
fn prune(folder: Path, latest: Int) {
  // The latest good copy is never removed, whatever the folder's listing says.
  claim before folders.remove(parent, number) { parent == folder and number < latest }

  // Nor are the nine before it: a copy goes only if it's tenth or further behind the latest.
  claim before folders.remove(_, number) {
    any folders.numbers(parent) returned numbers {
      parent == folder and numbers.count(other => number <= other < latest) >= 10
    }
  }

  claim never uses files except [files.read, folders.remove]

  numbers = folders.numbers(folder)
  older = numbers.filter(number => number < latest)
  for at in 0..older.size - (copies_kept - 1) {
    prove older[at..].count(other => older[at] <= other < latest) == older.size - at
    prove older.count(other => older[at] <= other < latest) >= 10
    folders.remove(folder, older[at])
  }
}

// Returns the last good copy, once it has been verified. It never falls back on an older one, which
// would undo a session without anyone's knowing.
pub fn load(store: Path, layout: Layout) -> CheckedSet {
  claim if succeeds { result.passes() }

  // It reads the copy with the highest number, and no other.
  claim before folders.read_set(path, _) {
    last folders.numbers(parent) returned numbers and any highest in numbers {
      numbers.all(other => other <= highest)
        and path == folders.files_in(folders.numbered(parent, highest))
    }
  }

  number = folders.numbers("{store}/copies").last() else fail NoGoodCopy.none_yet
  folders.sync("{store}/copies")  // Whoever made the copy may have been killed before doing this.

  folder = folders.numbered("{store}/copies", number)
  set = checks.check(layout, folders.read_set(folders.files_in(folder), layout))
  recorded = recorded_in(folder)
  if not checksum_lines(set).all(line => recorded.lines().has(line)) {
    fail NoGoodCopy.altered(folder.display())
  }

  if not set.passes() { fail NoGoodCopy.fails_checks(folder.display()) }
  set
}

// Tells this set from any other. It's the text of a copy's SHA256SUMS.
pub fn fingerprint(set: CheckedSet) -> Text { checksum_lines(set).join("\n") + "\n" }

fn checksum_lines(set: CheckedSet) -> List<Text> {
  set.files.filter_map(file => checksum_line(file))
}

// Returns the file's line of SHA256SUMS, which `sha256sum -c` reads, or none if the file is
// missing.
pub fn checksum_line(file: CheckedFile) -> Text? {
  "{codec.hex(sha256.sha256(try file.contents))}  files/{file.layout.name}"
}

// Whether the copy with this number was made with just these bytes in this file.
pub fn has_file(store: Path, number: Int, file: CheckedFile) -> Bool {
  recorded_in(folders.numbered("{store}/copies", number))
    .lines()
    .has(checksum_line(file) else return false)
}

fn recorded_in(folder: Path) -> Text {
  (folders.read_if_there("{folder}/SHA256SUMS") else []).utf8_lossy()
}
