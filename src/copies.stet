// The good copies, in the store's copies/. The last good copy is the one with the highest number.
import codec
import io
import sha256
import ./checks { CheckedSet }
import ./folders
import ./layout { Layout }

const copies_kept = 10

pub type NoGoodCopy = none_yet | altered(folder: Text) | fails_checks(folder: Text)

// Makes this set the last good copy.
pub fn keep(store: Path, set: CheckedSet) {
  // Rule 1: a set that fails its checks never replaces the last good copy.
  proved require set.passes()

  _ = folders.publish("{store}/copies", set, [("SHA256SUMS", checksums(set).join("\n") + "\n")])
  numbers = folders.numbers("{store}/copies")
  for number in numbers.first_items(max(numbers.size - copies_kept, 0)) {
    io.remove_tree(folders.numbered("{store}/copies", number))
  }
}

// Returns the last good copy, once it has been verified. It never falls back on an older one, which
// would undo a session without anyone's knowing.
pub fn load(store: Path, layout: Layout) -> CheckedSet {
  claim if succeeds { result.passes() }

  number = folders.numbers("{store}/copies").last() else fail NoGoodCopy.none_yet
  io.sync("{store}/copies")  // Whoever made the copy may have been killed before doing this.

  folder = folders.numbered("{store}/copies", number)
  set = checks.check(layout, folders.read_set("{folder}/files", layout))
  recorded = (folders.read_if_there("{folder}/SHA256SUMS") else []).utf8_lossy()
  if not checksums(set).all(line => recorded.lines().has(line)) {
    fail NoGoodCopy.altered(folder.display())
  }

  if not set.passes() { fail NoGoodCopy.fails_checks(folder.display()) }
  set
}

// These are lines that `sha256sum -c` reads.
fn checksums(set: CheckedSet) -> List<Text> {
  set.files.filter_map(file => {
    "{codec.hex(sha256.sha256(try file.contents))}  files/{file.layout.name}"
  })
}
