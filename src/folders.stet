// Sets of files on disk. The store keeps each in a numbered folder, which appears whole or not at
// all, and whose files never change.
import io
import ./checks { CheckedSet, Contents }
import ./layout { Layout }

pub fn read_if_there(path: Path) -> List<u8>? {
  io.read(path) catch io.Error { reason: :missing, .. } { return none }
}

pub fn read_set(folder: Path, layout: Layout) -> Contents {
  var contents = Contents()
  for file in layout.files { contents.push(read_if_there("{folder}/{file.name}")) }
  contents
}

pub fn numbered(parent: Path, number: Int) -> Path { "{parent}/{number.zero_pad(6)}" }

// Returns where a numbered folder has its set.
pub fn files_in(folder: Path) -> Path { "{folder}/files" }

// Returns the numbers of the folders in `parent`, oldest first.
pub fn numbers(parent: Path) -> List<Int> {
  claim if succeeds {
    every later in 0..result.size {
      every at in 0..later { result[at] <= result[later] }
    }
  }

  names = io.list_names(parent) catch io.Error { reason: :missing, .. } { return [] }
  names
    .filter_map(name => {
      number = try name.to_int()
      if number > 0 and name == number.zero_pad(6) { number } else { none }
    })
    .sorted()
}

pub fn remove(parent: Path, number: Int) {
  claim before io.remove_tree(path, _) { path == numbered(parent, number) }
  claim never uses files except [io.remove_tree]

  io.remove_tree(numbered(parent, number))
}

// Makes the next numbered folder, with the set in files/ and these notes beside that, and returns
// its number. Each file has been synced and read back by then.
pub fn publish(parent: Path, set: CheckedSet, notes: [(Str, Str)]) -> Int {
  // The new folder comes after every one that's there, so it's the one that `copies.load` takes.
  claim before io.rename_new(_, path, _) {
    last numbers(listed) returned earlier and listed == parent and any number: Int {
      path == numbered(parent, number) and earlier.all(other => other < number)
    }
  }

  claim if succeeds {
    last io.rename_new(_, path, _) returned _ and path == numbered(parent, result)
  }

  draft: Path = "{parent}/draft"
  io.make_private_folders(parent)
  io.remove_tree(draft)
  io.make_private_folders(files_in(draft))
  for file in set.files {
    if file.contents is some(bytes) { save_verified("{files_in(draft)}/{file.layout.name}", bytes) }
  }

  for (name, text) in notes { save_verified("{draft}/{name}", text) }

  number = (numbers(parent).last() else 0).checked_add(1) else fail io.error(parent, :too_large)
  io.rename_new(draft, numbered(parent, number))
  number
}

fn save_verified(path: Path, bytes: [u8]) {
  io.save(path, bytes)
  if io.read(path) != bytes { fail io.error(path, :changed) }
}
