// Sets of files on disk. The store keeps each in a numbered folder, which appears whole or not at
// all, and whose files never change.
import io
import ./checks { CheckedFile, CheckedSet, Contents }
import ./layout { Layout }

// A disk with less room than this may have refused a write.
const nearly_full_bytes = 1 << 20

// Whether the folder's disk is nearly full, or would be with this many more bytes on it.
pub fn lacks_room(folder: Path, bytes: Size = 0) -> Bool {
  match Disk.free_space(io.open(folder).handle) {
    :ok(room) => room - bytes < nearly_full_bytes
    :failed(:unsupported) => false
    :failed(reason) => fail io.error(folder, reason)
  }
}

pub fn file_in(folder: Path, name: Str) -> Path { "{folder}/{name}" }

// Like `io.sync`, which drops its file if it fails. The runtime would print a warning about that.
pub fn sync(path: Path) {
  claim if succeeds {
    io.File.sync returned _ or io.open failed io.Error { reason: :missing, .. }
  }

  claim never uses files except [files.read, io.File.sync, io.File.close]

  file = io.open(path) catch io.Error { reason: :missing, .. } { return }
  file.sync() catch e {
    file.close() catch _ {}
    fail e
  }
}

pub fn read_if_there(path: Path) -> List<u8>? {
  claim if succeeds {
    if result is some(bytes) {
      any io.read(from, _) returned found { from == path and found == bytes }
    } else {
      io.read(path) failed io.Error { reason: :missing, .. }
    }
  }

  io.read(path) catch io.Error { reason: :missing, .. } { return none }
}

pub fn read_set(folder: Path, layout: Layout) -> Contents {
  claim if succeeds {
    result.size == layout.files.size
      and every at, file in layout.files { was_read(file_in(folder, file.name), result[at]) }
  }

  var contents = Contents()
  for file in layout.files { contents.push(read_if_there(file_in(folder, file.name))) }

  contents
}

pub spec fn was_read(path: Path, contents: List<u8>?) -> Bool {
  any read_if_there(from) returned found { from == path and found == contents }
}

pub fn numbered(parent: Path, number: Int) -> Path { "{parent}/{number.zero_pad(6)}" }

// Returns where the next numbered folder is put together.
pub fn draft_in(parent: Path) -> Path { "{parent}/draft" }

// Returns where a numbered folder has its set.
pub fn files_in(folder: Path) -> Path { "{folder}/files" }

// Returns the numbers of the folders in `parent`, oldest first.
pub fn numbers(parent: Path) -> List<Int> {
  claim if succeeds {
    every later in 0..result.size {
      every at in 0..later { result[at] <= result[later] }
    }
  }

  // No numbered folder is overlooked, or an old copy could be taken for the latest.
  claim if succeeds {
    io.list_names(parent) failed io.Error { reason: :missing, .. }
      or any io.list_names(listed) returned names {
        listed == parent and every name in names {
          if name.to_int() is some(number) and number > 0 and name == number.zero_pad(6) {
            result.has(number)
          }
        }
      }
  }

  names = io.list_names(parent) catch io.Error { reason: :missing, .. } { return [] }
  names
    .filter_map(name => {
      number = try name.to_int()
      if number > 0 and name == number.zero_pad(6) { number } else { none }
    })
    .sorted()
}

pub fn remove(parent: Path, number: Int) {
  claim before io.remove_tree(path, _) { path == numbered(parent, number) }
  claim never uses files except [io.remove_tree]

  io.remove_tree(numbered(parent, number))
}

// Like `remove`, for a folder that isn't the oldest. It loses its number first, so that nobody
// falls back on half of it.
pub fn withdraw(parent: Path, number: Int) {
  claim before io.rename_new(from, _, _) { from == numbered(parent, number) }
  claim before io.remove_tree(path, _) { path == file_in(parent, "withdrawn") }
  claim never uses files except [io.rename_new, io.remove_tree]

  withdrawn = file_in(parent, "withdrawn")
  io.remove_tree(withdrawn)
  io.rename_new(numbered(parent, number), withdrawn)
  io.remove_tree(withdrawn)
}

// Makes the next numbered folder, with the set in files/ and these notes beside that, and returns
// its number. Each file has been synced and read back by then.
pub fn publish(parent: Path, set: CheckedSet, notes: [(Str, Str)]) -> Int {
  // The new folder comes after every one that's there, so it's the one that `copies.load` takes.
  claim before io.rename_new(_, path, _) {
    last numbers(listed) returned earlier and listed == parent and any number: Int {
      path == numbered(parent, number) and earlier.all(other => other < number)
    }
  }

  claim if succeeds {
    last io.rename_new(_, path, _) returned _ and path == numbered(parent, result)
  }

  // Rules 2 and 3: before the folder appears, each file and each note has been saved in it whole.
  claim before io.rename_new(draft, _, _) {
    every file in set.files { is_saved(files_in(draft), file) }
      and every note in notes { was_saved(file_in(draft, note.0), note.1) }
  }

  claim before io.remove_tree(_, _) { save_verified never called }
  claim never uses files except [
    files.read,
    io.make_private_folders,
    io.remove_tree,
    save_verified,
    io.rename_new,
  ]

  draft = draft_in(parent)
  io.make_private_folders(parent)
  io.remove_tree(draft)
  io.make_private_folders(files_in(draft))
  for at, file in set.files {
    invariant every done in 0..at { is_saved(files_in(draft), set.files[done]) }

    if file.contents is some(bytes) {
      save_verified(file_in(files_in(draft), file.layout.name), bytes)
    }
  }

  for at, (name, text) in notes {
    invariant every done in 0..at { was_saved(file_in(draft, notes[done].0), notes[done].1) }

    save_verified(file_in(draft, name), text)
  }

  number = (numbers(parent).last() else 0).checked_add(1) else fail io.error(parent, :too_large)
  io.rename_new(draft, numbered(parent, number))
  number
}

spec fn is_saved(folder: Path, file: CheckedFile) -> Bool {
  if file.contents is some(bytes) { was_saved(file_in(folder, file.layout.name), bytes) }
}

spec fn was_saved(path: Path, bytes: [u8]) -> Bool {
  any save_verified(to, saved) returned _ { to == path and saved == bytes }
}

fn save_verified(path: Path, bytes: [u8]) {
  claim before io.save(to, saved, durable) { to == path and saved == bytes and durable }
  claim before io.read(_, _) { io.save returned _ }
  claim if succeeds {
    any io.read(from, _) returned found { from == path and found == bytes }
  }

  io.save(path, bytes)
  if io.read(path) != bytes { fail io.error(path, :changed) }
}
