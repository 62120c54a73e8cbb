// The old program's folder, and the launcher's store beside it.
import file_details
import io
import system { FileKind, FileTime }
import ./checks { CheckedSet, Contents }
import ./folders
import ./layout { Layout }
import ./links

// Only one launcher at a time has an Office, since it holds the store's lock.
pub type Office {
  pub readonly data: Path,
  pub readonly store: Path,
  pub readonly layout: Layout,
  pub readonly lock: io.Lock,
}

pub type Busy = launcher | writer(file: Text)
pub data DataInStore {}
pub data NoLayout { cause: io.Error }
pub data LinkLeadsOut { file: Text }

// What shows that a file has changed, without reading it. A program can put `modified` back, but
// not `changed`.
pub data Stamp { kind: FileKind, inode: Int, size: Int, modified: FileTime, changed: FileTime }

// A stamp for each file, or none where one is missing.
pub type Stamps = List<Stamp?>

pub fn open(data: Path, store: Path) -> Office {
  text = io.read("{store}/layout.json") catch io.Error(cause) {
    if cause.reason is :missing | :not_folder { fail NoLayout { cause } }
    fail cause
  }

  declared = layout.parse(text)

  // An unplugged disk mustn't be taken for a set whose files are all missing.
  _ = io.list_names(data)
  if io.is_within(data, store) { fail DataInStore {} }

  lock = io.lock("{store}/", 0s) catch io.Error { reason: :busy, .. } { fail Busy.launcher }
  Office { data, store, layout: declared, lock }
}

// Returns the path at which to replace one of the files. It follows a link, as the old program
// does, and the limits in package.stet keep that inside the data folder.
pub fn Office.path_of(self, name: Str) -> Path { folders.file_in(@data, name).any_links() }

// Reads and checks the old program's files.
pub fn Office.inspect(self) -> CheckedSet {
  claim if succeeds {
    any folders.read_set(folder, _) returned contents {
      folder == @data and result.files.map(file => file.contents) == contents
    }
  }

  claim if succeeds { result.files.map(file => file.layout) == @layout.files }

  @refuse_outward_links()
  contents = folders.read_set(@data, @layout)
  if @file_being_written() is some(name) { fail Busy.writer(name) }

  checks.check(@layout, contents)
}

fn Office.refuse_outward_links(self) {
  for file in @layout.files {
    if links.leads_out(@data, file.name) { fail LinkLeadsOut { file: file.name } }
  }
}

fn Office.file_being_written(self) -> Text? {
  for file in @layout.files {
    target = file_details.resolve_link(@path_of(file.name))
    if io.is_open_for_writing(target) == true { return file.name }
  }

  none
}

pub fn Office.stamps(self) -> Stamps {
  @refuse_outward_links()
  @layout.files.map(file => {
    about = try file_details.metadata("{@data}/{file.name}", follow: true)
    Stamp {
      kind: about.kind,
      inode: about.inode,
      size: about.size,
      modified: about.modified,
      changed: about.changed,
    }
  })
}

// Returns what the files all held at one moment, while the old program is running. It's none if
// one is open for writing, or if they've changed since these stamps were taken.
pub fn Office.read_at_rest(self, stamps: Stamps) -> Contents? {
  // Rule 12: no file was found open for writing before the reads, which all gave these bytes, and
  // no stamp had changed after them.
  claim before folders.read_set { last Office.file_being_written returned none }
  claim if succeeds and result is some(contents) {
    folders.read_set.calls.size == 2
      and every folders.read_set(folder, _) returned read { folder == @data and read == contents }
      and after folders.read_set returned _ { Office.stamps returned stamps }
  }

  // This comes first, since a write that's already under way changes no stamp.
  if @file_being_written() is not none { return none }

  // Where a disk's clock is coarse, a rewrite may change no stamp either, so they're read twice.
  contents = folders.read_set(@data, @layout)
  if folders.read_set(@data, @layout) != contents or @stamps() != stamps { return none }

  contents
}

// Returns when each file was last written, or none where one is missing.
pub fn Office.times(self) -> List<FileTime?> {
  @layout.files.map(file => io.stat("{@data}/{file.name}")?.modified)
}

// The old program doesn't sync what it writes.
pub fn Office.sync_data(self) {
  for file in @layout.files { folders.sync("{@data}/{file.name}") }
  folders.sync(@data)
}

// Like `sync_data`, where an earlier run's sync may have failed. What that one lost still reads
// back, but only a new copy of the file saves it. The times stay, so that stopping halfway doesn't
// look like a cut save.
pub fn Office.write_afresh(self) {
  claim before file_details.copy_with_times(from, to, durable) { from == to and durable }

  for file in @layout.files {
    path = @path_of(file.name)
    file_details.copy_with_times(path, path)
  }
}
