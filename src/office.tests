import file_changes
import system { FakeDisk }
import ./samples { ann, dues, layout_json, offices, roll }

fn disk_with_files() -> FakeDisk {
  var disk = FakeDisk.new()
  disk.write_file("store/layout.json", layout_json)
  disk.write_file("data/members.dat", roll([ann()]))
  disk.write_file("data/dues.dat", dues)
  disk.write_file("data/offices.dat", offices)
  disk
}

with Fs, Disk, FileInfo, FileControl = disk_with_files()

test "files at rest are read, with none for one that's missing" {
  office = open("data", "store")
  io.remove("data/members.dat")
  expect office.read_at_rest(office.stamps()) is some([none, some(second), some(third)])
    and second == dues.bytes
    and third == offices.bytes
}

test "a file that's open for writing is waited for, and nothing is read meanwhile" {
  office = open("data", "store")
  writer = io.open_to_write("data/{each("members.dat", "dues.dat", "offices.dat")}")
  reads = Fs.read.calls.size
  expect office.read_at_rest(office.stamps()) is none
  expect Fs.read.calls.size == reads
  writer.close()
  expect office.read_at_rest(office.stamps()) is not none and Fs.read.calls.size > reads
}

test "files that have changed since their stamps were taken aren't at rest" {
  office = open("data", "store")
  stamps = office.stamps()
  file_changes.create("data/dues.dat", durable: false).add("1|20260105|25\n")
  expect office.read_at_rest(stamps) is none
}
