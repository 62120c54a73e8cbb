// Lemmas for changes.stet.
part of changes

proof fn place_is(good: [Record], bytes: [u8], count: Int, at: Int, size: Int) {
  require 0 <= at < size <= good.size
  require copies(good[..at], bytes) < count <= copies(good[..at + 1], bytes)

  claim place_after(good, bytes, count, size) == at + 1
}
