// A word is a record. One with a digit has its letter as a key, and ? can't be read.
fn sample(words: Str) -> List<Record> {
  words.words().map(word => Record {
    bytes: copy word.bytes,
    key: if word.size > 1 { copy word.bytes[..1] } else { none },
    flaw: if word == "?" { :wrong_shape } else { none },
  })
}

fn spelled(records: [Record]) -> Text { records.map(record => record.bytes.utf8_lossy()).join(" ") }

// Returns the entries, the skipped records and the tail.
fn summary(good: Str, found: Str) -> Text {
  changes = compare(sample(good), sample(found))
  entries = changes.entries.map(entry => entry.record)
  "{spelled(entries)}/{spelled(changes.skipped)}/{spelled(changes.tail)}"
}

test "a gap is told from a tail" {
  expect summary("a b c d", "a b c d") == "//"
  expect summary("a b c d", "a c") == "/b/d"
  expect summary("a b", "") == "//a b"
  expect summary("a b", "a x") == "x//b"
}

test "a changed record isn't missing" {
  expect summary("a1 b1", "a1 b2") == "b2//"
  expect compare(sample("a1"), sample("a2")).entries[0].was == sample("a1")[0]
}

test "equal records are counted" {
  expect summary("a b", "a b a") == "a//"
  expect summary("a b a", "a") == "//b a"
  expect summary("a a b", "a b") == "/a/"
}

test "a gap is seen only as far as the last unchanged record, and equal ones pair off in order" {
  expect summary("a b c", "c a") == "//b"
  expect summary("a c b a", "b a") == "//c a"
}

test "a renamed member who now sorts first doesn't make the rest look removed" {
  expect summary("a1 b1 z1", "z2") == "z2//a1 b1"
}

test "records that damage may hide aren't called removed" {
  expect summary("a b c d", "b ? d") == "?/a/c"
}

type Word = a | b | c

fn sample_of(words: [Word]) -> List<Record> { sample(words.map(word => word.name).join(" ")) }

test "the differences account for every record" (good: List<Word>, found: List<Word>) {
  changes = compare(sample_of(good), sample_of(found))
  for word in Word.all {
    gain = found.count(other => other == word) - good.count(other => other == word)
    expect changes.entries.count(entry => entry.record.bytes == word.name.bytes) == max(gain, 0)
    expect (changes.skipped + changes.tail).count(record => record.bytes == word.name.bytes)
      == max(-gain, 0)
  }
}

test "cutting a file never looks like a removal" (words: List<Word>, kept: u8) {
  changes = compare(sample_of(words), sample_of(words.first_items(kept)))
  expect changes.skipped.is_empty() and changes.tail.size == max(words.size - kept, 0)
}
