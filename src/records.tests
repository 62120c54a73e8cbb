import ./layout
import ./samples { example, member, roll }

fn packed() -> FileLayout {
  layout.parse(
    `{"files":[{"name":"a","format":"packed","key":["id"],"fields":[`
      + `{"name":"id","width":2},{"name":"note","width":2,"optional":true}]}]}`
  ).files[0]
}

fn dues_flaw(line: Str) -> Flaw? { read(example().files[1], "{line}\n").records[0].flaw }

test "a count, fixed records and a fragment" {
  found = read(example().files[0], roll([member(7, "Ann"), member(8, "Bob")]) + "0000")
  expect found.stated_count == 2 and found.fragment == "0000".bytes
  expect found.records.map(record => record.key) == [copy "7".bytes, copy "8".bytes]
  expect found.records.all(record => record.flaw is none)
}

test "a record in place of the count is still a record" {
  found = read(example().files[0], member(7, "Ann"))
  expect found.stated_count is none and found.records.size == 1
}

test "packed records have no line endings" {
  found = read(packed(), "a1x\nb2  c")
  expect found.records.map(record => record.bytes.utf8_lossy()) == ["a1x\n", "b2  "]
  expect found.fragment == "c".bytes
}

test "a fixed line of the wrong length is a record, with a flaw and no key" {
  line = member(7, "Ann").trim_suffix("\n")
  bytes: Text = each(copy line[1..], line + " ", "")
  expect read(example().files[0], "1\r\n{bytes}\r\n").records
    == [Record { bytes: copy bytes.bytes, key: none, flaw: :wrong_shape }]
}

test "each kind of field is checked" {
  for line in ["7|20240229|25", " 07 |2024-02-29|-0.50\r", "7|20240229|.5"] {
    expect dues_flaw(line) is none
  }

  expect dues_flaw("7|20240229") == :wrong_shape and dues_flaw("7|20240229|1|") == :wrong_shape
  expect dues_flaw(" |20240229|25") == :blank(0)
  expect dues_flaw("x|20240229|25") == :invalid(0)
  expect dues_flaw("7|20230229|25") == :invalid(1)
  expect dues_flaw("7|20240229|{each("25.", "-", "1.2.3", "x.5")}") == :invalid(2)
  expect read(packed(), [0; 4]).records[0].flaw == :invalid(0)
}

test "every byte is in a record or in the fragment" (contents: List<u8>) {
  found = read(packed(), contents)
  expect found.records.flat_map(record => record.bytes) + found.fragment == contents
  expect found.fragment.size < 4
}

type Piece = word | separator | newline

test "every line is a record" (pieces: List<Piece>) {
  text = pieces
    .map(piece => match piece {
      :word => "7"
      :separator => "|"
      :newline => "\n"
    })
    .join("")
  found = read(example().files[1], text)
  expect found.records.flat_map(record => concat([record.bytes, "\n"])) + found.fragment
    == text.bytes
  expect not found.fragment.has('\n')
}
