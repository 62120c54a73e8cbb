import ./layout
import ./samples { example, member, roll }

fn packed() -> FileLayout {
  layout.parse(
    `{"files":[{"name":"a","format":"packed","key":["id"],"fields":[`
      + `{"name":"id","width":2},{"name":"note","width":2,"optional":true}]}]}`
  ).files[0]
}

fn dues_flaw(line: Str) -> Flaw? { read(example().files[1], "{line}\n").records[0].flaw }

test "a count, fixed records and a fragment" {
  found = read(example().files[0], roll([member(7, "Ann"), member(8, "Bob")]) + "0000")
  expect found.stated_count == 2 and found.fragment == "0000".bytes
  expect found.records.map(record => record.key) == [copy "7".bytes, copy "8".bytes]
  expect found.records.all(record => record.flaw is none)
}

test "a record in place of the count is still a record" {
  found = read(example().files[0], member(7, "Ann"))
  expect found.stated_count is none and found.records.size == 1
}

test "packed records have no line endings" {
  found = read(packed(), "a1x\nb2  c")
  expect found.records.map(record => record.bytes.utf8_lossy()) == ["a1x\n", "b2  "]
  expect found.fragment == "c".bytes
}

test "a fixed line of the wrong length is a record, with a flaw and no key" {
  line = member(7, "Ann").trim_suffix("\n")
  bytes: Text = each(copy line[1..], line + " ", "")
  expect read(example().files[0], "1\r\n{bytes}\r\n").records
    == [Record { bytes: copy bytes.bytes, key: none, flaw: :wrong_shape }]
}

test "each kind of field is checked" {
  for line in ["7|20240229|25", " 07 |2024-02-29|-0.50\r", "7|20240229|.5"] {
    expect dues_flaw(line) is none
  }

  expect dues_flaw("7|20240229") == :wrong_shape and dues_flaw("7|20240229|1|") == :wrong_shape
  expect dues_flaw(" |20240229|25") == :blank(0)
  expect dues_flaw("x|20240229|25") == :invalid(0)
  expect dues_flaw("7|20230229|25") == :invalid(1)
  expect dues_flaw("7|20240229|{each("25.", "-", "1.2.3", "x.5")}") == :invalid(2)
  expect read(packed(), [0; 4]).records[0].flaw == :invalid(0)
}

test "every byte before any end mark is in a record or in the fragment" (contents: List<u8>) {
  found = read(packed(), contents)
  expect found.records.flat_map(record => record.bytes) + found.fragment == contents.cut(0x1a).0
  expect found.fragment.size < 4
}

test "wherever the end mark comes, a file is read as if it stopped there" (stray: List<u8>) {
  (file, whole) = each(
    (example().files[0], roll([member(7, "Ann")])),
    (example().files[1], copy "7|20240229|25\r\n8|20240229|5\r\n"),
    (packed(), copy "a1xyb2  "),
  )

  for size in 0..=whole.size {
    for padding in [[], [0x1a, 0x1a], List.filled(9, u8(0)), copy whole[size..].bytes, stray] {
      expect read(file, concat([whole[..size], [0x1a], padding])) == read(file, whole[..size])
    }
  }
}

test "a file with only the end mark and padding is empty" {
  file = each(example().files[0], example().files[1], packed())
  expect read(file, "\u{1a}1\n7|20240229|25\n\u{1a}")
    == Table { stated_count: none, records: [], fragment: [] }
}

test "a Ctrl-Z that separates fields is no end mark" {
  var file = copy example().files[1]
  file.separator = "\u{1a}"
  found = read(file, "7\u{1a}20240229\u{1a}25\n")
  expect found.records.map(record => record.flaw) == [none] and found.fragment.is_empty()

  // Only a separated file uses its separator.
  file = packed()
  file.separator = "\u{1a}"
  expect read(file, "a1xy\u{1a}") == read(file, "a1xy")
}

type Piece = word | separator | newline

test "every line is a record" (pieces: List<Piece>) {
  text = pieces
    .map(piece => match piece {
      :word => "7"
      :separator => "|"
      :newline => "\n"
    })
    .join("")
  found = read(example().files[1], text)
  expect found.records.flat_map(record => concat([record.bytes, "\n"])) + found.fragment
    == text.bytes
  expect not found.fragment.has('\n')
}

type FourDigits = Int where 1 <= it <= 9999

test "a record of digits is never taken for a count, nor a count for a record" (
  number: FourDigits,
  cents: FourDigits,
) {
  (format, ending) = each(("fixed", "\n"), ("packed", ""))
  file = layout.parse(
    `{"files":[{"name":"a","format":"`
      + format
      + `","starts_with_count":true,"fields":[`
      + `{"name":"id","kind":"number","width":4},`
      + `{"name":"cents","kind":"number","width":4,"optional":true}]}]}`
  ).files[0]

  record = "{number.zero_pad(4)}{cents.zero_pad(4)}{ending}"
  found = read(file, record.repeat(each(1, 2)))
  expect found.stated_count is none and found.records[0].bytes == record[..8].bytes

  // The file has been cut, so the count needn't be right.
  count = each(number.zero_pad(8), "{number}".pad_start(8), "{number}".pad_end(8))
  expect read(file, "{count}{ending}{record}").stated_count == number
}

test "a count that's right is the count, even if it looks like a record" {
  var file = packed()
  file.starts_with_count = true
  found = read(file, "0101" + "a1xy".repeat(101))
  expect found.stated_count == 101 and found.records.size == 101
}
