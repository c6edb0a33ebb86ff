// How an operator writes changes, and how a page is shown.
import codec
import ./changes { Change }

pub data BadLine { number: Size }

pub BadLine is Shown {
  fn text(self) -> LogLine {
    "line {@number} isn't PAGE OFFSET TEXT or PAGE OFFSET x'HEX'"
  }
}

pub fn parse_changes(input: [u8]) -> List<Change> {
  var parsed = List<Change>()
  for at, line in input.lines() {
    if line.trim().is_empty() { continue }
    parsed.push(parse_change(line) else fail BadLine { number: at + 1 })
  }

  parsed
}

fn parse_change(line: [u8]) -> Change? {
  [page, offset, value] = line.split_n(' ', 3) else return none
  bytes = try parse_value(value)
  if bytes.is_empty() { return none }
  Change { page: try parse_size(page), offset: try parse_size(offset), bytes }
}

fn parse_size(digits: [u8]) -> Size? { Size.of(try digits.parse_digits(10)) }

fn parse_value(value: [u8]) -> List<u8>? {
  if not value.starts_with_no_case_ascii("x'") { return copy value }
  codec.from_hex(try value[2..].strip_suffix("'"))
}

// As `hexdump -C` shows it, with a * for lines that repeat the one above. The last is always shown.
pub fn dump(page: [u8]) -> Text {
  full = codec.hex_dump(page)
  (lines, rows) = (full.lines(), page.chunks(16).list())
  var shown = ""
  for at, line in lines {
    if not (0 < at < rows.size - 1 and rows[at] == rows[at - 1]) {
      shown.add("{line}\n")
    } else if not shown.ends_with("*\n") {
      shown.add("*\n")
    }
  }

  shown
}

test "a dump leaves out repeated lines" {
  shown = dump("A".repeat(48) + "B".repeat(48))
  expect shown.lines().map(line => line.cut(' ').0)
    == ["00000000", "*", "00000030", "*", "00000050"]
}

expect parse_changes("1 2 a b\n\n3 0 X'C1ff'\n") == [
  Change { page: 1, offset: 2, bytes: "a b".bytes },
  Change { page: 3, offset: 0, bytes: [0xc1, 0xff] },
]

test "a line that isn't a change is refused by its number" {
  line = each(
    "1 2",
    "1 2 ",
    "-1 2 a",
    "1  2 a",
    "1 2 x''",
    "1 2 x'abc'",
    "1 2 x'ab",
    "99999999999999999999 0 a",
  )
  expect parse_changes("0 0 fine\n{line}") fails BadLine { number: 2 }
}
