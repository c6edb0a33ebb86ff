// How an operator writes changes.
import codec
import ./changes { Change }

pub data BadLine { number: Size }

pub BadLine is Shown {
  fn text(self) -> LogLine {
    "line {@number} isn't PAGE OFFSET TEXT or PAGE OFFSET x'HEX'"
  }
}

pub fn parse_changes(input: [u8]) -> List<Change> {
  var parsed = List<Change>()
  for at, line in input.lines() {
    if line.trim().is_empty() { continue }
    parsed.push(parse_change(line) else fail BadLine { number: at + 1 })
  }

  parsed
}

fn parse_change(line: [u8]) -> Change? {
  [page, offset, value] = line.split_n(' ', 3) else return none
  bytes = try parse_value(value)
  if bytes.is_empty() { return none }
  Change { page: try parse_size(page), offset: try parse_size(offset), bytes }
}

fn parse_size(digits: [u8]) -> Size? { Size.of(try digits.parse_digits(10)) }

fn parse_value(value: [u8]) -> List<u8>? {
  if not value.starts_with_no_case_ascii("x'") { return copy value }
  codec.from_hex(try value[2..].strip_suffix("'"))
}

expect parse_changes("1 2 a b\n\n3 0 X'C1ff'\n") == [
  Change { page: 1, offset: 2, bytes: "a b".bytes },
  Change { page: 3, offset: 0, bytes: [0xc1, 0xff] },
]

test "a line that isn't a change is refused by its number" {
  line = each(
    "1 2",
    "1 2 ",
    "-1 2 a",
    "1  2 a",
    "1 2 x''",
    "1 2 x'abc'",
    "1 2 x'ab",
    "99999999999999999999 0 a",
  )
  expect parse_changes("0 0 fine\n{line}") fails BadLine { number: 2 }
}
