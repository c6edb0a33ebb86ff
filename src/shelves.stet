// The shelves, which are the subfolders that hold sealed files, and how those files are named.
//
// A file is only the database's own if its name is spelled exactly as here, since it's opened again
// by that spelling. Any other is left alone.
import ./timeline { Lsn, Span }

pub type Shelf = log | backups | runs | restored

// For a log file or a run.
pub fn span_name(span: Span) -> Text { "{span.first.zero_pad(10)}-{span.last.zero_pad(10)}" }

pub fn span_named(name: Str) -> Span? {
  span = try parse_span(name)
  if span_name(span) == name { span } else { none }
}

fn parse_span(text: Str) -> Span? {
  (before, after) = text.cut('-')
  first = try parse_number(before)
  last = try parse_number(try after)
  if 1 <= first <= last { Span { first, last } } else { none }
}

pub fn backup_name(moment: Lsn) -> Text { moment.zero_pad(10) }

pub fn backup_named(name: Str) -> Lsn? {
  moment = try parse_number(name)
  if backup_name(moment) == name { moment } else { none }
}

// For a sealed range.
pub fn range_name(moment: Lsn, range: Size) -> Text { "{range.zero_pad(6)}-at-{moment}" }

// The moment, and then the range.
pub fn range_named(name: Str) -> (Lsn, Size)? {
  (before, after) = name.cut_text("-at-")
  range = try parse_number(before)
  moment = try parse_number(try after)
  if range_name(moment, range) == name { (moment, range) } else { none }
}

fn parse_number(digits: Str) -> Size? { Size.of(try digits.parse_digits(10)) }

// Whether a half-written file that was meant to have this name is tidied away. It's never opened,
// so its numbers needn't be padded as ours are. In restored/ they must be, since a restore promises
// to leave everything else there alone.
pub fn Shelf.tidies(self, meant: Str) -> Bool {
  match self {
    :log | :runs => parse_span(meant) is not none
    :backups => meant.parse_digits(10) is not none
    :restored => range_named(meant) is not none
  }
}
