import server/scenarios { write_file }
import ./scenes { names_on, perform, with_tiny }

expect parse_span("0003-0017") == Span { first: 3, last: 17 }

expect ["", "3", "0-4", "5-4", "1-2-3", "1-99999999999999999999"].all(
  text => parse_span(text) is none
)

test "a name is read back as what it was made from" (span: Span, moment: Lsn, range: Size) {
  expect span_named(span_name(span)) == span
  expect backup_named(backup_name(moment)) == moment
  expect range_named(range_name(moment, range)) == (moment, range)
}

test "a name that's padded otherwise isn't ours" {
  expect span_named("1-2") is none and backup_named("1") is none and range_named("0-at-1") is none
}

test "a half-written file is only tidied away if its name is of its shelf's kind" with scenarios {
  (shelf, meant, is_tidied) = each(
    ("log", "0000000001-0000000002", true),
    ("log", "1-2", true),
    ("log", "1999-notes", false),
    ("runs", "1-2", true),
    ("runs", "0000000001", false),
    ("backups", "0000000001", true),
    ("backups", "1", true),
    ("backups", "1-2", false),
    ("restored", "000000-at-1", true),
    ("restored", "0-at-1", false),
  )

  with_tiny(() => {
    write_file("db/{shelf}/.{meant}.084e1cb596b7e53e.saving~", "half written")
    perform("read db 0")
    expect names_on(shelf).is_empty() == is_tidied
  })
}
