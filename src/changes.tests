fn change(page: Size, offset: Size, text: Str) -> Change {
  Change { page, offset, bytes: text.bytes }
}

fn dotted_pages(count: Size) -> List<Page> { List.filled(count, copy "............".bytes) }

test "a later change wins, and other pages are passed over" {
  var pages = dotted_pages(2)
  apply(edit pages, 5, [
    change(5, 1, "abcd"),
    change(4, 0, "no"),
    change(5, 2, "X"),
    change(7, 0, "no"),
    change(6, 11, "z"),
  ])
  expect pages.map(page => page.utf8_lossy()) == [".aXcd.......", "...........z"]
}
