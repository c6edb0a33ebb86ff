fn change(page: Size, offset: Size, text: Str) -> Change {
  Change { page, offset, bytes: text.bytes }
}

fn dotted_pages(count: Size) -> List<Page> { List.filled(count, copy "............".bytes) }

test "a later change wins, and other pages are passed over" {
  var pages = dotted_pages(2)
  apply(edit pages, 5, [
    change(5, 1, "abcd"),
    change(4, 0, "no"),
    change(5, 2, "X"),
    change(7, 0, "no"),
    change(6, 11, "z"),
  ])
  expect pages.map(page => page.utf8_lossy()) == [".aXcd.......", "...........z"]
}

test "condensing sorts by page, joins neighbors and drops what's covered" {
  expect condense([]) == []
  expect condense([change(2, 0, "old"), change(1, 4, "b"), change(2, 0, "new"), change(1, 0, "a")])
    == [change(1, 0, "a"), change(1, 4, "b"), change(2, 0, "new")]
  expect condense([change(0, 2, "abcdef"), change(0, 4, "X"), change(0, 0, "123")])
    == [change(0, 0, "123bXdef")]
}

// Few pages and offsets, so that changes often overlap.
type Small = Int where 0 <= it <= 6
data Sketch { page: Small, offset: Small, size: Small, seed: u8 }

fn drawn(sketches: [Sketch]) -> List<Change> {
  sketches.map(sketch => Change {
    page: sketch.page % 3,
    offset: sketch.offset,
    bytes: List.filled_by(sketch.size, i => sketch.seed +% u8(i)),
  })
}

test "a merge of two runs has the effect of their log" (
  earlier: List<Sketch>,
  later: List<Sketch>,
) {
  var expected = dotted_pages(3), pages = dotted_pages(3)
  for each in drawn(earlier + later) {
    for i, byte in each.bytes { expected[each.page][each.offset + i] = byte }
  }

  apply(edit pages, 0, condense(condense(drawn(earlier)) + condense(drawn(later))))
  expect pages == expected
}
