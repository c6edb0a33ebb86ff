// A made-up day of business, for filling a log: small updates, mostly to a few busy pages.
import random
import ./changes { Change }
import ./layout { Layout }

const longest_change = 64

// One page in this many is busy, and all but one change in this many goes to a busy page.
const skew = 5

pub fn day(edit rng: random.Rng, layout: Layout, count: Size) -> List<Change> {
  List.filled_by(count, _ => {
    page = rng.below(layout.page_count)
    size = rng.between(1, min(longest_change, layout.page_size))
    Change {
      page: if rng.below(skew) == 0 { page } else { page - page % skew },
      offset: rng.between(0, layout.page_size - size),
      bytes: List.filled(size, 'A' + u8(rng.below(26))),  // One letter stands out in a dump.
    }
  })
}

test "every change fits its page" (layout: Layout, seed: u8) {
  var rng = random.new(seed)
  for change in day(edit rng, layout, 20) {
    expect change.page < layout.page_count and change.offset < change.end() <= layout.page_size
  }
}
