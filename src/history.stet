// Terms for the claims that follow a change from the log, through a run, to a restored page.
//
// A proof can't see what a file holds. So these claims are about every `history`, which is a list
// of all the changes ever made, with change n at index n - 1. Each says that if the blocks which a
// function read were true to that history, then so is what it passes on. Where a loss was
// accepted, the history has empty changes for the moments that were given up, and for the new one.
import ./changes { Change, Page, is_replay, last_write, replay_in_parts }
import ./layout { Layout }

// Whether `changes` are the ones that follow moment `after`.
pub spec fn follow(changes: [Change], history: [Change], after: Int) -> Bool {
  0 <= after
    and after + changes.size <= history.size
    and changes == history[after..after + changes.size]
}

// The changes that lead from moment `after` to moment `through`.
pub spec fn between(history: [Change], after: Int, through: Int) -> [Change] {
  if 0 <= after <= through <= history.size { history[after..through] } else { [] }
}

// What a run has to be for one range. Each byte that it writes is as that byte was at moment
// `through`, and it writes every byte that has changed since moment `after`.
pub spec fn stand_for(
  changes: [Change],
  history: [Change],
  after: Int,
  through: Int,
  layout: Layout,
  range: Int,
) -> Bool {
  0 <= after <= through <= history.size and every page: Size, at: Int {
    if page / layout.range_pages == range {
      match last_write(changes, page, at) {
        some(byte) => last_write(between(history, 0, through), page, at) == byte
        none => last_write(between(history, after, through), page, at) is none
      }
    }
  }
}

// What a backup has to be for one range. Each byte is the last that was written there by `moment`.
pub spec fn are_as_of(
  pages: [Page],
  history: [Change],
  moment: Int,
  layout: Layout,
  range: Int,
) -> Bool {
  pages.size <= layout.range_pages and every i, page in pages {
    every at, byte in page {
      (last_write(between(history, 0, moment), range * layout.range_pages + i, at) else byte)
        == byte
    }
  }
}

// Whether these are the bytes that the changes up to `moment` leave in a page that began blank.
pub spec fn is_page_at(contents: [u8], history: [Change], moment: Int, page: Int) -> Bool {
  every at, byte in contents {
    byte == (last_write(between(history, 0, moment), page, at) else 0)
  }
}

pub proof fn cut_at(history: [Change], after: Int, middle: Int, through: Int) {
  require 0 <= after <= middle <= through <= history.size
  claim every page: Size, at: Int {
    last_write(between(history, after, through), page, at)
      == (last_write(between(history, middle, through), page, at)
        else last_write(between(history, after, middle), page, at))
  }

  // The whole is its two parts, one after the other.
  prove between(history, after, through)
    == between(history, after, middle) + between(history, middle, through)

  // So the later part's write wins.
  replay_in_parts(between(history, after, middle), between(history, middle, through))
}

// One run can follow another if it takes up where that one ends, or earlier.
pub proof fn join(
  earlier: [Change],
  later: [Change],
  history: [Change],
  after: Int,
  reached: Int,
  later_after: Int,
  through: Int,
  layout: Layout,
  range: Int,
) {
  require stand_for(earlier, history, after, reached, layout, range)
  require stand_for(later, history, later_after, through, layout, range)
  require later_after <= reached <= through
  claim stand_for(earlier + later, history, after, through, layout, range)

  cut_at(history, later_after, reached, through)
  cut_at(history, after, reached, through)
  cut_at(history, 0, reached, through)
}

// Applying a run to a backup is the same as replaying the log, even if the run began before it.
pub proof fn same_as_replay(
  pages: [Page],
  backed_up: [Page],
  run: [Change],
  history: [Change],
  after: Int,
  through: Int,
  layout: Layout,
  range: Size,
) {
  require range * layout.range_pages < layout.page_count
  require are_as_of(backed_up, history, after, layout, range)
  require stand_for(run, history, after, through, layout, range)
  require is_replay(pages, backed_up, range * layout.range_pages, run)
  claim is_replay(pages, backed_up, range * layout.range_pages, between(history, after, through))

  cut_at(history, 0, after, through)
  prove every i in 0..pages.size {
    (range * layout.range_pages + i) / layout.range_pages == range
  }
}
