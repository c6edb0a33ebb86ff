// Changes to the bytes of pages, and the two things that are done with a list of them: applying it
// in order, and condensing it into a shorter list, sorted by page, that has the same effect.
import bytes { Bytes }

pub type Page = List<u8>

// Overwrites part of one page.
pub data Change { page: Size, offset: Size, bytes: List<u8> }
pub Change is Bytes { is_saved = true }

pub fn Change.end(self) -> Int { @offset + @bytes.size }

// What replaying `changes` in order leaves at one place, or none if they never write there.
pub spec fn last_write(changes: [Change], page: Int, offset: Int) -> u8? {
  change = changes.last() else return none
  if change.page == page and change.offset <= offset < change.offset + change.bytes.size {
    change.bytes[offset - change.offset]
  } else {
    last_write(changes[..changes.size - 1], page, offset)
  }
}

// Each byte of `pages` is the last that `changes` wrote there, or else the one in `original`.
pub spec fn is_replay(pages: [Page], original: [Page], first_page: Int, changes: [Change]) -> Bool {
  pages.size == original.size and every i in 0..pages.size {
    pages[i].size == original[i].size and every at in 0..pages[i].size {
      pages[i][at] == (last_write(changes, first_page + i, at) else original[i][at])
    }
  }
}

// Replays `changes` over `pages`, which are numbered from `first_page`. Changes to other pages are
// passed over.
pub fn apply(edit pages: [Page], first_page: Size, changes: [Change]) {
  claim is_replay(pages, old pages, first_page, changes)

  for change in changes {
    if first_page <= change.page < first_page + pages.size {
      pages[change.page - first_page][change.offset..change.end()].copy_from(change.bytes)
    }
  }
}

// In order of page and offset, with no byte written twice.
pub spec fn is_condensed(changes: [Change]) -> Bool {
  every i in 1..changes.size {
    earlier = changes[i - 1]
    earlier.page < changes[i].page
      or (earlier.page == changes[i].page
        and earlier.offset + earlier.bytes.size <= changes[i].offset)
  }
}

// Sorts changes that are in time order by page, and drops each byte that a later change covers.
pub fn condense(changes: [Change]) -> List<Change> {
  claim every page: Size, at: Int {
    last_write(result, page, at) == last_write(changes, page, at)
  }

  claim is_condensed(result)

  by_page = group_by_page(changes)
  pages = by_page.keys().sorted()
  var condensed = List<Change>()
  for done, page in pages {
    invariant is_condensed(condensed)
    invariant every change in condensed { done > 0 and change.page <= pages[done - 1] }
    invariant every other: Size, at: Int {
      last_write(condensed, other, at)
        == if done > 0 and other <= pages[done - 1] { last_write(changes, other, at) } else { none }
    }

    own = by_page.get(page) else panic("the pages are the map's keys")
    kept = condense_page(page, own)
    proof replay_in_parts(condensed, kept)
    condensed.append(kept)
  }

  condensed
}

fn group_by_page(changes: [Change]) -> Map<Size, List<Change>> {
  claim every page, own in result {
    every change in own { change.page == page }
  }

  claim every page, own in result {
    every at: Int { last_write(own, page, at) == last_write(changes, page, at) }
  }

  claim every page: Size, at: Int { last_write(changes, page, at) is none or result.has(page) }

  var by_page = Map<Size, List<Change>>()
  for change in changes { by_page.get_or_insert(change.page, []).push(change) }
  by_page
}

// Paints one page's changes on a blank canvas, and reads back the stretches that have paint.
fn condense_page(page: Size, changes: [Change]) -> List<Change> {
  proved require every change in changes { change.page == page }
  claim every other: Size, at: Int {
    last_write(result, other, at)
      == if other == page { last_write(changes, page, at) } else { none }
  }

  claim every change in result { change.page == page }
  claim is_condensed(result)

  first = changes.first() else return []
  var start = first.offset, end = first.end()
  for change in changes {
    (start, end) = (min(start, change.offset), max(end, change.end()))
  }

  var canvas = List<u8?>.filled(end - start, none)
  for done, change in changes {
    invariant every at: Int {
      last_write(changes[..done], page, at)
        == if start <= at < end { canvas[at - start] } else { none }
    }

    paint(edit canvas, change.offset - start, change.bytes)
  }

  painted_stretches(canvas, page, start)
}

fn paint(edit canvas: [u8?], from: Int, bytes: [u8]) {
  require 0 <= from <= canvas.size - bytes.size
  claim every at in 0..canvas.size {
    canvas[at]
      == if from <= at < from + bytes.size { some(bytes[at - from]) } else { (old canvas)[at] }
  }

  for i, byte in bytes { canvas[from + i] = byte }
}

// The canvas begins at offset `start` of the page.
fn painted_stretches(canvas: [u8?], page: Size, start: Size) -> List<Change> {
  claim every other: Size, at: Int {
    last_write(result, other, at)
      == if other == page and start <= at < start + canvas.size { canvas[at - start] } else { none }
  }

  claim every change in result { change.page == page }
  claim is_condensed(result)

  var stretches = List<Change>(), done = 0
  while done < canvas.size {
    // The stretches so far write exactly the paint that has been passed.
    invariant every other: Size, at: Int {
      last_write(stretches, other, at)
        == if other == page and start <= at < start + done { canvas[at - start] } else { none }
    }

    if canvas[done] is none {
      done += 1
    } else {
      stretch = Change { page, offset: start + done, bytes: leading_paint(canvas[done..]) }
      done += stretch.bytes.size
      stretches.push(stretch)
    }
  }

  stretches
}

fn leading_paint(canvas: [u8?]) -> List<u8> {
  claim result.size <= canvas.size and every i, byte in result { canvas[i] == byte }
  claim result.size == canvas.size or canvas[result.size] is none

  var stretch = List<u8>()
  for cell in canvas { stretch.push(cell else break) }
  stretch
}

// A log can be cut anywhere, and each part replaced by a run that has the same effect.
pub proof fn replay_in_parts(earlier: [Change], later: [Change]) {
  claim every page: Size, at: Int {
    last_write(earlier + later, page, at)
      == (last_write(later, page, at) else last_write(earlier, page, at))
  }

  if later.size > 0 { replay_in_parts(earlier, later[..later.size - 1]) }
}
