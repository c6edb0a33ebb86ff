// Changes to the bytes of pages, and the two things that are done with a list of them: applying it
// in order, and condensing it into a shorter list, sorted by page, that has the same effect.

pub type Page = List<u8>

// Overwrites part of one page.
pub data Change { page: Size, offset: Size, bytes: List<u8> }

pub fn Change.end(self) -> Int { @offset + @bytes.size }

// What replaying `changes` in order leaves at one place, or none if they never write there.
pub spec fn last_write(changes: [Change], page: Int, offset: Int) -> u8? {
  change = changes.last() else return none
  if change.page == page and change.offset <= offset < change.offset + change.bytes.size {
    change.bytes[offset - change.offset]
  } else {
    last_write(changes[..changes.size - 1], page, offset)
  }
}

// Replays `changes` over `pages`, which are numbered from `first_page`. Changes to other pages are
// passed over.
pub fn apply(edit pages: [Page], first_page: Size, changes: [Change]) {
  claim every i in 0..pages.size { pages[i].size == (old pages)[i].size }
  claim every i in 0..pages.size {
    every at in 0..pages[i].size {
      pages[i][at] == (last_write(changes, first_page + i, at) else (old pages)[i][at])
    }
  }

  for done, change in changes {
    invariant every i in 0..pages.size { pages[i].size == (old pages)[i].size }
    invariant every i in 0..pages.size {
      every at in 0..pages[i].size {
        pages[i][at] == (last_write(changes[..done], first_page + i, at) else (old pages)[i][at])
      }
    }

    if first_page <= change.page < first_page + pages.size {
      pages[change.page - first_page][change.offset..change.end()].copy_from(change.bytes)
    }
  }
}
