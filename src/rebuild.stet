// Works out chosen pages in memory, from the files that a restore would use. It saves no run, so
// log that no run holds is replayed as it is, once for all of the pages.
import ./archive
import ./backups { Backup }
import ./chains { Chain }
import ./changes { Change, Page, last_write }
import ./database { Database }
import ./effort { Effort }
import ./history { is_page_at }
import ./layout { Layout }
import ./log
import ./losses
import ./timeline { Lsn }

// Pages by their numbers, and the work that has gone into them.
pub type Draft {
  pub readonly pages: Map<Size, Page> = Map(),
  pub readonly effort: Effort = Effort {},
  layout: Layout,
  ranges: Set<Size> = Set(),  // those that the pages are in
}
  claim every page, _ in @pages { @ranges.has(page / @layout.range_pages) }

spec fn Draft.is_at(self, all: [Change], moment: Int) -> Bool {
  every page, contents in @pages { is_page_at(contents, all, moment, page) }
}

// All that has been read from a backup, a run or the log agrees with this history.
pub spec fn reads_are_true_to(all: [Change], layout: Layout) -> Bool {
  backup_is_true_to(all, layout)
    and scans_are_true_to(all)
    and every chains.open returned chain { chain.is_true_to(all) }
}

spec fn backup_is_true_to(all: [Change], layout: Layout) -> Bool {
  every Backup.read_range(backup, range) returned backed_up {
    every i, contents in backed_up {
      is_page_at(contents, all, backup.moment, range * layout.range_pages + i)
    }
  }
}

// This is about the parts that were scanned, since the rest of a block may have been given up.
spec fn scans_are_true_to(all: [Change]) -> Bool {
  every log.Scan.next(advanced) returned found {
    if found is some(part) { history.follow(part, all, advanced.reached - part.size) }
  }
}

// The wanted pages as they were at `moment`. List them in order, so that no range is read twice.
pub fn pages(db: Database, moment: Lsn, wanted: [Size]) -> Draft {
  claim if succeeds {
    every page: Size { result.pages.has(page) == wanted.has(page) }
  }

  claim every all: List<Change> {
    if succeeds and reads_are_true_to(all, db.layout()) { result.is_at(all, moment) }
  }

  // It replays no change that was given up on the way to its moment, from the log or from a run.
  claim before log.scan(_, after, through) {
    every change in after + 1..=through { losses.has_change(db.control.losses, moment, change) }
  }

  claim before chains.open(_, chosen, _, _) {
    every link in chosen {
      db.losses_to(moment).has(link) or every change in link.first..=link.last {
        losses.has_change(db.control.losses, moment, change)
      }
    }
  }

  held = archive.holdings_for(db, moment)
  route = held.route_to(moment)
  if route.gap is some(missing) { fail log.Gap { missing } }

  // Each stretch of unsorted log is one link, however long it is.
  unsorted = timeline.unsorted(held.log, held.runs, route.backup, moment, max(moment, 1))
  links =
    timeline.chain(held.runs + unsorted, route.backup, moment) else panic("every route has a chain")

  var draft = from_backup(backups.open(db, route.backup), db.layout(), wanted)
  var reached = route.backup
  for done, link in links {
    invariant reached == timeline.end_of(links, done, route.backup) and draft.layout == db.layout()
    invariant every all: List<Change> {
      if reads_are_true_to(all, db.layout()) { draft.is_at(all, reached) }
    }

    if unsorted.has(link) {
      draft.replay_log(db, reached, link.last)
    } else {
      draft.join(chains.open(db, [link], reached, link.last))
    }

    reached = link.last
  }

  draft
}

fn from_backup(backup: Backup, layout: Layout, wanted: [Size]) -> Draft {
  claim if succeeds {
    result.layout == layout and every page: Size { result.pages.has(page) == wanted.has(page) }
  }

  claim every all: List<Change> {
    if succeeds and backup_is_true_to(all, layout) { result.is_at(all, backup.moment) }
  }

  var draft = Draft { layout }
  var range_at_hand: Size? = none, backed_up = List<Page>()
  for page in wanted {
    invariant draft.layout == layout
    invariant if range_at_hand is some(range) {
      draft.ranges.has(range) and every all: List<Change> {
        if backup_is_true_to(all, layout) {
          every i, contents in backed_up {
            is_page_at(contents, all, backup.moment, range * layout.range_pages + i)
          }
        }
      }
    }

    range = layout.range_of(page)
    if range_at_hand != range {
      (range_at_hand, backed_up) = (range, backup.read_range(range))
      draft.ranges.add(range)
      draft.spend(backup.effort_to_read(range))
    }

    draft.pages[page] = backed_up[page - layout.first_page(range)]
  }

  draft
}

fn Draft.join(edit self, chain: Chain) {
  proved require chain.layout == @layout
  claim @is_like(old self)
  claim every all: List<Change> {
    if succeeds and chain.is_true_to(all) and (old self).is_at(all, chain.after) {
      @is_at(all, chain.through)
    }
  }

  ranges = @ranges.keys()
  for done, range in ranges {
    invariant every all: List<Change> {
      if chain.is_true_to(all) and (old self).is_at(all, chain.after) {
        every page, contents in @pages {
          is_done = ranges[..done].has(page / @layout.range_pages)
          is_page_at(contents, all, if is_done { chain.through } else { chain.after }, page)
        }
      }
    }

    block = chain.changes_in(range)
    spec earlier = @pages
    @apply(block, only_range: range)
    prove every all: List<Change> {
      if chain.is_true_to(all) {
        every page, contents in @pages {
          if page / @layout.range_pages == range
              and is_page_at(earlier[page], all, chain.after, page) {
            is_page_at(contents, all, chain.through, page)
          }
        }
      }
    } by {
      history.cut_at(all, 0, chain.after, chain.through)
    }

    @spend(chain.effort_to_read(range))
  }
}

fn Draft.replay_log(edit self, db: Database, after: Lsn, through: Lsn) {
  claim @is_like(old self)
  claim every all: List<Change> {
    if succeeds and scans_are_true_to(all) and (old self).is_at(all, after) { @is_at(all, through) }
  }

  var scan = log.scan(db, after, through)
  while scan.next() is some(block) {
    @apply(block, only_range: none)
    prove every all: List<Change> {
      if scans_are_true_to(all) and (old self).is_at(all, after) { @is_at(all, scan.reached) }
    } by {
      history.cut_at(all, 0, scan.reached - block.size, scan.reached)
    }
  }

  // As in a sort, the stretch is read straight through.
  @spend(Effort { seeks: 1, bytes_read: scan.bytes_read })
}

// Changes to pages that aren't in the draft are passed over. So are those outside `only_range`,
// which is for a run's block: that's only known to be right about its own range
// (`history.stand_for`), so it mustn't touch the draft's other pages. A block of the log is right
// about every page.
fn Draft.apply(edit self, block: [Change], only_range: Size?) {
  claim @is_like(old self) and @is_replay(old self, block, only_range)

  for done, change in block {
    invariant @is_like(old self) and @is_replay(old self, block[..done], only_range)

    if only_range is some(range) and @layout.range_of(change.page) != range { continue }
    if edit @pages.get(change.page) is some(contents) {
      contents[change.offset..change.end()].copy_from(change.bytes)
    }
  }
}

// The two have the same pages, whatever is in them.
spec fn Draft.is_like(self, other: Draft) -> Bool {
  @layout == other.layout and every page: Size { @pages.has(page) == other.pages.has(page) }
}

spec fn Draft.is_replay(self, original: Draft, block: [Change], only_range: Size?) -> Bool {
  every page, contents in @pages {
    original.pages.get(page) is some(before)
      and if only_range is some(range) and page / @layout.range_pages != range {
        contents == before
      } else {
        contents.size == before.size
          and every at, byte in contents { byte == (last_write(block, page, at) else before[at]) }
      }
  }
}

fn Draft.spend(edit self, more: Effort) { @effort = effort.total([@effort, more]) }
