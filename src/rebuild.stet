// Works out chosen pages in memory, from the files that a restore would use. It saves no run, so
// log that no run holds is replayed as it is, once for all of the pages.
import ./backups { Backup }
import ./chains { Chain }
import ./changes { Change, Page }
import ./database { Database }
import ./effort { Effort }
import ./layout { Layout }
import ./log
import ./restore
import ./timeline { Lsn }

// Pages by their numbers, and the work that has gone into them.
pub type Draft {
  pub readonly pages: Map<Size, Page> = Map(),
  pub readonly effort: Effort = Effort {},
  layout: Layout,
  ranges: Set<Size> = Set(),  // those that the pages are in
}

// The wanted pages as they were at `moment`. List them in order, so that no range is read twice.
pub fn pages(db: Database, moment: Lsn, wanted: [Size]) -> Draft {
  held = restore.holdings_for(db, moment)
  route = held.route_to(moment)
  if route.gap is some(missing) { fail log.Gap { missing } }

  // Each stretch of unsorted log is one link, however long it is.
  unsorted = timeline.unsorted(held.log, held.runs, route.backup, moment, max(moment, 1))
  links =
    timeline.chain(held.runs + unsorted, route.backup, moment) else panic("every route has a chain")

  var draft = from_backup(backups.open(db, route.backup), db.layout(), wanted)
  for link in links {
    if unsorted.has(link) {
      draft.replay_log(db, link.first - 1, link.last)
    } else {
      draft.join(chains.open(db, [link], link.first - 1, link.last))
    }
  }

  draft
}

fn from_backup(backup: Backup, layout: Layout, wanted: [Size]) -> Draft {
  var draft = Draft { layout }
  var range_at_hand: Size? = none, backed_up = List<Page>()
  for page in wanted {
    range = layout.range_of(page)
    if range_at_hand != range {
      (range_at_hand, backed_up) = (range, backup.read_range(range))
      draft.ranges.add(range)
      draft.spend(backup.effort_to_read(range))
    }

    draft.pages[page] = backed_up[page - layout.first_page(range)]
  }

  draft
}

fn Draft.join(edit self, chain: Chain) {
  for range in @ranges.keys() {
    @apply(chain.changes_in(range), only_range: range)
    @spend(chain.effort_to_read(range))
  }
}

fn Draft.replay_log(edit self, db: Database, after: Lsn, through: Lsn) {
  var scan = log.scan(db, after, through)
  while scan.next() is some(block) { @apply(block, only_range: none) }

  // As in a sort, the stretch is read straight through.
  @spend(Effort { seeks: 1, bytes_read: scan.bytes_read })
}

// Changes to other pages are passed over.
fn Draft.apply(edit self, block: [Change], only_range: Size?) {
  for change in block {
    if only_range is some(range) and @layout.range_of(change.page) != range { continue }
    if edit @pages.get(change.page) is some(contents) {
      contents[change.offset..change.end()].copy_from(change.bytes)
    }
  }
}

fn Draft.spend(edit self, more: Effort) { @effort = effort.total([@effort, more]) }
