// Finds the data file's damaged pages, and rebuilds them where they lie.
import ./changes { Change }
import ./data_file
import ./database { Database }
import ./effort { Effort }
import ./engine
import ./history
import ./log
import ./rebuild
import ./timeline { Lsn, Span }

// More damage than this is repaired in batches, with one pass of the unsorted log for each.
const usual_batch_bytes = 64 << 20

// Roughly the memory that a page in a batch takes beyond its own bytes.
const page_overhead = 128

pub data BeingRestored {}

pub BeingRestored is Shown {
  fn text(self) -> LogLine { "the data file is being restored; finish the restore first" }
}

pub type Finding = damaged(page: Size) | repaired(page: Size, moment: Lsn)

pub Finding is Shown {
  fn text(self) -> LogLine {
    match self {
      :damaged(page) => "page {page} is damaged"
      :repaired(page, moment) => "repaired page {page} at moment {moment}"
    }
  }
}

pub data Outcome {
  checked: Size,
  damaged: Size = 0,
  repaired: Size = 0,
  effort: Effort = Effort {},  // of the rebuilding, and not of the checking
  gap: Span? = none,           // what kept damaged pages from being repaired
}

// Goes through every page, or just one, and announces each damaged one in order.
pub fn sweep(
  db: Database,
  only_page: Size?,
  only_checks: Bool,
  announce: fn(Finding),
  batch_bytes: Size = usual_batch_bytes,
) -> Outcome {
  claim never uses files except [files.read, data_file.mend, announce]
  claim before data_file.mend(_, moment, _) {
    not only_checks and db.control.state == :holding(moment)
  } except [announce]

  layout = db.layout()
  if only_page is some(page) { engine.check_page(layout, page) }
  if db.control.state is :restoring { fail BeingRestored {} }
  moment = engine.data_moment(db)

  batch_pages = batch_bytes.ceil_div(layout.page_size + page_overhead)
  end: Size = if only_page is some(page) { page + 1 } else { layout.page_count }
  var next: Size = only_page else 0
  var outcome = Outcome { checked: end - next }
  while next < end {
    batch = data_file.find_damaged(db, moment, edit next, end, batch_pages)
    outcome.damaged += batch.size
    is_repaired = not only_checks and outcome.try_to_repair(db, moment, batch)
    for page in batch {
      announce(if is_repaired { :repaired(page, moment) } else { :damaged(page) })
    }
  }

  outcome
}

fn Outcome.try_to_repair(edit self, db: Database, moment: Lsn, batch: [Size]) -> Bool {
  if batch.is_empty() or @gap is not none { return false }
  spent = pages(db, moment, batch) catch log.Gap(gap) {
    @gap = gap.missing
    return false
  }

  @repaired += batch.size
  @effort = effort.total([@effort, spent])
  true
}

// Repairs these pages, which are listed in order, in the data file of `moment`.
pub fn pages(db: Database, moment: Lsn, damaged: [Size]) -> Effort {
  // It hands over just these pages, each as the changes up to exactly that moment left it.
  claim before data_file.mend(_, stamped, rebuilt) {
    stamped == moment and every page: Size { rebuilt.has(page) == damaged.has(page) }
  }

  claim before data_file.mend(_, _, rebuilt) {
    every all: List<Change> {
      if rebuild.reads_are_true_to(all, db.layout()) {
        every page, contents in rebuilt { history.is_page_at(contents, all, moment, page) }
      }
    }
  }

  claim never uses files except [files.read, data_file.mend]

  draft = rebuild.pages(db, moment, damaged)
  data_file.mend(db, moment, draft.pages)

  // A page that follows the one before it is written with no seek.
  seeks = damaged.count(page => page == 0 or not draft.pages.has(page - 1))
  writing = Effort { seeks, bytes_written: damaged.size * db.layout().page_size }
  effort.total([draft.effort, writing])
}
