// Reads a page, whether or not the data file is there.
import big
import io
import tasks
import ./changes { Change, Page }
import ./data_file
import ./database { Database }
import ./engine
import ./history
import ./home { Home }
import ./rebuild
import ./repair
import ./requests
import ./restore
import ./restored
import ./runs
import ./timeline { Lsn }

// A waiting read looks again soon at first, and then less often.
const shortest_wait = 1ms
const longest_wait = 50ms

pub table Source | description: Str {
  data_file      | "from the data file"
  sealed_range   | "from a sealed range"
  on_demand      | "restored on demand"
  repaired       | "repaired on demand"
  history        | "from the history"
}

pub data BeyondRepair { page: Size, cause: LogLine }

pub BeyondRepair is Shown {
  fn text(self) -> LogLine { "page {@page} is damaged, and can't be repaired: {@cause}" }
}

// A page as it was at `moment`, which is before `latest` if a restore ended early, or if an
// earlier moment was asked for.
pub data Reading { contents: Page, moment: Lsn, latest: Lsn, source: Source }

// A running restore holds the lock throughout. So this asks it for the range, and then waits for
// either the sealed file, which needs no lock, or the lock, to do the work itself.
pub fn read(home: Home, page: Size) -> Reading {
  // It only serves a sealed range once the control file has been checked against the log.
  claim before restored.pages(_, _, _) {
    engine.snapshot returned _ or engine.try_open returned some(_)
  }

  var has_asked = false, wait = shortest_wait
  loop {
    var db = database.load(home), found: Reading? = none
    engine.check_page(db.layout(), page)
    range = db.layout().range_of(page)
    if db.control.state is :restoring or data_file.is_lost(db) {
      db = engine.snapshot(home)
      found = read_sealed(db, page, if has_asked { :on_demand } else { :sealed_range })
      if found is none {
        requests.add(db, range)
        has_asked = true
      }
    }

    if found is none { found = read_if_free(home, page) }
    if found is some(reading) {
      if has_asked { requests.remove(db, range) }
      return reading
    }

    if tasks.sleep(wait) is not :woke { fail NoAnswer {} }
    wait = min(wait * 2, longest_wait)
  }
}

// None unless a restore is in progress, and has sealed the page's range.
fn read_sealed(db: Database, page: Size, source: Source) -> Reading? {
  moment = (try db.restore_in_progress()).target
  range = db.layout().range_of(page)
  pages = restored.pages(db, moment, range) catch io.Error { reason: :missing, .. } { return none }
  Reading {
    contents: pages[page - db.layout().first_page(range)],
    moment,
    latest: db.control.latest,
    source,
  }
}

// None if another command has the lock.
fn read_if_free(home: Home, page: Size) -> Reading? {
  // A read never gives up the ranges that a restore has sealed.
  claim before restore.prepare(_, _, starts_over) { not starts_over }

  var session = try engine.try_open(home)
  edit db = session.db
  if restore.prepare(edit db, none, starts_over: false) is some(route) {
    restore.restore_one(db, route, db.layout().range_of(page))
    return read_sealed(db, page, :on_demand)
  }

  read_live(db, page)
}

// Reads the page from the data file, once it has been repaired if it's damaged.
fn read_live(db: Database, page: Size) -> Reading {
  moment = engine.data_moment(db)
  var source = Source.data_file
  pages = data_file.read_pages(db, moment, page, 1) catch data_file.DamagedPage(_) {
    _ = repair.pages(db, moment, [page]) catch e { fail BeyondRepair { page, cause: "{e}" } }
    source = :repaired
    data_file.read_pages(db, moment, page, 1)
  }

  Reading { contents: pages[0], moment, latest: db.control.latest, source }
}

// Rebuilds the page as it was at the wanted moment, in memory. The number may be of any size, since
// one that's too large for an Lsn is just another that's beyond the latest.
pub fn look(home: Home, page: Size, wanted: big.Nat) -> Reading {
  claim if succeeds { wanted.to_u64() is some(number) and result.moment == number }

  // The page is as the changes up to that moment left it, and that moment has been committed.
  claim if succeeds {
    last engine.snapshot(_) returned seen
      and result.moment <= seen.control.latest
      and every all: List<Change> {
        if rebuild.reads_are_true_to(all, seen.layout()) {
          history.is_page_at(result.contents, all, result.moment, page)
        }
      }
  }

  // So it can't use up a moment, begin a restore or stand in the way of a write.
  claim never uses files except [files.read, io.Folder.sync]

  db = engine.snapshot(home)
  engine.check_page(db.layout(), page)
  latest = db.control.latest
  moment = moment_up_to(latest, wanted) else fail restore.Refusal.in_future(latest)

  // A look takes no turn, since a restore may have it. So a merge can remove runs from under it.
  loop {
    listed = runs.spans(db)
    draft = rebuild.pages(db, moment, [page]) catch e {
      if runs.spans(db) == listed { fail e }
      continue
    }

    return Reading { contents: draft.pages[page], moment, latest, source: :history }
  }
}

fn moment_up_to(latest: Lsn, wanted: big.Nat) -> Lsn? {
  moment = try Lsn.of(try wanted.to_u64())
  if moment <= latest { moment } else { none }
}
