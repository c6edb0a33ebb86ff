// Opening a database, and its everyday work while the data file is there.
import io
import ./aside
import ./backups
import ./changes { Change }
import ./data_file
import ./database { Control, Database }
import ./expected { Expected }
import ./home { Home }
import ./layout { Layout }
import ./log
import ./timeline { Lsn, Span }

pub type Refusal =
  | lost
  | behind(Lsn)
  | no_such_page(Size)
  | past_end_of_page(Size)
  | old_control(latest: Lsn, found: Lsn)

pub Refusal is Shown {
  fn text(self) -> LogLine {
    match self {
      :lost => "the data file is lost; restore it first"
      :behind(moment) =>
        "the data file was restored only to moment {moment}; restore it anew, or accept-loss"
      :no_such_page(page) => "there's no page {page}"
      :past_end_of_page(page) => "a change runs past the end of page {page}"
      :old_control(latest, found) => "the control file ends at moment {latest}, but there's a log file or a backup of moment {found}; put the latest control file back, or move the later files away"
    }
  }
}

pub table Standing | verb: LogLine | caveat: LogLine {
  committed        | "counts"      | "in spite of a later failure"
  unsynced         | "counts"      | "but a power cut before the next read or write could undo it"
  unknown          | "may count"   | "and status will tell"
}

// A failure that didn't stop the command's work from counting, or may not have.
pub data LateFailure { what: LogLine, moment: Lsn, standing: Standing, cause: LogLine }

pub LateFailure is Shown {
  fn text(self) -> LogLine {
    "{@what} {@standing.verb}, up to moment {@moment}, {@standing.caveat}: {@cause}"
  }
}

pub fn create(home: Home, layout: Layout) {
  _lock = home.lock()
  var db = database.create(home, layout)
  catch_up(edit db)
}

// A database that no other command can change until this is dropped.
pub type Session { lock: io.Lock, pub db: Database }

// Waits for its turn, and then finishes whatever a killed command had committed to.
pub fn open(home: Home) -> Session {
  _ = database.load(home)  // There's no turn to wait for if there's no database.
  recover(home, home.lock())
}

// Like `open`, but it's none if another command has the lock.
pub fn try_open(home: Home) -> Session? {
  lock = home.lock(0s) catch io.Error { reason: :busy, .. } { return none }
  recover(home, lock)
}

// What has been committed so far, for a command that takes no turn and needs no data file.
pub fn snapshot(home: Home) -> Database {
  // The files are listed first, or writes in between would make the control file look old.
  found = last_start(database.load(home))
  db = database.load(home)
  check_control(db, found)

  // The newest moments' commit may not be durable yet, and a power cut mustn't undo what was seen.
  if db.control.state is :writing(_) | :renumbering { home.sync("") }
  db
}

fn recover(home: Home, take lock: io.Lock) -> Session {
  var db = database.load(home)
  check_control(db, last_start(db))
  aside.sync(db)
  db.tidy()
  catch_up(edit db)
  Session { lock, db }
}

// A killed command only leaves a file that begins at the next moment. A later one shows that the
// control file is an old copy.
fn check_control(db: Database, start: Lsn?) {
  if start is some(found) and found > db.control.latest + 1 {
    fail Refusal.old_control(db.control.latest, found)
  }
}

// The last moment at which a log file or a backup begins, whether or not it's committed.
fn last_start(db: Database) -> Lsn? {
  starts = db.spans_on(:log).map(span => span.first) + backups.on_disk(db)
  starts.max()
}

// Brings the data file up to the control file.
fn catch_up(edit db: Database) {
  match expected.of(db).due {
    :nothing => return
    :create => data_file.create_blank(db)
    :redo(move) => if not data_file.is_lost(db) { data_file.redo(db, move) }
    :renumber(move) => if not data_file.is_lost(db) { data_file.renumber(db, move) }

    // The file is there if the restore was killed at its last step, or if the lost one turned up.
    :take_back | :restore => if not data_file.holds(db, db.control.latest) { return }
  }

  db.commit(Control { ..db.control, state: :holding(db.control.latest), new_checksums: [] })
}

// Whether a read would refuse the data file for its size or its stamp, even after `catch_up`.
// It fails if the file should be there and is missing.
pub fn has_wrong_file(db: Database) -> Bool {
  Expected { moment, due } = expected.of(db)
  match due {
    :create | :restore => false
    :redo(move) | :renumber(move) => not data_file.is_within(db, move)
    :nothing | :take_back =>
      not (data_file.is_at(db, moment) or data_file.is_at(db, db.control.latest))
  }
}

// The moment that the data file holds. It fails if there's no such file to use.
pub fn data_moment(db: Database) -> Lsn {
  :holding(moment) = db.control.state else fail Refusal.lost
  if data_file.is_lost(db) { fail Refusal.lost }
  data_file.check(db, moment)
  moment
}

// Makes all of the changes or none, and returns the moment after them.
pub fn write(edit db: Database, changes: [Change]) -> Lsn {
  // It only counts once it's in the log, and it only reaches the data file once it counts.
  claim before Database.commit(_, _) { log.append(_, changes) returned _ }
  claim before data_file.redo(_, _) { Database.commit returned _ }

  // The moment that's acknowledged has been committed.
  claim if succeeds and not changes.is_empty() {
    any Database.commit(_, control) returned _ { control.latest == result }
  }

  // If it fails once it has committed, it says that it counts, and up to which moment.
  claim if fails and Database.commit returned _ {
    fails LateFailure { standing: :committed, moment: named, .. }
      and named == (old db).control.latest + changes.size
  }

  moment = data_moment(db)
  if moment < db.control.latest { fail Refusal.behind(moment) }
  for change in changes {
    check_page(db.layout(), change.page)
    if change.end() > db.layout().page_size { fail Refusal.past_end_of_page(change.page) }
  }

  if changes.is_empty() { return moment }
  new_checksums = data_file.checksums_after(db, changes)
  aside.move_leftovers(db)
  db.begin_batch()
  span = log.append(db, changes)
  advance(edit db, "the write", Control {
    ..db.control,
    latest: span.last,
    state: :writing(span),
    new_checksums,
  })

  span.last
}

// Gives up the changes that a restore stopped short of, and returns them. The restored pages are
// backed up as a new moment, so no moment ever has two meanings. The loss is recorded too, so that
// an older backup leads to that moment, and not to what was given up.
pub fn accept_loss(edit db: Database) -> Span? {
  // The loss is recorded by the very commit that gives out its moment.
  claim if succeeds and result is some(lost) {
    every Database.commit(_, control) returned _ {
      control.latest == lost.last + 1
        and control.losses
          == (old db).control.losses + [Span { first: lost.first, last: lost.last + 1 }]
    }
  }

  (moment, latest) = (data_moment(db), db.control.latest)
  if moment == latest {
    data_file.check_pages(db, moment)  // It mustn't say that nothing was lost if a page was.
    return none
  }

  aside.move_leftovers(db)
  db.begin_batch()
  backups.save(db, latest + 1)
  losses = db.control.losses + [Span { first: moment + 1, last: latest + 1 }]
  advance(edit db, "the accepted loss", Control {
    ..db.control,
    latest: latest + 1,
    state: :renumbering,
    losses,
  })

  Span { first: moment + 1, last: latest }
}

// Commits new moments, and brings the data file up to them.
fn advance(edit db: Database, what: LogLine, take control: Control) {
  moment = control.latest
  db.commit(control) catch e {
    // A save can fail after the new file has taken its name, and then every later command sees it.
    on_disk = database.load(db.home) catch _ {
      fail LateFailure { what, moment, standing: :unknown, cause: "{e}" }
    }

    if on_disk.control.latest != moment { fail e }
    fail LateFailure { what, moment, standing: :unsynced, cause: "{e}" }
  }

  catch_up(edit db) catch e {
    fail LateFailure { what, moment, standing: :committed, cause: "{e}" }
  }
}

pub fn check_page(layout: Layout, page: Size) {
  if page >= layout.page_count { fail Refusal.no_such_page(page) }
}
