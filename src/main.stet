// The command that drives the engine.
import big
import cli
import io
import random
import tasks
import ./aside
import ./backups
import ./data_file
import ./database
import ./engine
import ./home { Home }
import ./layout { Layout, PageCount, PageSize, RangePages }
import ./log
import ./notation
import ./reads
import ./repair
import ./replay
import ./report
import ./requests
import ./restore
import ./restored
import ./runs
import ./schedule { Turn }
import ./status
import ./timeline { Lsn }
import ./workload

// The exit code of a restore or a repair that a gap in the log kept from its moment.
const stopped_at_gap: u8 = 3

// Keeps pages in the folder DB, and restores them from a backup and a log that's sorted by page.
type Command =
  | init(db: cli.File, Init)  // make a database of blank pages
  | write(db: cli.File)  // make the changes on standard input: PAGE OFFSET TEXT
  | read(db: cli.File, page: Size, Read)  // show a page
  | work(db: cli.File, Work)  // make up days of changes
  | backup(db: cli.File)  // copy the whole data file
  | sort(db: cli.File, Sort)  // sort the log since the last backup into runs
  | merge(db: cli.File)  // merge those runs into one
  | restore(db: cli.File, Restore)  // rebuild a lost data file, or go on doing so
  | repair(db: cli.File, Repair)  // rebuild the data file's damaged pages where they lie
  | verify(db: cli.File)  // check each page against an ordinary replay
  | accept_loss(db: cli.File)  // go on from a restore that ended early
  | report(db: cli.File, Report)  // compare the last restore's work with an ordinary replay's
  | status(db: cli.File)  // say what the database has on disk

data Init {
  pages: PageCount = 4096,       // how many pages there are
  page_size: PageSize = 4096,    // the bytes in a page
  range_pages: RangePages = 64,  // the pages in a range, which is restored in one piece
}

data Read {
  raw: Bool,     // print just the page's bytes
  at: big.Nat?,  // show the page as it was at this moment, from the history
}

data Work {
  days: Size = 7,          // each day is one write, and one log file
  changes: Size = 30_000,  // how many to make each day
  seed: Int = 1,           // the same seed makes the same changes
}

data Sort {
  run_size: runs.RunSize = runs.usual_run_size,  // the most changes to put in one run
}

type Positive = Int where it >= 1

data Restore {
  to: Lsn?,              // the moment to restore, if not the latest that can be reached
  ranges: Positive?,     // stop after this many ranges
  pause: Duration = 0s,  // wait this long after each range, so that there's time to watch
  start_over: Bool,      // give up a restore that has begun, and choose the moment again
}

data Repair {
  page: Size?,  // check and repair only this page
  check: Bool,  // list the damaged pages, and repair nothing
}

data Report {
  cache: replay.CachePages = 256,  // how many pages the ordinary replay keeps in memory
}

Command is cli.Cli
Init is cli.Cli
Read is cli.Cli { at as "--at MOMENT" }
Work is cli.Cli
Sort is cli.Cli
Restore is cli.Cli { to as "--to MOMENT" }
Repair is cli.Cli
Report is cli.Cli

// No command has a way around the functions whose claims say what's sealed, saved and removed.
claim never uses restored.seal except [restore.restore_range]
claim never uses restore.restore_range except [restore.restore_pending, restore.restore_one]
claim never uses database.Database.remove_many except [restore.retire_ranges]
claim never uses restore.retire_ranges except [restore.prepare]
claim never uses restore.prepare except [run_restore, reads.read_if_free]

claim never uses database.Database.save except [
  log.append,
  backups.save,
  runs.sort_span,
  runs.merge_chain,
  restored.seal,
]

claim never uses database.Database.remove except [runs.merge]

claim never uses Home.remove except [
  database.Database.remove_many,
  database.Database.remove,
  Home.remove_unfinished,
  requests.remove,
]

claim never uses data_file.mend except [repair.pages]

// Only `verify` gets to see a page whose checksum is wrong.
claim never uses data_file.inspect except [data_file.read_pages, replay.verify]

pub fn main() -> u8 {
  command = cli.read<Command>("pagewise") catch e { return cli.report(e) }
  run(command) catch e { io.report(1, "pagewise: {e}") }
}

fn run(command: Command) -> u8 {
  match command {
    :init(db, options) => init(home.create(db.path()), options)
    :write(db) => write(home.open(db.path()))
    :read(db, page, options) => read(home.open(db.path()), page, options)
    :work(db, options) => work(home.open(db.path()), options)
    :backup(db) => back_up(home.open(db.path()))
    :sort(db, options) => sort(home.open(db.path()), options)
    :merge(db) => merge(home.open(db.path()))
    :restore(db, options) => return run_restore(home.open(db.path()), options)
    :repair(db, options) => return run_repair(home.open(db.path()), options)
    :verify(db) => return verify(home.open(db.path()))
    :accept_loss(db) => accept_loss(home.open(db.path()))
    :report(db, options) => print_report(home.open(db.path()), options)
    :status(db) => print_status(home.open(db.path()))
  }

  0
}

fn init(folder: Home, options: Init) {
  Init { pages, page_size, range_pages } = options
  engine.create(folder, Layout { page_size, page_count: pages, range_pages })
  print_status(folder)
}

fn write(folder: Home) {
  changes = notation.parse_changes(io.read_stdin())
  var session = engine.open(folder)
  moment = engine.write(edit session.db, changes)
  acknowledge("", changes.size, moment)
}

fn read(folder: Home, page: Size, options: Read) {
  // With `--at`, it only looks, and does so at the page and the moment that were asked for.
  claim never uses files except [reads.look, reads.read]
  claim if options.at is not none { reads.read never called }
  claim before reads.look(_, wanted_page, moment) { wanted_page == page and options.at == moment }

  reading = match options.at {
    some(moment) => reads.look(folder, page, moment)
    none => reads.read(folder, page)
  }

  if reading.source is :repaired {
    Log.line("pagewise: repaired page {page} at moment {reading.moment}")
  }

  if options.at is none and reading.moment < reading.latest {
    Log.line("pagewise: this is moment {reading.moment}, and the latest was {reading.latest}")
  }

  if options.raw {
    io.write_stdout(reading.contents)
  } else {
    heading = "page {page} at moment {reading.moment}, {reading.source.description}"
    io.write_stdout("{heading}\n{notation.dump(reading.contents)}")
  }
}

fn work(folder: Home, options: Work) {
  var session = engine.open(folder), rng = random.new(options.seed)
  for day in 1..=options.days {
    changes = workload.day(edit rng, session.db.layout(), options.changes)
    moment = engine.write(edit session.db, changes)
    acknowledge("day {day}: ", changes.size, moment)
  }
}

// Standard output may be on a failing disk too.
fn acknowledge(prefix: Str, count: Size, moment: Lsn) {
  Console.print("{prefix}wrote {count.with_noun("change", "changes")}, up to moment {moment}")
  if Stdout.flush() is :failed(reason) {
    cause: LogLine = "{io.Error { path: "standard output", reason }}"
    fail engine.LateFailure { what: "the write", moment, standing: :committed, cause }
  }
}

fn back_up(folder: Home) {
  session = engine.open(folder)
  moment = engine.data_moment(session.db)
  backups.save(session.db, moment)
  Console.print("backed up moment {moment}")
}

fn sort(folder: Home, options: Sort) {
  session = engine.open(folder)
  print_runs("sort", runs.sort(session.db, options.run_size))
}

fn merge(folder: Home) {
  session = engine.open(folder)
  print_runs("merge", runs.merge(session.db))
}

fn print_runs(verb: Str, made: [runs.Made]) {
  if made.is_empty() { Console.print("nothing to {verb}") }
  for each in made {
    given = each.given.count.with_noun("change", "changes")
    dropped = (each.given.bytes - each.kept.bytes).with_noun("covered byte", "covered bytes")
    Console.print(
      "run {each.span}: {given} became {each.kept.count.with_commas()}, dropping {dropped}"
    )
  }
}

fn run_restore(folder: Home, options: Restore) -> u8 {
  claim before restore.prepare(_, wanted, starts_over) {
    wanted == options.to and starts_over == options.start_over
  }

  var session = engine.open(folder) catch engine.Refusal(refusal) {
    if refusal is :old_control(_, _) { aside.warn_of_leftovers(database.load(folder)) }
    fail refusal
  }

  aside.warn_of_leftovers(session.db)
  route = restore.prepare(edit session.db, options.to, options.start_over) else {
    Console.print("nothing to restore: the data file is at moment {engine.data_moment(session.db)}")
    return 0
  }

  Console.print("restoring from moment {route.backup} to moment {route.target}")
  var count = 0
  is_whole = restore.restore_pending(session.db, route, turn => {
    Console.print(describe_turn(session.db.layout(), turn))
    count += 1
    count != options.ranges and tasks.sleep(options.pause) is :woke
  })

  if is_whole {
    restore.finish(edit session.db, route)
    Console.print("the data file is back, at moment {route.target}")
  } else {
    Console.print("stopped early; restore again to go on")
  }

  gap = route.gap else return 0
  io.report(
    stopped_at_gap,
    "pagewise: the log has a gap at changes {gap}, so the restore ends at moment {route.target}",
  )
}

fn describe_turn(layout: Layout, turn: Turn) -> Text {
  first = layout.first_page(turn.range)
  reason = if turn.is_for_read { ", moved to the front by a read" } else { "" }
  "sealed range {turn.range} (pages {first}-{first + layout.pages_in(turn.range) - 1}){reason}"
}

fn run_repair(folder: Home, options: Repair) -> u8 {
  session = engine.open(folder)
  outcome =
    repair.sweep(session.db, options.page, options.check, finding => Console.print("{finding}"))
  checked = outcome.checked.with_noun("page", "pages")
  Console.print(
    "checked {checked}: {outcome.damaged.with_commas()} damaged, {outcome.repaired.with_commas()} repaired"
  )
  if outcome.repaired > 0 {
    Console.print("rebuilding took {report.in_words(outcome.effort)}")
  }

  if outcome.gap is some(gap) {
    return io.report(stopped_at_gap, "pagewise: can't repair: the log has a gap at changes {gap}")
  }

  if outcome.repaired < outcome.damaged { 1 } else { 0 }
}

fn verify(folder: Home) -> u8 {
  session = engine.open(folder)
  verdict = replay.verify(session.db)
  checked = verdict.checked.with_noun("page", "pages")
  Console.print(
    "replayed the log from moment {verdict.route.backup} to moment {verdict.route.target}"
  )
  if verdict.first_differing is some(page) {
    return io.report(
      1,
      "pagewise: page {page} differs from the replay ({verdict.differing} in all)",
    )
  }

  Console.print("checked {checked}, and every byte matches")
  0
}

fn accept_loss(folder: Home) {
  var session = engine.open(folder)
  if engine.accept_loss(edit session.db) is some(lost) {
    Console.print(
      "gave up changes {lost}, and backed up the rest as moment {session.db.control.latest}"
    )
  } else {
    Console.print("nothing was lost")
  }
}

fn print_report(folder: Home, options: Report) {
  session = engine.open(folder)
  Console.print(report.compare(session.db, options.cache))
}

fn print_status(folder: Home) {
  for line in status.describe(folder) { Console.print(line) }
}
