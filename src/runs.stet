// Runs: stretches of the log, sorted by page and condensed. Each is a sealed file, named by the
// moments that it stands for, with a block for each range that they changed.
import bytes
import io
import ./backups
import ./chains { Chain }
import ./changes { Change, last_write }
import ./database { Database }
import ./effort { Effort }
import ./history { stand_for }
import ./layout { Layout }
import ./log
import ./losses
import ./sealed
import ./shelves
import ./timeline { Lsn, Span }

// How many changes are sorted in memory at once.
pub type RunSize = Size where it >= 1
pub const usual_run_size = 50_000

// An amount of changes, and the bytes of pages that they write.
pub data Volume { count: Size = 0, bytes: Size = 0 }

fn Volume.add(edit self, more: [Change]) {
  @count += more.size
  @bytes += more.sum(change => change.bytes.size)
}

// A new run, and what went into it.
pub data Made {
  span: Span,
  given: Volume = Volume {},
  kept: Volume = Volume {},
  log_bytes_read: Size = 0,
  bytes_written: Size = 0,
}

// Sorting reads a stretch of the log straight through, and then writes the run the same way.
pub fn Made.effort_to_sort(self) -> Effort {
  Effort {
    changes: @given.count,
    seeks: 2,
    bytes_read: @log_bytes_read,
    bytes_written: @bytes_written,
  }
}

pub fn spans(db: Database) -> List<Span> {
  db.spans_on(:runs).filter(span => span.last <= db.control.latest)
}

// The runs and accepted losses that a chain to this moment can be made of.
pub fn links_to(db: Database, moment: Lsn) -> List<Span> {
  losses.links(spans(db), db.losses_to(moment))
}

// Sorts all of the kept log since the last backup that no run holds yet.
pub fn sort(db: Database, run_size: RunSize) -> List<Made> {
  sort_between(db, last_backup(db), db.control.latest, run_size)
}

pub fn sort_between(db: Database, after: Lsn, through: Lsn, run_size: RunSize) -> List<Made> {
  // It sorts each span that `unsorted` gives for the files on disk, and no other.
  claim before timeline.unsorted(logged, sorted, from, to, _) {
    (from, to) == (after, through)
      and last log.spans(_) returned log_files
      and logged == log_files
      and last spans(_) returned run_files
      and sorted == losses.links(run_files, db.losses_to(through))
  }

  claim before sort_span(_, span) {
    any timeline.unsorted returned due { due.has(span) }
  }

  claim if succeeds {
    any timeline.unsorted returned due {
      every span in due { sort_span(_, span) returned _ }
    }
  }

  due = timeline.unsorted(log.spans(db), links_to(db, through), after, through, run_size)
  var made = List<Made>()
  for done, span in due {
    invariant every earlier in due[..done] { sort_span(_, earlier) returned _ }

    made.push(sort_span(db, span))
  }

  made
}

fn sort_span(db: Database, span: Span) -> Made {
  claim before Database.save(_, shelf, name, _, _) {
    shelf == :runs and name == shelves.span_name(span)
  }

  // What's saved under each range stands for the log's changes to that range.
  claim before write_block(_, range, block) {
    every all: List<Change> {
      if log.reads_are_true_to(all) {
        stand_for(block, all, span.first - 1, span.last, db.layout(), range)
      }
    }
  }

  // A range is only left out if the log didn't change it.
  claim every all: List<Change>, range: Size {
    if succeeds and log.reads_are_true_to(all) {
      write_block(_, range) returned _
        or stand_for([], all, span.first - 1, span.last, db.layout(), range)
    }
  }

  var scan = log.scan(db, span.first - 1, span.last)
  by_range = gather(edit scan, db.layout())
  var made = Made { span, log_bytes_read: scan.bytes_read }
  db.save(:runs, shelves.span_name(span), span.last, add => write_sorted(add, by_range, edit made))
  made
}

spec fn filed_under(by_range: Map<Size, List<Change>>, range: Int) -> [Change] {
  if Size.of(range) is some(key) and by_range.get(key) is some(own) { own } else { [] }
}

// Reads the rest of a scan, and files each change under its range.
fn gather(edit scan: log.Scan, layout: Layout) -> Map<Size, List<Change>> {
  require scan.reached < scan.through
  claim every all: List<Change>, range: Size {
    if succeeds and log.reads_are_true_to(all) {
      stand_for(filed_under(result, range), all, old scan.reached, old scan.through, layout, range)
    }
  }

  var by_range = Map<Size, List<Change>>()
  spec after = scan.reached
  spec var seen: [Change] = []
  while scan.next() is some(part) {
    invariant scan.through == old scan.through and scan.reached == after + seen.size
    invariant every all: List<Change> {
      if log.reads_are_true_to(all) { seen.is_empty() or history.follow(seen, all, after) }
    }

    invariant every page: Size, at: Int {
      last_write(filed_under(by_range, page / layout.range_pages), page, at)
        == last_write(seen, page, at)
    }

    file_by_range(edit by_range, layout, part)
    proof changes.replay_in_parts(seen, part)
    spec seen = seen + part
  }

  prove every all: List<Change>, range: Size {
    if log.reads_are_true_to(all) {
      stand_for(filed_under(by_range, range), all, after, scan.through, layout, range)
    }
  } by {
    history.cut_at(all, 0, after, scan.through)
  }

  by_range
}

fn file_by_range(edit by_range: Map<Size, List<Change>>, layout: Layout, part: [Change]) {
  claim every page: Size, at: Int {
    range = page / layout.range_pages
    last_write(filed_under(by_range, range), page, at)
      == (last_write(part, page, at) else last_write(filed_under(old by_range, range), page, at))
  }

  for done, change in part {
    invariant every page: Size, at: Int {
      range = page / layout.range_pages
      last_write(filed_under(by_range, range), page, at)
        == (last_write(part[..done], page, at)
          else last_write(filed_under(old by_range, range), page, at))
    }

    by_range.get_or_insert(layout.range_of(change.page), []).push(change)
  }
}

type AddBlock = fn(Size, [u8]) fails io.Error

fn write_sorted(add: AddBlock, by_range: Map<Size, List<Change>>, edit made: Made) {
  claim if succeeds {
    every range, _ in by_range { write_block(_, range) returned _ }
  }

  ranges = by_range.keys().sorted()
  for done, range in ranges {
    invariant every earlier in ranges[..done] { write_block(_, earlier) returned _ }

    given = by_range.get(range) else panic("the ranges are the map's keys")
    write_range(add, range, given, edit made)
  }
}

// `given` is all of the run's changes to the range, oldest first.
fn write_range(add: AddBlock, range: Size, given: [Change], edit made: Made) {
  kept = changes.condense(given)
  made.bytes_written += write_block(add, range, kept)
  made.given.add(given)
  made.kept.add(kept)
}

// Returns the block's size in bytes.
fn write_block(add: AddBlock, range: Size, block: [Change]) -> Size {
  encoded = bytes.encode(block)
  add(range, encoded)
  encoded.size
}

// A merge could drop the very moment that a restore is heading for.
pub data InUse {}

pub InUse is Shown {
  fn text(self) -> LogLine { "a restore is using the runs; finish it first" }
}

// Merges the runs since the last backup into one for each stretch that has no gap or loss.
pub fn merge(db: Database) -> List<Made> {
  // A run is only removed once a longer one, which has all of its moments, has been saved or read
  // through. Its name alone isn't enough, since it may be damaged.
  claim before remove(_, run) {
    any merge_chain returned merged { replaces(merged.span, run) }
      or any read_through(_, longer) returned _ { replaces(longer, run) }
  }

  claim never uses Database.remove except [remove]
  claim if db.control.state is :restoring { fails and remove never called }

  if db.control.state is :restoring { fail InUse {} }
  (after, through) = (last_backup(db), db.control.latest)
  runs = losses.kept_runs(spans(db), db.losses_to(through))
  var made = List<Made>()
  for stretch in timeline.gaps(timeline.gaps(runs, after, through), after, through) {
    links = timeline.chain(runs, stretch.first - 1, stretch.last)
      else panic("runs with no gap between them form a chain")
    whole = Span { first: links[0].first, last: stretch.last }
    parts = runs.filter(run => run != whole and whole.contains(run))
    if parts.is_empty() { continue }
    if links.size > 1 {
      made.push(merge_chain(db, chains.open(db, links, whole.first - 1, whole.last)))
    } else {
      read_through(db, whole)  // It's there already, as after a merge that was killed.
    }

    for run in parts { remove(db, run) }
  }

  made
}

spec fn replaces(longer: Span, run: Span) -> Bool {
  longer != run and longer.first <= run.first and run.last <= longer.last
}

// Fails if any of the run is damaged.
fn read_through(db: Database, run: Span) {
  file = sealed.open(db.name(:runs, shelves.span_name(run), run.last))
  for range in file.keys() { _ = file.read<List<Change>>(range) }
}

fn remove(db: Database, run: Span) { db.remove(:runs, shelves.span_name(run)) }

fn merge_chain(db: Database, chain: Chain) -> Made {
  require chain.after < chain.through
  claim if succeeds {
    result.span == Span { first: chain.after + 1, last: chain.through }
  }

  claim before Database.save(_, shelf, name, _, _) {
    shelf == :runs
      and name == shelves.span_name(Span { first: chain.after + 1, last: chain.through })
  }

  // What's saved under each range stands for all that the chain's runs did.
  claim before write_block(_, range, block) {
    every all: List<Change> {
      if chain.is_true_to(all) {
        stand_for(block, all, chain.after, chain.through, chain.layout, range)
      }
    }
  }

  // A range is only left out if nothing changed it.
  claim every all: List<Change>, range: Size {
    if succeeds and chain.lacks_no_change_of(all) {
      write_block(_, range) returned _
        or stand_for([], all, chain.after, chain.through, chain.layout, range)
    }
  }

  var made = Made { span: Span { first: chain.after + 1, last: chain.through } }
  db.save(
    :runs,
    shelves.span_name(made.span),
    chain.through,
    add => write_merged(add, chain, edit made),
  )
  made
}

fn write_merged(add: AddBlock, chain: Chain, edit made: Made) {
  claim every all: List<Change>, range: Size {
    if succeeds and chain.lacks_no_change_of(all) {
      write_block(_, range) returned _
        or stand_for([], all, chain.after, chain.through, chain.layout, range)
    }
  }

  ranges = chain.ranges()
  for range in ranges { write_range(add, range, chain.changes_in(range), edit made) }
}

fn last_backup(db: Database) -> Lsn { backups.last_for(db, db.control.latest) }
