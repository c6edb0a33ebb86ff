// Runs: stretches of the log, sorted by page and condensed. Each is a sealed file, named by the
// moments that it stands for, with a block for each range that they changed.
import bytes
import ./backups
import ./changes { Change }
import ./database { Database }
import ./effort { Effort }
import ./history { stand_for }
import ./layout { Layout }
import ./log
import ./sealed
import ./timeline { Lsn, Span }

// How many changes are sorted in memory at once.
pub type RunSize = Size where it >= 1
pub const usual_run_size = 50_000

// An amount of changes, and the bytes of pages that they write.
pub data Volume { count: Size = 0, bytes: Size = 0 }

fn Volume.add(edit self, more: [Change]) {
  @count += more.size
  @bytes += more.sum(change => change.bytes.size)
}

// A new run, and what went into it.
pub data Made {
  span: Span,
  given: Volume = Volume {},
  kept: Volume = Volume {},
  log_bytes_read: Size = 0,
  bytes_written: Size = 0,
}

// Sorting reads a stretch of the log straight through, and then writes the run the same way.
pub fn Made.effort_to_sort(self) -> Effort {
  Effort {
    changes: @given.count,
    seeks: 2,
    bytes_read: @log_bytes_read,
    bytes_written: @bytes_written,
  }
}

pub fn spans(db: Database) -> List<Span> {
  db.spans_on(:runs).filter(span => span.last <= db.control.latest)
}

// Sorts all of the log since the last backup that no run holds yet.
pub fn sort(db: Database, run_size: RunSize) -> List<Made> {
  sort_between(db, last_backup(db), db.control.latest, run_size)
}

pub fn sort_between(db: Database, after: Lsn, through: Lsn, run_size: RunSize) -> List<Made> {
  // It sorts each span that `unsorted` gives for the files on disk, and no other.
  claim before timeline.unsorted(logged, sorted, from, to, _) {
    (from, to) == (after, through)
      and last log.spans(_) returned log_files
      and logged == log_files
      and last spans(_) returned run_files
      and sorted == run_files
  }

  claim before sort_span(_, span) {
    any timeline.unsorted returned due { due.has(span) }
  }

  claim if succeeds {
    any timeline.unsorted returned due {
      every span in due { sort_span(_, span) returned _ }
    }
  }

  due = timeline.unsorted(log.spans(db), spans(db), after, through, run_size)
  var made = List<Made>()
  for done, span in due {
    invariant every earlier in due[..done] { sort_span(_, earlier) returned _ }
    invariant last timeline.unsorted returned found and found == due

    made.push(sort_span(db, span))
  }

  made
}

fn sort_span(db: Database, span: Span) -> Made {
  var by_range = Map<Size, List<Change>>()
  var scan = log.scan(db, span.first - 1, span.last)
  while scan.next() is some(block) {
    for change in block {
      by_range.get_or_insert(db.layout().range_of(change.page), []).push(change)
    }
  }

  made = save(
    db,
    span,
    by_range.keys(),
    range => by_range.swap_remove(range) else panic("the ranges are the map's keys"),
  )
  Made { ..made, log_bytes_read: scan.bytes_read }
}

// `changes_in` gives all of the span's changes to one range, oldest first.
fn save<E>(
  db: Database,
  span: Span,
  ranges: [Size],
  changes_in: fn(Size) -> List<Change> fails E,
) -> Made {
  var made = Made { span }
  db.save(:runs, span.file_name(), add => {
    for range in ranges.sorted() {
      given = changes_in(range)
      kept = changes.condense(given)
      block = bytes.encode(kept)
      add(range, block)
      made.bytes_written += block.size
      made.given.add(given)
      made.kept.add(kept)
    }
  })

  made
}

// A merge could drop the very moment that a restore is heading for.
pub data InUse {}

pub InUse is Shown {
  fn text(self) -> LogLine { "a restore is using the runs; finish it first" }
}

// Merges the runs since the last backup into one for each stretch that has no gap.
pub fn merge(db: Database) -> List<Made> {
  if db.control.state is :restoring { fail InUse {} }
  (runs, after, through) = (spans(db), last_backup(db), db.control.latest)
  var made = List<Made>()
  for stretch in timeline.gaps(timeline.gaps(runs, after, through), after, through) {
    links = timeline.chain(runs, stretch.first - 1, stretch.last)
      else panic("runs with no gap between them form a chain")
    whole = Span { first: links[0].first, last: stretch.last }
    if links.size > 1 {
      chain = open(db, links, stretch.first - 1, stretch.last)
      made.push(save(db, whole, chain.ranges(), range => chain.changes_in(range)))
    }

    // This also clears up after a merge that was killed once it had saved its run.
    for run in runs {
      if run != whole and whole.contains(run) { db.remove(:runs, run.file_name()) }
    }
  }

  made
}

fn last_backup(db: Database) -> Lsn { timeline.last_backup(backups.moments(db), db.control.latest) }

type Run { span: Span, file: sealed.File }

fn open_run(db: Database, span: Span) -> Run {
  Run { span, file: sealed.open(db.name(:runs, span.file_name())) }
}

fn read_block(run: Run, range: Size) -> List<Change> { run.file.read<List<Change>>(range) }

// Runs that lead from moment `after` to moment `through`, read side by side.
pub type Chain {
  pub readonly after: Lsn,
  pub readonly through: Lsn,
  pub readonly layout: Layout,
  runs: List<Run>,
}
  claim timeline.leads(@runs.map(run => run.span), @after, @through)

pub fn open(db: Database, links: [Span], after: Lsn, through: Lsn) -> Chain {
  proved require timeline.leads(links, after, through)
  claim if succeeds {
    result.after == after and result.through == through and result.layout == db.layout()
  }

  var runs = List<Run>()
  for done, link in links {
    invariant runs.map(run => run.span) == links[..done]

    runs.push(open_run(db, link))
  }

  Chain { after, through, layout: db.layout(), runs }
}

// Each run stands for the moments in its name, going by the blocks that it lacks and those that
// have been read.
pub spec fn Chain.is_true_to(self, all: [Change]) -> Bool {
  @after <= all.size
    and every run in @runs {
      every range: Size {
        run.file.has(range) or stand_for([], all, run.span.first - 1, run.span.last, @layout, range)
      }
    }
    and every read_block(run, range) returned block {
      stand_for(block, all, run.span.first - 1, run.span.last, @layout, range)
    }
}

fn Chain.ranges(self) -> List<Size> { Set.of(@runs.flat_map(run => run.file.keys())).keys() }

pub fn Chain.changes_in(self, range: Size) -> List<Change> {
  // This would be false if a run were left out, or read before an older one.
  claim every all: List<Change> {
    if succeeds and @is_true_to(all) { stand_for(result, all, @after, @through, @layout, range) }
  }

  spec links = @runs.map(run => run.span)
  var found = List<Change>()
  for done, run in @runs {
    invariant every all: List<Change> {
      if @is_true_to(all) {
        stand_for(found, all, @after, timeline.end_of(links, done, @after), @layout, range)
      }
    }

    block = if run.file.has(range) { read_block(run, range) } else { [] }
    prove links[done] == run.span
    prove every all: List<Change> {
      if @is_true_to(all) {
        stand_for(found + block, all, @after, run.span.last, @layout, range)
      }
    } by {
      history.join(
        found,
        block,
        all,
        @after,
        timeline.end_of(links, done, @after),
        run.span.first - 1,
        run.span.last,
        @layout,
        range,
      )
    }

    found.append(block)
  }

  found
}

pub fn Chain.effort_to_read(self, range: Size) -> Effort {
  effort.total(@runs.map(run => run.file.effort_to_read(range)))
}
