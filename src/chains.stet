// Reads the runs that lead from one moment to another, side by side and a range at a time.
import ./changes { Change }
import ./database { Database }
import ./effort { Effort }
import ./history { stand_for }
import ./layout { Layout }
import ./sealed
import ./shelves
import ./timeline { Lsn, Span }

type Run { span: Span, file: sealed.File }

// An accepted loss is a run with no changes.
fn open_run(db: Database, span: Span) -> Run {
  name = db.name(:runs, shelves.span_name(span), span.last)
  Run {
    span,
    file: if db.control.losses.has(span) { sealed.empty(name) } else { sealed.open(name) },
  }
}

fn read_block(run: Run, range: Size) -> List<Change> { run.file.read<List<Change>>(range) }

pub type Chain {
  pub readonly after: Lsn,
  pub readonly through: Lsn,
  pub readonly layout: Layout,
  runs: List<Run>,
}
  claim timeline.leads(@runs.map(run => run.span), @after, @through)

pub fn open(db: Database, links: [Span], after: Lsn, through: Lsn) -> Chain {
  proved require timeline.leads(links, after, through)
  claim if succeeds {
    result.after == after and result.through == through and result.layout == db.layout()
  }

  var runs = List<Run>()
  for link in links { runs.push(open_run(db, link)) }
  Chain { after, through, layout: db.layout(), runs }
}

// Each run stands for the moments in its name, going by the blocks that it lacks and those that
// have been read.
pub spec fn Chain.is_true_to(self, all: [Change]) -> Bool {
  @lacks_no_change_of(all) and every read_block(run, range) returned block {
    stand_for(block, all, run.span.first - 1, run.span.last, @layout, range)
  }
}

// Wherever a run has no block for a range, that range didn't change in the run's time.
pub spec fn Chain.lacks_no_change_of(self, all: [Change]) -> Bool {
  @after <= all.size and every run in @runs {
    every range: Size {
      run.file.has(range) or stand_for([], all, run.span.first - 1, run.span.last, @layout, range)
    }
  }
}

// The ranges that any of the runs has a block for, in order.
pub fn Chain.ranges(self) -> List<Size> {
  claim every all: List<Change>, range: Size {
    if @lacks_no_change_of(all) and not result.has(range) {
      stand_for([], all, @after, @through, @layout, range)
    }
  } by {
    prove every run in @runs { not run.file.has(range) }
    no_run_has(self, all, range, @runs.size)
  }

  Set.of(@runs.flat_map(run => run.file.keys())).keys().sorted()
}

pub fn Chain.changes_in(self, range: Size) -> List<Change> {
  // So the runs are read oldest first, and none is left out.
  claim every all: List<Change> {
    if succeeds and @is_true_to(all) { stand_for(result, all, @after, @through, @layout, range) }
  }

  spec links = @runs.map(run => run.span)
  var found = List<Change>()
  for done, run in @runs {
    invariant every all: List<Change> {
      if @is_true_to(all) {
        stand_for(found, all, @after, timeline.end_of(links, done, @after), @layout, range)
      }
    }

    block = if run.file.has(range) { read_block(run, range) } else { [] }
    prove every all: List<Change> {
      if @is_true_to(all) {
        stand_for(found + block, all, @after, run.span.last, @layout, range)
      }
    } by {
      history.join(
        found,
        block,
        all,
        @after,
        timeline.end_of(links, done, @after),
        run.span.first - 1,
        run.span.last,
        @layout,
        range,
      )
    }

    found.append(block)
  }

  found
}

pub fn Chain.effort_to_read(self, range: Size) -> Effort {
  effort.total(@runs.map(run => run.file.effort_to_read(range)))
}

// If none of a chain's first `count` runs has a block for a range, nothing changed it.
proof fn no_run_has(chain: Chain, all: [Change], range: Size, count: Int) {
  require 0 <= count <= chain.runs.size and chain.after <= all.size
  require every run in chain.runs {
    stand_for([], all, run.span.first - 1, run.span.last, chain.layout, range)
  }

  claim stand_for(
    [],
    all,
    chain.after,
    timeline.end_of(chain.runs.map(run => run.span), count, chain.after),
    chain.layout,
    range,
  )
  decreases count

  if count > 0 {
    links = chain.runs.map(run => run.span)
    no_run_has(chain, all, range, count - 1)
    history.join(
      [],
      [],
      all,
      chain.after,
      timeline.end_of(links, count - 1, chain.after),
      links[count - 1].first - 1,
      links[count - 1].last,
      chain.layout,
      range,
    )
  }
}
