// Which moments the archive holds, and so which moment a restore may claim.
import bytes { Bytes }

// A log sequence number, which users know as a moment: moment n is the state after change n.
pub type Lsn = Size

// The changes from `first` to `last`, with both included.
pub data Span { first: Lsn, last: Lsn } where 1 <= first <= last

pub Span is Bytes

pub Span is Shown {
  fn text(self) -> LogLine { "{@first}-{@last}" }
}

pub fn Span.contains(self, other: Span) -> Bool { @first <= other.first and other.last <= @last }

pub spec fn covers(spans: [Span], moment: Int) -> Bool {
  any span in spans { span.first <= moment <= span.last }
}

// A run has dropped bytes that its later changes cover, so it's no use if it goes beyond `limit`.
pub spec fn covers_within(runs: [Span], moment: Int, limit: Int) -> Bool {
  any run in runs { run.first <= moment <= run.last <= limit }
}

// The stretches of moments, later than `after` and up to `through`, that none of `spans` holds.
pub fn gaps(spans: [Span], after: Lsn, through: Lsn) -> List<Span> {
  claim every moment: Int {
    covers(result, moment) == (after < moment <= through and not covers(spans, moment))
  }

  claim every j in 0..result.size {
    every i in 0..j { result[i].last < result[j].first }
  }

  in_order = spans.sorted_by(span => span.first)
  var found = List<Span>(), reached = after
  for done, span in in_order {
    invariant after <= reached and (reached <= through or reached == after)
    invariant every gap in found {
      gap.last <= reached and every later in in_order[done..] { gap.last < later.first }
    }

    invariant every earlier in in_order[..done] { min(earlier.last, through) <= reached }

    invariant every moment: Int {
      covers(found, moment) == (after < moment <= reached and not covers(in_order[..done], moment))
    }

    last_missing = min(span.first - 1, through)
    if reached < last_missing { found.push(Span { first: reached + 1, last: last_missing }) }
    reached = max(reached, min(span.last, through))
  }

  if reached < through { found.push(Span { first: reached + 1, last: through }) }
  found
}

// Each link takes up where the one before it ends, or earlier. An overlap does no harm, since a
// change holds its bytes outright, and so can be replayed twice.
pub spec fn leads(links: [Span], after: Int, through: Int) -> Bool {
  end_of(links, links.size, after) == through
    and every i, link in links { link.first <= end_of(links, i, after) + 1 <= link.last }
}

// The moment that the first `count` links lead to.
pub spec fn end_of(links: [Span], count: Int, after: Int) -> Int {
  if 0 < count <= links.size { links[count - 1].last } else { after }
}

// Picks whole runs that lead from moment `after` to exactly `through`, oldest first.
pub fn chain(runs: [Span], after: Lsn, through: Lsn) -> List<Span>? {
  claim if result is some(links) {
    leads(links, after, through) and every link in links { runs.has(link) and link.last <= through }
  }

  // It finds a chain whenever there is one.
  claim (result is not none)
    == (after <= through
      and every moment in after + 1..=through { covers_within(runs, moment, through) })

  in_order = runs.sorted_by(run => (run.first, -run.last))
  var links = List<Span>(), reached = after
  for done, run in in_order {
    invariant leads(links, after, reached) and every link in links { runs.has(link) }
    invariant after <= reached and (reached <= through or reached == after)
    invariant every moment in after + 1..=reached { covers_within(runs, moment, through) }

    // No run that was passed over could take the chain any further.
    invariant every earlier in in_order[..done] {
      not (earlier.first <= reached + 1 <= earlier.last <= through)
    }

    if run.first <= reached + 1 <= run.last <= through {
      links.push(run)
      reached = run.last
    }
  }

  if reached == through { links } else { none }
}

// Cuts the log that no run holds yet into the spans of new runs, of at most `run_size` changes.
pub fn unsorted(log: [Span], runs: [Span], after: Lsn, through: Lsn, run_size: Size) -> List<Span> {
  require run_size >= 1

  // So no run reaches across a gap in the log, and stands for changes that it never saw.
  claim every moment: Int {
    covers(result, moment)
      == (after < moment <= through
        and covers(log, moment)
        and not covers_within(runs, moment, through))
  }

  claim every span in result { span.last <= through }

  sorted = runs.filter(run => run.last <= through)
  due = cut(gaps(sorted + gaps(log, after, through), after, through), run_size)
  prove every span in due { span.last <= through } by { prove covers(due, span.last) }
  due
}

fn cut(stretches: [Span], size: Size) -> List<Span> {
  require size >= 1
  claim every moment: Int { covers(result, moment) == covers(stretches, moment) }

  var pieces = List<Span>()
  for done, stretch in stretches {
    var reached = stretch.first - 1
    while reached < stretch.last {
      invariant every moment: Int {
        covers(pieces, moment)
          == (covers(stretches[..done], moment) or stretch.first <= moment <= reached)
      }

      piece = Span { first: reached + 1, last: min(reached + size, stretch.last) }
      pieces.push(piece)
      reached = piece.last
    }
  }

  pieces
}

// What's on the disk to restore from.
pub data Holdings { backups: List<Lsn>, log: List<Span>, runs: List<Span> }

// A restore from the backup of one moment to another. `gap` is what keeps it from going further.
pub data Route { backup: Lsn, target: Lsn, gap: Span? } where backup <= target

// Moment 0 needs no backup, since its pages are blank.
pub fn last_backup(backups: [Lsn], limit: Lsn) -> Lsn {
  claim result <= limit and (result == 0 or backups.has(result))
  claim every backup in backups { backup <= result or backup > limit }

  backups.filter(backup => backup <= limit).max() else 0
}

// Gets as near to the moment `wanted` as the archive allows.
pub fn Holdings.route_to(self, wanted: Lsn) -> Route {
  claim result.backup == last_backup(@backups, wanted) and result.target <= wanted
  claim (result.gap is none) == (result.target == wanted)

  // No change before the claimed moment is missing.
  claim every moment in result.backup + 1..=result.target {
    covers(@log, moment) or covers_within(@runs, moment, result.target)
  }

  // It gives up no change that it could have had.
  claim if result.gap is some(gap) {
    gap.first == result.target + 1
      and not covers(@log, gap.first)
      and not covers_within(@runs, gap.first, wanted)
  }

  backup = last_backup(@backups, wanted)
  usable = @log + @runs.filter(run => run.last <= wanted)
  prove every moment: Int {
    covers(usable, moment) == (covers(@log, moment) or covers_within(@runs, moment, wanted))
  }

  missing = gaps(usable, backup, wanted)
  gap = missing.first() else return Route { backup, target: wanted, gap: none }
  prove covers(missing, gap.first)
  Route { backup, target: gap.first - 1, gap }
}
