// Which history was kept, where losses have been accepted.
//
// A loss is the span from the first change that was given up to the moment that was accepted. The
// pages are the same after it as before it, so a restore takes it as a run with no changes.
import ./timeline { Holdings, Lsn, Route, Span, covers }

// Whether `change` is one of those that made `moment`. An accepted moment has just the changes of
// the one that it kept, and any other has its own and those of the one before.
pub spec fn has_change(accepted: [Span], moment: Int, change: Int) -> Bool {
  loss = accepted.last() else return change <= moment
  earlier = accepted[..accepted.size - 1]
  if moment < loss.last {
    has_change(earlier, moment, change)
  } else {
    loss.last < change <= moment or has_change(earlier, loss.first - 1, change)
  }
}

// The losses on the way to `moment`. A loss isn't one of them if its own moment was given up later.
pub fn leading_to(accepted: [Span], moment: Lsn) -> List<Span> {
  claim every change: Int {
    has_change(accepted, moment, change) == (change <= moment and not covers(result, change))
  }

  claim every loss in result { accepted.has(loss) and loss.last <= moment }

  var found = List<Span>(), reached = moment
  for at, loss in reverse accepted {
    invariant reached <= moment
    invariant every each in found {
      accepted.has(each) and reached < each.first and each.last <= moment
    }

    invariant every change: Int {
      has_change(accepted, moment, change)
        == (has_change(accepted[..at], reached, change)
          or (reached < change <= moment and not covers(found, change)))
    }

    if loss.last <= reached {
      found.push(loss)
      reached = loss.first - 1
    }
  }

  found
}

// The backups that have no given-up change.
pub fn kept_backups(backups: [Lsn], losses: [Span]) -> List<Lsn> {
  backups.filter(backup => losses.all(loss => backup < loss.first or loss.last <= backup))
}

// The runs that have no given-up change.
pub fn kept_runs(runs: [Span], losses: [Span]) -> List<Span> {
  runs.filter(run => losses.all(loss => run.last < loss.first or loss.last < run.first))
}

// What a chain can be made of.
pub fn links(runs: [Span], losses: [Span]) -> List<Span> { kept_runs(runs, losses) + losses }

// What there is to restore the kept history from.
pub fn kept(held: Holdings, losses: [Span]) -> Holdings {
  Holdings {
    backups: kept_backups(held.backups, losses),
    log: held.log,
    runs: links(held.runs, losses),
  }
}

// Neither end of a route is a moment that was given up, even if a gap cuts it short. And a loss is
// never such a gap.
pub proof fn every_route_is_kept(held: Holdings, accepted: List<Span>, wanted: Lsn) {
  claim {
    losses = leading_to(accepted, wanted)
    Route { backup, target, .. } = kept(held, losses).route_to(wanted)
    every loss in losses {
      not (loss.first <= backup < loss.last) and not (loss.first - 1 <= target < loss.last)
    }
  }
}
