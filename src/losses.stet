// Which history was kept, where losses have been accepted.
//
// A loss is the span from the first change that was given up to the moment that was accepted. The
// pages are the same after it as before it, so a restore takes it as a run with no changes.
import ./timeline { Holdings, Lsn, Route, Span, covers }

// Whether `change` is one of those that made `moment`. An accepted moment has just the changes of
// the one that it kept, and any other has its own and those of the one before.
pub spec fn has_change(accepted: [Span], moment: Int, change: Int) -> Bool {
  loss = accepted.last() else return change <= moment
  earlier = accepted[..accepted.size - 1]
  if moment < loss.last {
    has_change(earlier, moment, change)
  } else {
    loss.last < change <= moment or has_change(earlier, loss.first - 1, change)
  }
}

spec fn is_on_way(accepted: [Span], moment: Int, loss: Span) -> Bool {
  claim if result { loss.last <= moment }

  newest = accepted.last() else return false
  earlier = accepted[..accepted.size - 1]
  if moment < newest.last {
    is_on_way(earlier, moment, loss)
  } else {
    loss == newest or is_on_way(earlier, newest.first - 1, loss)
  }
}

// The losses on the way to `moment`. A loss isn't one of them if its own moment was given up later.
pub fn leading_to(accepted: [Span], moment: Lsn) -> List<Span> {
  claim every change: Int {
    has_change(accepted, moment, change) == (change <= moment and not covers(result, change))
  }

  claim every loss in result { accepted.has(loss) and loss.last <= moment }
  claim every loss: Span { result.has(loss) == is_on_way(accepted, moment, loss) }

  var found = List<Span>(), reached = moment
  for at, loss in reverse accepted {
    invariant every each: Span {
      is_on_way(accepted, moment, each)
        == (found.has(each) or is_on_way(accepted[..at], reached, each))
    }

    invariant every each in found {
      accepted.has(each) and reached < each.first and each.last <= moment
    }

    invariant every change: Int {
      has_change(accepted, moment, change)
        == (has_change(accepted[..at], reached, change)
          or (reached < change <= moment and not covers(found, change)))
    }

    if loss.last <= reached {
      found.push(loss)
      reached = loss.first - 1
    }
  }

  found
}

// The backups that have no given-up change.
pub fn kept_backups(backups: [Lsn], losses: [Span]) -> List<Lsn> {
  backups.filter(backup => losses.all(loss => backup < loss.first or loss.last <= backup))
}

// The runs that have no given-up change.
pub fn kept_runs(runs: [Span], losses: [Span]) -> List<Span> {
  runs.filter(run => losses.all(loss => run.last < loss.first or loss.last < run.first))
}

// What a chain can be made of.
pub fn links(runs: [Span], losses: [Span]) -> List<Span> { kept_runs(runs, losses) + losses }

// What there is to restore the kept history from.
pub fn kept(held: Holdings, losses: [Span]) -> Holdings {
  Holdings {
    backups: kept_backups(held.backups, losses),
    log: held.log,
    runs: links(held.runs, losses),
  }
}

// Neither end of a route is a moment that was given up, even if a gap cuts it short. And a loss is
// never such a gap.
pub proof fn every_route_is_kept(held: Holdings, accepted: List<Span>, wanted: Lsn) {
  claim {
    losses = leading_to(accepted, wanted)
    Route { backup, target, .. } = kept(held, losses).route_to(wanted)
    every loss in losses {
      not (loss.first <= backup < loss.last) and not (loss.first - 1 <= target < loss.last)
    }
  }
}

// A moment in another's history has the same losses, as far as it goes.
proof fn same_way(accepted: [Span], wanted: Int, target: Int) {
  require target <= wanted
  require every loss: Span {
    if is_on_way(accepted, wanted, loss) { not (loss.first <= target < loss.last) }
  }

  claim every loss: Span {
    is_on_way(accepted, target, loss) == (is_on_way(accepted, wanted, loss) and loss.last <= target)
  }

  if accepted.last() is some(newest) and target < newest.last {
    same_way(
      accepted[..accepted.size - 1],
      if wanted < newest.last { wanted } else { newest.first - 1 },
      target,
    )
  }
}

// Once the rest of the kept log is sorted, there's a chain for any route, whatever losses it
// passes.
pub proof fn every_kept_route_has_a_chain(
  held: Holdings,
  accepted: List<Span>,
  wanted: Lsn,
  run_size: Size,
  runs_then: List<Span>,
) {
  require run_size >= 1
  claim {
    Route { backup, target, .. } = kept(held, leading_to(accepted, wanted)).route_to(wanted)
    passed = leading_to(accepted, target)
    made = timeline.unsorted(held.log, links(held.runs, passed), backup, target, run_size)
    if every run in held.runs + made { runs_then.has(run) } {
      timeline.chain(links(runs_then, passed), backup, target) is not none
    }
  }

  losses = leading_to(accepted, wanted)
  Route { backup, target, .. } = kept(held, losses).route_to(wanted)
  passed = leading_to(accepted, target)
  same_way(accepted, wanted, target)
  (at_first, at_last) = (links(held.runs, passed), links(runs_then, passed))
  made = timeline.unsorted(held.log, at_first, backup, target, run_size)
  if every run in held.runs + made { runs_then.has(run) } {
    prove every run in held.runs { runs_then.has(run) }
    prove every loss in passed { losses.has(loss) and at_first.has(loss) }
    prove every link in links(held.runs, losses) { link.last > target or at_first.has(link) }
    prove every link in at_first { at_last.has(link) }

    // No new run overlaps a loss, so they're all kept.
    prove every run in made {
      every loss in passed { run.last < loss.first or loss.last < run.first }
    } by {
      shared_moment = max(run.first, loss.first)
      prove shared_moment > run.last or covers(made, shared_moment)
      prove shared_moment > loss.last or timeline.covers_within(at_first, shared_moment, target)
    }

    prove every run in made { at_last.has(run) }
    prove every moment in backup + 1..=target { timeline.covers_within(at_last, moment, target) }
  }
}
