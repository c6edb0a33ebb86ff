// Which history was kept, where losses have been accepted.
//
// A loss is the span from the first change that was given up to the moment that was accepted. The
// pages are the same after it as before it, so a restore takes it as a run with no changes.
import ./timeline { Holdings, Lsn, Span }

// The losses on the way to `moment`. A loss isn't one of them if its own moment was given up later.
pub fn leading_to(accepted: [Span], moment: Lsn) -> List<Span> {
  var found = List<Span>(), reached = moment
  for loss in reverse accepted {
    if loss.last <= reached {
      found.push(loss)
      reached = loss.first - 1
    }
  }

  found
}

// The backups that have no given-up change.
pub fn kept_backups(backups: [Lsn], losses: [Span]) -> List<Lsn> {
  backups.filter(backup => losses.all(loss => backup < loss.first or loss.last <= backup))
}

// The runs that have no given-up change.
pub fn kept_runs(runs: [Span], losses: [Span]) -> List<Span> {
  runs.filter(run => losses.all(loss => run.last < loss.first or loss.last < run.first))
}

// What a chain can be made of.
pub fn links(runs: [Span], losses: [Span]) -> List<Span> { kept_runs(runs, losses) + losses }

// What there is to restore the kept history from.
pub fn kept(held: Holdings, losses: [Span]) -> Holdings {
  Holdings {
    backups: kept_backups(held.backups, losses),
    log: held.log,
    runs: links(held.runs, losses),
  }
}
