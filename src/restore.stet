// Restores a lost data file, by joining a backup with the runs after it, one range at a time.
import ./archive
import ./aside
import ./backups { Backup }
import ./chains { Chain }
import ./changes { Change }
import ./data_file
import ./database { Control, Database, Plan }
import ./effort { Effort }
import ./history
import ./log
import ./losses
import ./requests
import ./restored { Receipt }
import ./runs
import ./schedule { Schedule, Turn }
import ./shelves
import ./timeline { Holdings, Lsn, Route, Span }

pub type Refusal =
  | beyond_gap(wanted: Lsn, gap: Span)
  | in_future(latest: Lsn)
  | other_target(Lsn)
  | archive_shrank(Lsn)
  | not_lost(Lsn)

pub Refusal is Shown {
  fn text(self) -> LogLine {
    match self {
      :beyond_gap(wanted, gap) => "can't reach moment {wanted}: the log has a gap at changes {gap}"
      :in_future(latest) => "the log ends at moment {latest}"
      :other_target(target) => "a restore to moment {target} has begun; finish it, or --start-over"
      :archive_shrank(target) =>
        "files that lead to moment {target} are gone; put them back, or restore --start-over"
      :not_lost(moment) => "the data file is there, at moment {moment}; move it away first"
    }
  }
}

// Takes up the restore that has begun, or else begins one. It's none if nothing is lost.
pub fn prepare(edit db: Database, wanted: Lsn?, starts_over: Bool) -> Route? {
  claim if succeeds and result is some(route) { db.restore_in_progress() == route }
  claim if succeeds and result is some(route) and wanted is some(moment) { route.target == moment }

  // A restore that has begun keeps its moment and its sealed ranges, unless it's told to start
  // over.
  claim if (old db).restore_in_progress() is some(route) and not starts_over {
    retire_ranges never called and db.restore_in_progress() == route
  }

  if db.control.state is :holding(moment) and not data_file.is_lost(db) {
    data_file.check(db, moment)
    if (wanted else moment) != moment { fail Refusal.not_lost(moment) }
    return none
  }

  if db.restore_in_progress() is some(route) and not starts_over {
    if (wanted else route.target) != route.target { fail Refusal.other_target(route.target) }
    return route
  }

  begin(edit db, wanted)
}

// The moment is fixed here, so that all ranges agree on it whatever turns up in the log later.
fn begin(edit db: Database, wanted: Lsn?) -> Route {
  claim before Database.commit(_, control) {
    control.last_restore is some(plan)
      and last choose_route(_, wanted) returned found
      and plan.route == found
  }

  claim if succeeds {
    db.restore_in_progress() == result and (wanted else result.target) == result.target
  }

  route = choose_route(db, wanted)
  made = runs.sort_between(db, route.backup, route.target, runs.usual_run_size)
  sorting = effort.total(made.map(run => run.effort_to_sort()))
  retire_ranges(db)
  db.commit(Control { ..db.control, state: :restoring, last_restore: Plan { route, sorting } })
  route
}

fn choose_route(db: Database, wanted: Lsn?) -> Route {
  claim if succeeds {
    last Holdings.route_to(_, _) returned found and result == found
  }

  // The route is chosen from the files that are on disk now.
  claim before Holdings.route_to(held, moment) {
    moment == (wanted else db.control.latest)
      and moment <= db.control.latest
      and last backups.moments(_) returned backup_files
      and last log.spans(_) returned log_files
      and last runs.spans(_) returned run_files
      and held == losses.kept(
        Holdings { backups: backup_files, log: log_files, runs: run_files },
        db.losses_to(moment),
      )
  }

  latest = db.control.latest
  if (wanted else latest) > latest { fail Refusal.in_future(latest) }
  route = archive.holdings_for(db, wanted else latest).route_to(wanted else latest)
  if wanted is some(moment) and route.gap is some(gap) { fail Refusal.beyond_gap(moment, gap) }
  route
}

// Clears away what earlier restores have sealed. A range that couldn't be made again is set aside.
fn retire_ranges(db: Database) {
  claim never uses files except [files.read, aside.move, discard]

  // It only deletes a moment's ranges if the files on disk lead all the way to that moment.
  claim before discard(_, moment, _) {
    last archive.holdings_for(_, moment) returned held and held.route_to(moment).target == moment
  }

  for moment, ranges in restored.by_moment(db) {
    is_in_reach = archive.holdings_for(db, moment).route_to(moment).gap is none
    var to_discard = List<Size>(), to_set_aside = List<Text>()
    for range in ranges {
      if is_in_reach and restored.is_genuine(db, moment, range) {
        to_discard.push(range)
      } else {
        to_set_aside.push(shelves.range_name(moment, range))
      }
    }

    aside.move(db, :restored, to_set_aside)
    if is_in_reach { discard(db, moment, to_discard) }
  }
}

fn discard(db: Database, moment: Lsn, ranges: [Size]) {
  db.remove_many(:restored, ranges.map(range => shelves.range_name(moment, range)))
}

type Sources { route: Route, backup: Backup, chain: Chain }
  claim @backup.moment == @route.backup
  claim @chain.after == @route.backup and @chain.through == @route.target

fn open_sources(db: Database, route: Route) -> Sources {
  claim if succeeds { result.route == route and result.chain.layout == db.layout() }

  // It looks for a chain among all of the kept runs that are there once the rest of the log is
  // sorted.
  claim before timeline.chain(listed, _, _) {
    runs.sort_between(_, route.backup, route.target, _) returned _
      and after runs.sort_between returned _ { runs.spans called }
      and last runs.spans(_) returned found
      and listed == losses.links(found, db.losses_to(route.target))
  }

  // No run that it reads has a change that was given up on the way to its moment.
  claim before chains.open(_, chosen, _, _) {
    every link in chosen {
      db.losses_to(route.target).has(link) or every change in link.first..=link.last {
        losses.has_change(db.control.losses, route.target, change)
      }
    }
  }

  // This makes up for any run that was removed after the restore began.
  _ = runs.sort_between(db, route.backup, route.target, runs.usual_run_size)
  links = timeline.chain(runs.links_to(db, route.target), route.backup, route.target)
    else fail Refusal.archive_shrank(route.target)
  if timeline.last_backup(backups.moments(db), route.backup) != route.backup {
    fail Refusal.archive_shrank(route.target)
  }

  Sources {
    route,
    backup: backups.open(db, route.backup),
    chain: chains.open(db, links, route.backup, route.target),
  }
}

fn restore_range(db: Database, sources: Sources, turn: Turn) {
  proved require sources.chain.layout == db.layout()
  require turn.range < db.layout().range_count()

  // Each byte that's sealed is the runs' last write there, or else the backup's.
  claim before restored.seal(_, moment, sealed_range, sealed_pages, _) {
    moment == sources.route.target
      and sealed_range == turn.range
      and last Backup.read_range(_, sealed_range) returned backed_up
      and last Chain.changes_in(_, sealed_range) returned logged
      and changes.is_replay(sealed_pages, backed_up, db.layout().first_page(sealed_range), logged)
  }

  // That's what replaying the original log over the backup gives, up to the moment that's claimed.
  claim before restored.seal(_, moment, sealed_range, sealed_pages, _) {
    last Backup.read_range(_, sealed_range) returned backed_up and every all: List<Change> {
      (start, first_page) = (sources.route.backup, sealed_range * db.layout().range_pages)
      if sources.chain.is_true_to(all)
          and history.are_as_of(backed_up, all, start, db.layout(), sealed_range) {
        changes.is_replay(sealed_pages, backed_up, first_page, history.between(all, start, moment))
      }
    }
  }

  claim if succeeds { restored.seal(_, _, turn.range) returned _ }

  Turn { range, is_for_read } = turn
  var pages = sources.backup.read_range(range)
  since_backup = sources.chain.changes_in(range)
  spec backed_up = pages
  changes.apply(edit pages, db.layout().first_page(range), since_backup)
  prove every all: List<Change> {
    Route { backup, target, .. } = sources.route
    if sources.chain.is_true_to(all)
        and history.are_as_of(backed_up, all, backup, db.layout(), range) {
      changes.is_replay(
        pages,
        backed_up,
        range * db.layout().range_pages,
        history.between(all, backup, target),
      )
    }
  } by {
    history.same_as_replay(
      pages,
      backed_up,
      since_backup,
      all,
      sources.route.backup,
      sources.route.target,
      db.layout(),
      range,
    )
  }

  spent = effort.total([
    sources.backup.effort_to_read(range),
    sources.chain.effort_to_read(range),
    Effort { changes: since_backup.size },
  ])
  restored.seal(db, sources.route.target, range, pages, Receipt { effort: spent, is_for_read })
}

// Restores the ranges that aren't sealed yet, for as long as `goes_on` agrees after each one.
// Returns whether they're all sealed.
pub fn restore_pending(db: Database, route: Route, goes_on: fn(Turn) -> Bool) -> Bool {
  proved require db.restore_in_progress() == route
  claim before restored.ranges(_, moment) { moment == route.target } except [goes_on]
  claim before restored.seal(_, moment, _, _, _) { moment == route.target } except [goes_on]

  // It never restores a range that it found sealed, or one that it has restored itself.
  claim before restore_range(_, _, turn) {
    last restored.ranges(_, _) returned found and not found.has(turn.range)
  } except [goes_on]

  claim before restore_range(_, _, turn) {
    every restore_range(_, _, earlier) returned _ { earlier.range != turn.range }
  } except [goes_on]

  // It looks for requests anew before each range, after any pause.
  claim before restore_range(_, _, _) {
    after restore_range returned _ { requests.ranges called }
      and after is_to_go_on returned _ { requests.ranges called }
  } except [goes_on]

  // If a read was waiting then for an unrestored range, the next range is one that a read asked
  // for.
  claim before restore_range(_, _, turn) {
    last requests.ranges(_) returned wanted and every range in wanted {
      range >= db.layout().range_count() or is_sealed(range) or wanted.has(turn.range)
    }
  } except [goes_on]

  claim if succeeds and result {
    every range in 0..db.layout().range_count() { is_sealed(range) }
  } except [goes_on]

  var schedule = Schedule(db.layout().range_count(), restored.ranges(db, route.target))
  if schedule.next([]) is none { return true }

  sources = open_sources(db, route)
  while schedule.next(requests.ranges(db)) is some(turn) {
    invariant last restored.ranges(_, _) returned found
      and every range in found { schedule.finished.has(range) }
    invariant every restore_range(_, _, earlier) returned _ { schedule.finished.has(earlier.range) }
    invariant schedule.count == db.layout().range_count()
    invariant every range in schedule.finished { is_sealed(range) }

    restore_range(db, sources, turn)
    schedule.finish(turn.range)
    if turn.is_for_read { requests.remove(db, turn.range) }  // Its reader may have been killed.
    if not is_to_go_on(turn, goes_on) { break }
  }

  schedule.next([]) is none
}

// The range was found sealed, or has been restored since.
spec fn is_sealed(range: Int) -> Bool {
  any restored.ranges(_, _) returned found {
    any each in found { each == range }
  } or any restore_range(_, _, turn) returned _ { turn.range == range }
}

// A claim can't name the calls of a parameter, but it can name this.
fn is_to_go_on(turn: Turn, goes_on: fn(Turn) -> Bool) -> Bool { goes_on(turn) }

// Restores just this range, unless it's sealed already.
pub fn restore_one(db: Database, route: Route, range: Size) {
  proved require db.restore_in_progress() == route
  claim before restored.ranges(_, moment) { moment == route.target }
  claim before restored.seal(_, moment, sealed_range, _, _) {
    moment == route.target and sealed_range == range
  }

  claim before restore_range(_, _, turn) {
    last restored.ranges(_, _) returned found and not found.has(turn.range)
  }

  if restored.ranges(db, route.target).has(range) { return }
  restore_range(db, open_sources(db, route), Turn { range, is_for_read: true })
}

// Puts the sealed ranges together as the new data file.
pub fn finish(edit db: Database, route: Route) {
  proved require db.restore_in_progress() == route

  // The data file is given the moment of its ranges, and is claimed only once it's there.
  claim before restored.pages(_, moment, _) { moment == route.target }
  claim before Database.commit(_, control) {
    control.state == :holding(route.target) and data_file.assemble(_, route.target) returned _
  }

  data_file.assemble(db, route.target, range => restored.pages(db, route.target, range))
  db.commit(Control { ..db.control, state: :holding(route.target) })
}
