// Ordinary recovery, which replays the original log over the backup in time order. It never looks
// at a run, so a restore can be checked against it.
import ./backups
import ./changes { Change, Page }
import ./data_file
import ./database { Database }
import ./engine
import ./log
import ./restored
import ./timeline { Route, Span }

// A larger database is checked in parts, with one pass of the log for each.
const usual_window_bytes = 256 << 20

pub data Verdict {
  route: Route,
  checked: Size = 0,
  differing: Size = 0,
  first_differing: Size? = none,
}

// Compares the data file with a replay, or during a restore, the ranges that are sealed so far.
pub fn verify(db: Database, window_bytes: Size = usual_window_bytes) -> Verdict {
  if db.restore_in_progress() is some(route) {
    sealed = Set.of(restored.ranges(db, route.target))
    return compare(db, route, window_bytes, range => if sealed.has(range) {
      restored.pages(db, route.target, range)
    } else {
      none
    })
  }

  target = engine.data_moment(db)
  route = Route { backup: timeline.last_backup(backups.moments(db), target), target, gap: none }
  compare(db, route, window_bytes, range => data_file.read_range(db, range))
}

fn compare<E>(
  db: Database,
  route: Route,
  window_bytes: Size,
  pages_of: fn(Size) -> List<Page>? fails E,
) -> Verdict {
  layout = db.layout()
  backup = backups.open(db, route.backup)
  window = window_bytes.ceil_div(layout.range_pages * layout.page_size)
  var verdict = Verdict { route }
  for start in 0..layout.range_count() by window {
    (end, first_page) = (min(start + window, layout.range_count()), layout.first_page(start))
    var replayed = List<Page>()
    for range in start..end { replayed.append(backup.read_range(range)) }
    _ = scan_log(db, route, block => changes.apply(edit replayed, first_page, block))

    for range in start..end {
      pages = pages_of(range) else continue
      for at in 0..layout.pages_in(range) {
        page = layout.first_page(range) + at
        verdict.note(page, pages[at] == replayed[page - first_page])
      }
    }
  }

  verdict
}

fn Verdict.note(edit self, page: Size, matches: Bool) {
  @checked += 1
  if matches { return }
  @differing += 1
  @first_differing = @first_differing else page
}

// Returns the bytes that it read.
fn scan_log(db: Database, route: Route, visit: fn([Change])) -> Size {
  if route.backup == route.target { return 0 }
  log.scan(db, Span { first: route.backup + 1, last: route.target }, visit)
}
