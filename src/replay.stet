// Ordinary recovery, which replays the original log over the backup in time order. It never looks
// at a run, so a restore can be checked and measured against it.
import lru
import ./backups
import ./changes { Change, Page }
import ./data_file
import ./database { Database }
import ./effort { Effort }
import ./engine
import ./log
import ./restored
import ./timeline { Route }

// A larger database is checked in parts, with one pass of the log for each.
const usual_window_bytes = 256 << 20

pub data Verdict {
  route: Route,
  checked: Size = 0,
  differing: Size = 0,
  first_differing: Size? = none,
}

// Compares the data file with a replay, or during a restore, the ranges that are sealed so far.
pub fn verify(db: Database, window_bytes: Size = usual_window_bytes) -> Verdict {
  if db.restore_in_progress() is some(route) {
    sealed = Set.of(restored.ranges(db, route.target))
    return compare(db, route, window_bytes, range => if sealed.has(range) {
      restored.pages(db, route.target, range)
    } else {
      none
    })
  }

  target = engine.data_moment(db)
  route = Route { backup: backups.last_for(db, target), target, gap: none }
  var first_damaged: Size? = none
  verdict = compare(db, route, window_bytes, range => {
    stored =
      data_file.inspect(db, target, db.layout().first_page(range), db.layout().pages_in(range))
    first_damaged = first_damaged else stored.damaged.first()
    take stored.pages
  })

  // A page with the right bytes still can't be read if its checksum is damaged.
  if verdict.differing == 0 and first_damaged is some(page) { fail data_file.DamagedPage { page } }
  verdict
}

fn compare<E>(
  db: Database,
  route: Route,
  window_bytes: Size,
  pages_of: fn(Size) -> List<Page>? fails E,
) -> Verdict {
  layout = db.layout()
  backup = backups.open(db, route.backup)
  window = window_bytes.ceil_div(layout.range_pages * layout.page_size)
  var verdict = Verdict { route }
  for start in 0..layout.range_count() by window {
    (end, first_page) = (min(start + window, layout.range_count()), layout.first_page(start))
    var replayed = List<Page>()
    for range in start..end { replayed.append(backup.read_range(range)) }
    _ = scan_log(db, route, block => changes.apply(edit replayed, first_page, block))

    for range in start..end {
      pages = pages_of(range) else continue
      for at in 0..layout.pages_in(range) {
        page = layout.first_page(range) + at
        verdict.note(page, pages[at] == replayed[page - first_page])
      }
    }
  }

  verdict
}

fn Verdict.note(edit self, page: Size, matches: Bool) {
  @checked += 1
  if matches { return }
  @differing += 1
  @first_differing = @first_differing else page
}

pub type CachePages = Size where it >= 1

pub data Measure { copying: Effort, replaying: Effort, page_fetches: Size, pages_changed: Size }

// Counts a replay's work by running the real log through a least-recently-used cache of pages.
pub fn measure(db: Database, route: Route, cache_pages: CachePages) -> Measure {
  layout = db.layout()
  backup = backups.open(db, route.backup)
  var copying = Effort { seeks: layout.range_count(), bytes_written: layout.total_bytes() }
  for range in 0..layout.range_count() {
    copying = effort.total([copying, backup.effort_to_read(range)])
  }

  var cache = lru.Lru<Size, Bool>.new(cache_pages, cache_pages), changed = Set<Size>()
  var page_fetches: Size = 0, log_blocks: Size = 0, replayed: Size = 0
  log_bytes = scan_log(db, route, block => {
    log_blocks += 1
    replayed += block.size
    for change in block {
      if cache.get(change.page) is none {
        _ = cache.put(change.page, true, weight: 1)
        changed.add(change.page)
        page_fetches += 1
      }
    }
  })

  // A page is only fetched to be changed, so each fetch is followed by a write.
  page_bytes = page_fetches * layout.page_size
  replaying = Effort {
    changes: replayed,
    seeks: log_blocks + 2 * page_fetches,
    bytes_read: log_bytes + page_bytes,
    bytes_written: page_bytes,
  }

  Measure { copying, replaying, page_fetches, pages_changed: changed.size }
}

// Passes over the changes that were given up. Returns the bytes that it read.
fn scan_log(db: Database, route: Route, visit: fn([Change])) -> Size {
  var bytes_read: Size = 0
  for kept in timeline.gaps(db.losses_to(route.target), route.backup, route.target) {
    var scan = log.scan(db, kept.first - 1, kept.last)
    while scan.next() is some(block) { visit(block) }
    bytes_read += scan.bytes_read
  }

  bytes_read
}
