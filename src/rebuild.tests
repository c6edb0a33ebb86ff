import io
import random
import system { FakeDisk }
import ./home { Home }
import ./engine
import ./runs
import ./timeline { Span }
import ./workload

with Fs, Disk, FileInfo, FileControl = FakeDisk.new()

const small = Layout { page_size: 8, page_count: 10, range_pages: 3 }

// Four writes of five changes, with a backup after the first. Returns the changes too.
fn make_history(folder: Home, seed: Int) -> (Database, List<Change>) {
  engine.create(folder, small)
  var session = engine.open(folder), rng = random.new(seed), made = List<Change>()
  for day in 0..4 {
    today = workload.day(edit rng, small, 5)
    moment = engine.write(edit session.db, today)
    if day == 0 { backups.save(session.db, moment) }
    made.append(today)
  }

  (session.db, made)
}

type PageNumber = Int where 0 <= it < 10
type PastMoment = Int where 0 <= it <= 20

test "pages are rebuilt to any moment, whichever stretches of the log are sorted" (
  seed: Int,
  moment: PastMoment,
  wanted: List<PageNumber>,
  stretches: [(PastMoment, PastMoment); 3],
) {
  folder = home.create("db")
  (db, made) = make_history(folder, seed)
  for (after, through) in stretches { _ = runs.sort_between(db, after, through, 7) }

  var image = List.filled(80, u8(0))
  for change in made[..moment] {
    for i, byte in change.bytes { image[change.page * 8 + change.offset + i] = byte }
  }

  expect pages(db, moment, wanted.map(page => Size(page))).pages
    == Map.of(wanted, page => (Size(page), copy image[page * 8..][..8]))
}

test "the log is read once, and so is each range of the backup that has a wanted page" {
  folder = home.create("db")
  (db, _) = make_history(folder, 1)
  expect pages(db, 20, [0]).effort.seeks == 2
  expect pages(db, 20, [0, 1, 2]).effort == pages(db, 20, [0]).effort
  expect pages(db, 20, [0, 1, 4, 9]).effort.seeks == 4
}

test "a gap only matters to the moments beyond it" {
  folder = home.create("db")
  (db, _) = make_history(folder, 1)
  io.remove("db/log/0000000011-0000000015")
  expect pages(db, 10, [0]).pages.has(0)
  expect pages(db, 20, [0]) fails log.Gap { missing: Span { first: 11, last: 15 } }
}
