// What happens at the edges of the log's blocks, which small histories never reach.
import io
import system { FakeDisk }
import ./home { Home }
import ./backups
import ./engine
import ./layout { Layout }
import ./replay
import ./restore
import ./runs

with Fs, Disk, FileInfo, FileControl = FakeDisk.new()

// Each change has a byte that no later one covers, and a byte that the next change to its page
// does. So the pages show if any change is left out, comes too soon or is out of order.
fn change_at(moment: Lsn) -> Change {
  Change { page: moment % 100, offset: moment / 100, bytes: [u8(1 + moment % 251), 255] }
}

fn changes_between(after: Lsn, through: Lsn) -> List<Change> {
  List.filled_by(through - after, i => change_at(after + 1 + i))
}

fn image_at(moment: Lsn) -> List<u8> {
  var image = List.filled(100 * 256, u8(0))
  for change in changes_between(0, moment) {
    for i, byte in change.bytes { image[change.page * 256 + change.offset + i] = byte }
  }

  image
}

fn new_session(folder: Home) -> engine.Session {
  engine.create(folder, Layout { page_size: 256, page_count: 100, range_pages: 16 })
  engine.open(folder)
}

fn scanned(db: Database, wanted: Span) -> List<Change> {
  var found = List<Change>(), parts = scan(db, wanted.first - 1, wanted.last)
  while parts.next() is some(part) { found.extend(part) }
  found
}

test "a scan gives exactly the wanted changes, from and to each side of each edge" {
  // The second file's last block is full, has one change, or lacks one.
  latest = 3 + 2 * changes_per_block + each(0, 1, -1)
  folder = home.create("db")
  var session = new_session(folder)
  _ = engine.write(edit session.db, changes_between(0, 3))
  _ = engine.write(edit session.db, changes_between(3, latest))
  _ = engine.write(edit session.db, changes_between(latest, latest + 2))

  moments =
    [3, 3 + changes_per_block, latest].flat_map(edge => [edge - 1, edge, edge + 1, edge + 2])
  for first in moments {
    for last in moments.filter(moment => moment >= first) {
      expect scanned(session.db, Span { first, last }) == changes_between(first - 1, last)
    }
  }
}

test "a scan refuses a stretch with a gap" {
  folder = home.create("db")
  var session = new_session(folder)
  for day in 0..3 {
    _ = engine.write(edit session.db, changes_between(2 * day, 2 * day + 2))
  }

  io.remove("db/log/0000000003-0000000004")
  expect scanned(session.db, Span { first: 2, last: 5 }) fails Gap {
    missing: Span { first: 3, last: 4 },
  }

  expect scanned(session.db, Span { first: 5, last: 6 }) == changes_between(4, 6)
}

// A number of changes that's within two of no blocks, one or two.
type Blocks = Int where 0 <= it <= 2
type Nudge = Int where -2 <= it <= 2
data NearEdge { blocks: Blocks, nudge: Nudge }

fn NearEdge.count(self) -> Size { (@blocks * changes_per_block + @nudge).abs() }

type Beforehand = nothing | sorted | merged

fn restore_to(edit db: Database, moment: Lsn) {
  io.remove("db/data")
  route = restore.prepare(edit db, moment, starts_over: false) else panic("the data file is lost")
  expect restore.restore_pending(db, route, _ => true)
  restore.finish(edit db, route)
  expect io.read("db/data")[..100 * 256] == image_at(moment)
  expect replay.verify(db).differing == 0
}

test "a write, a backup, a run or a restore may end at or near the edge of a block" (
  first_write: NearEdge,
  backup: NearEdge,
  run_size: NearEdge,
  beforehand: Beforehand,
  target: NearEdge,
) {
  set_time_limit(120s)
  latest = 2 * changes_per_block + 2
  folder = home.create("db")
  var session = new_session(folder)
  edit db = session.db
  _ = engine.write(edit db, changes_between(0, first_write.count()))
  _ = engine.write(edit db, changes_between(first_write.count(), latest))
  expect io.read("db/data")[..100 * 256] == image_at(latest)

  if beforehand is :sorted | :merged {
    _ = runs.sort(db, if run_size.blocks == 0 { changes_per_block / 2 } else { run_size.count() })
  }

  if beforehand is :merged { _ = runs.merge(db) }

  // A backup only falls inside a log file if it's made after a restore to that moment.
  restore_to(edit db, backup.count())
  backups.save(db, backup.count())
  restore_to(edit db, target.count())
  restore_to(edit db, latest)
}
