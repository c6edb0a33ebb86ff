// The live data file: every page in order, and then a stamp that says whose moment it holds.
import io
import ./changes { Change, Page }
import ./database { Database }
import ./log
import ./timeline { Lsn, Span }

pub data WrongFile { path: Text, moment: Lsn }

pub WrongFile is Shown {
  fn text(self) -> LogLine {
    "the file {@path} isn't this database's data file of moment {@moment}; move it away, and restore"
  }
}

pub fn is_lost(db: Database) -> Bool { not io.exists(path(db)) }

pub fn create_blank(db: Database) {
  file = io.open_to_write(path(db))
  file.resize(0)
  write_stamp(db, file, 0)
}

pub fn holds(db: Database, moment: Lsn) -> Bool {
  expected = stamp(db, moment)
  not is_lost(db)
    and io.open(path(db)).read_exact(db.layout().total_bytes(), expected.size) == expected
}

// Catches a file that was cut short, and an old copy that was put back.
pub fn check(db: Database, moment: Lsn) {
  if not holds(db, moment) { fail WrongFile { path: path(db).display(), moment } }
}

// Writes a whole new file. One of another moment is never written over, as it may be the only copy.
pub fn rebuild<E>(db: Database, moment: Lsn, pages_of: fn(Size) -> List<Page> fails E) {
  if not is_lost(db) { check(db, moment) }
  io.save_with(path(db), add => {
    for range in 0..db.layout().range_count() {
      for page in pages_of(range) { add(page) }
    }

    add(stamp(db, moment))
  })
}

// Copies these changes from the log. It's safe to repeat, however far an earlier try got.
pub fn redo(db: Database, span: Span) {
  // The stamp vouches for the pages, so they have to be durable first.
  claim before write_stamp(_, _, _) {
    after io.File.write_at returned _ { io.File.sync returned _ }
  }

  file = open_to_change(db, span.first - 1, span.last)
  var scan = log.scan(db, span.first - 1, span.last)
  while scan.next() is some(block) {
    for change in block {
      file.write_at(change.page * db.layout().page_size + change.offset, change.bytes)
    }
  }

  file.sync()
  write_stamp(db, file, span.last)
}

// Has the pages of moment `from` stand for moment `to`.
pub fn renumber(db: Database, from: Lsn, to: Lsn) {
  write_stamp(db, open_to_change(db, from, to), to)
}

// The file is on its way between two moments. A kill may have torn the stamp, so each of its bytes
// may be of either one.
fn open_to_change(db: Database, from: Lsn, to: Lsn) -> io.File {
  (file, at) = (io.open_to_write(path(db)), db.layout().total_bytes())
  (earlier, later) = (stamp(db, from), stamp(db, to))
  wrong = WrongFile { path: path(db).display(), moment: to }
  if file.size() != at + later.size { fail wrong }
  found = file.read_exact(at, later.size) else fail wrong
  for i, byte in found {
    if byte != earlier[i] and byte != later[i] { fail wrong }
  }

  file
}

fn write_stamp(db: Database, file: io.File, moment: Lsn) {
  file.write_at(db.layout().total_bytes(), stamp(db, moment))
  file.sync()
}

pub fn read_pages(db: Database, first: Size, count: Size) -> List<Page> {
  page_size = db.layout().page_size
  file = io.open(path(db))
  contents = file.read_exact(first * page_size, count * page_size) else fail file.error(:changed)
  contents.chunks(page_size).map(page => copy page)
}

pub fn read_range(db: Database, range: Size) -> List<Page> {
  read_pages(db, db.layout().first_page(range), db.layout().pages_in(range))
}

fn path(db: Database) -> Path { "{db.folder}/data" }

fn stamp(db: Database, moment: Lsn) -> List<u8> {
  concat([db.control.id.le_bytes(), u64(moment).le_bytes()])
}
