// The live data file: every page in order, and then a stamp that says whose moment it holds.
import file_changes
import io
import ./changes { Change, Page }
import ./database { Database }
import ./log
import ./timeline { Lsn, Span }

const file_name = "data"
const stamp_size = 16

pub data WrongFile { path: Text, moment: Lsn }

pub WrongFile is Shown {
  fn text(self) -> LogLine {
    "the file {@path} isn't this database's data file of moment {@moment}; move it away, and restore"
  }
}

pub fn is_lost(db: Database) -> Bool { not io.exists(path(db)) }

pub fn create_blank(db: Database) {
  file = io.open_to_write(path(db))
  file.resize(0)
  write_stamp(db, file, 0)
}

pub fn holds(db: Database, moment: Lsn) -> Bool {
  not is_lost(db) and read_stamp(db, io.open(path(db))) == stamp(db, moment)
}

// None if the file has the wrong size.
fn read_stamp(db: Database, file: io.File) -> List<u8>? {
  at = db.layout().total_bytes()
  if file.size() == at + stamp_size { file.read_exact(at, stamp_size) } else { none }
}

// Catches a file that was cut short or padded, and an old copy that was put back.
pub fn check(db: Database, moment: Lsn) {
  if not holds(db, moment) { fail wrong_file(db, moment) }
}

// Writes a whole new file. It never writes over one, even one that turns up meanwhile, as that may
// be the only copy. A restore that was killed at its last step has left the right one.
pub fn rebuild<E>(db: Database, moment: Lsn, pages_of: fn(Size) -> List<Page> fails E) {
  if not is_lost(db) {
    for range in 0..db.layout().range_count() {
      if read_range(db, moment, range) != pages_of(range) { fail wrong_file(db, moment) }
    }

    return
  }

  folder = io.Folder.open_to_edit(db.folder)
  options = file_changes.SaveOptions { mode: 0o666, overwrite: :nothing }
  file_changes.save_many((edit batch) => batch.stage(folder, file_name, options, add => {
    for range in 0..db.layout().range_count() {
      for page in pages_of(range) { add(page) }
    }

    add(stamp(db, moment))
  }))
}

// Copies these changes from the log. It's safe to repeat, however far an earlier try got.
pub fn redo(db: Database, span: Span) {
  // The stamp vouches for the pages, so they have to be durable first.
  claim before write_stamp(_, _, _) {
    after io.File.write_at returned _ { io.File.sync returned _ }
  }

  file = open_to_change(db, span.first - 1, span.last)
  var scan = log.scan(db, span.first - 1, span.last)
  while scan.next() is some(block) {
    for change in block {
      file.write_at(change.page * db.layout().page_size + change.offset, change.bytes)
    }
  }

  file.sync()
  write_stamp(db, file, span.last)
}

// Has the pages of moment `from` stand for moment `to`.
pub fn renumber(db: Database, from: Lsn, to: Lsn) {
  write_stamp(db, open_to_change(db, from, to), to)
}

// The file is on its way between two moments. A kill may have torn the stamp, so each of its bytes
// may be of either one.
fn open_to_change(db: Database, from: Lsn, to: Lsn) -> io.File {
  file = io.open_to_write(path(db))
  (earlier, later) = (stamp(db, from), stamp(db, to))
  found = read_stamp(db, file) else fail wrong_file(db, to)
  for i, byte in found {
    if byte != earlier[i] and byte != later[i] { fail wrong_file(db, to) }
  }

  file
}

fn write_stamp(db: Database, file: io.File, moment: Lsn) {
  file.write_at(db.layout().total_bytes(), stamp(db, moment))
  file.sync()
}

// The stamp is checked on each call, since an operator may put another file here at any time.
pub fn read_pages(db: Database, moment: Lsn, first: Size, count: Size) -> List<Page> {
  page_size = db.layout().page_size
  file = io.open(path(db))
  contents = file.read_exact(first * page_size, count * page_size) else fail wrong_file(db, moment)
  if read_stamp(db, file) != stamp(db, moment) { fail wrong_file(db, moment) }
  contents.chunks(page_size).map(page => copy page)
}

pub fn read_range(db: Database, moment: Lsn, range: Size) -> List<Page> {
  read_pages(db, moment, db.layout().first_page(range), db.layout().pages_in(range))
}

fn path(db: Database) -> Path { "{db.folder}/{file_name}" }

fn wrong_file(db: Database, moment: Lsn) -> WrongFile {
  WrongFile { path: path(db).display(), moment }
}

fn stamp(db: Database, moment: Lsn) -> List<u8> {
  concat([db.id_of(moment).le_bytes(), u64(moment).le_bytes()])
}
