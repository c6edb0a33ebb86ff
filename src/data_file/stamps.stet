// The stamp says whose moment the file holds. While a write is changing the file, that write's mark
// stands in place of the stamp, so that it passes for no moment.
part of data_file

pub data WrongFile { path: Text, moment: Lsn }

pub WrongFile is Shown {
  fn text(self) -> LogLine {
    "the file {@path} isn't this database's data file of moment {@moment}; move it away, and restore"
  }
}

fn wrong_file(db: Database, moment: Lsn) -> WrongFile {
  WrongFile { path: db.home.name_of(file_name), moment }
}

fn stamp(db: Database, moment: Lsn) -> List<u8> {
  concat([db.id_of(moment).le_bytes(), u64(moment).le_bytes()])
}

// The mark of the write that ends at this moment. No moment is large enough to have it as a stamp.
fn mark(db: Database, moment: Lsn) -> List<u8> { stamp(db, moment).map(byte => ~byte) }

// None if the file has the wrong size, or has lost its fence.
fn read_stamp(db: Database, opened: Opened) -> List<u8>? {
  at = stamp_offset(db, opened)
  if opened.file.size() != at + stamp_size { return none }
  if opened.has_checksums() and not has_fence(db, opened.file, opened.format) { return none }
  opened.file.read_exact(at, stamp_size)
}

// Like `read_stamp`, and none too if a folder is in the file's place.
fn find_stamp(db: Database) -> List<u8>? {
  opened = open(db) catch io.Error { reason: :is_folder, .. } { return none }
  read_stamp(db, opened)
}

fn write_stamp(db: Database, opened: Opened, bytes: [u8]) {
  claim if succeeds {
    after io.File.write_at returned _ { io.File.sync returned _ }
  }

  opened.file.write_at(stamp_offset(db, opened), bytes)
  opened.file.sync()
}

// It fails if the file is missing.
pub fn is_at(db: Database, moment: Lsn) -> Bool { find_stamp(db) == stamp(db, moment) }

pub fn holds(db: Database, moment: Lsn) -> Bool { not is_lost(db) and is_at(db, moment) }

// Catches a file that was cut short or padded, and an old copy that was put back.
pub fn check(db: Database, moment: Lsn) {
  if not holds(db, moment) { fail wrong_file(db, moment) }
}

// A write or an accepted loss takes the file from one moment to a later one.
pub data Move { from: Lsn, to: Lsn } where from < to

// Whether the file is at either end of the move, or on its way. It fails if the file is missing.
pub fn is_within(db: Database, move: Move) -> Bool { move.allows(db, find_stamp(db)) }

// A kill may have torn the stamp, so each of its bytes may be of either moment, or of the mark.
fn Move.allows(self, db: Database, found: List<u8>?) -> Bool {
  (earlier, midway, later) = (stamp(db, @from), mark(db, @to), stamp(db, @to))
  bytes = found else return false
  for i, byte in bytes {
    if byte != earlier[i] and byte != midway[i] and byte != later[i] { return false }
  }

  true
}
