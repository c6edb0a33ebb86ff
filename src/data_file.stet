// The live data file: every page in order, and then a stamp that says whose moment it holds.
import io
import ./database { Database }
import ./timeline { Lsn }

pub data WrongFile { path: Text, moment: Lsn }

pub WrongFile is Shown {
  fn text(self) -> LogLine {
    "the file {@path} isn't this database's data file of moment {@moment}; remove it, and then restore"
  }
}

pub fn is_lost(db: Database) -> Bool { not io.exists(path(db)) }

pub fn create_blank(db: Database) {
  file = io.open_to_write(path(db))
  file.resize(0)
  file.write_at(db.layout().total_bytes(), stamp(db, 0))
  file.sync()
}

// Catches a file that was cut short, and an old copy that was put back.
pub fn check(db: Database, moment: Lsn) {
  expected = stamp(db, moment)
  if io.open(path(db)).read_exact(db.layout().total_bytes(), expected.size) != expected {
    fail WrongFile { path: path(db).display(), moment }
  }
}

fn path(db: Database) -> Path { "{db.folder}/data" }

fn stamp(db: Database, moment: Lsn) -> List<u8> {
  concat([db.control.id.le_bytes(), u64(moment).le_bytes()])
}
