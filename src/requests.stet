// How a read tells a restore in another process which range it's waiting for: by an empty file in
// wanted/. These only affect the order of the work, so they needn't be durable.
import io
import ./database { Database }

pub fn add(db: Database, range: Size) {
  if io.exists(path(db, range)) { return }
  io.make_folders(folder(db), durable: false)
  io.open_to_write(path(db, range), durable: false).close()
}

pub fn remove(db: Database, range: Size) { io.remove(path(db, range), durable: false) }

pub fn ranges(db: Database) -> List<Size> {
  names = io.list_names(folder(db)) catch io.Error { reason: :missing, .. } { [] }
  names.filter_map(name => Size.of(try name.parse_digits(10))).sorted()
}

fn folder(db: Database) -> Path { "{db.folder}/wanted" }

fn path(db: Database, range: Size) -> Path { "{folder(db)}/{range}" }
