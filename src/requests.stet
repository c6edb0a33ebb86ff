// How a read tells a restore in another process which range it's waiting for: by an empty file in
// wanted/. These only affect the order of the work, so they needn't be durable.
import ./database { Database }

const folder = "wanted"

pub fn add(db: Database, range: Size) {
  if db.home.exists(path(range)) { return }
  db.home.make_folder(folder, durable: false)
  db.home.open_to_write(path(range), durable: false).close()
}

pub fn remove(db: Database, range: Size) { db.home.remove(path(range), durable: false) }

pub fn ranges(db: Database) -> List<Size> {
  db.home.list(folder).filter_map(name => Size.of(try name.parse_digits(10))).sorted()
}

fn path(range: Size) -> Text { "{folder}/{range}" }
