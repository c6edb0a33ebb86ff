// Reads pages, and checks each against its checksum.
part of data_file

pub data DamagedPage { page: Size }

pub DamagedPage is Shown {
  fn text(self) -> LogLine { "page {@page} is damaged; run repair" }
}

// It fails at the first page that's damaged.
pub fn read_pages(db: Database, moment: Lsn, first: Size, count: Size) -> List<Page> {
  Stored { pages, damaged } = inspect(db, moment, first, count)
  if damaged.first() is some(page) { fail DamagedPage { page } }
  pages
}

pub fn read_range(db: Database, moment: Lsn, range: Size) -> List<Page> {
  read_pages(db, moment, db.layout().first_page(range), db.layout().pages_in(range))
}

pub fn check_pages(db: Database, moment: Lsn) {
  for range in 0..db.layout().range_count() { _ = read_range(db, moment, range) }
}

// Pages as the file has them, sound or not, and the numbers of the damaged ones in order.
pub data Stored { pages: List<Page>, damaged: List<Size> = [] }

// The stamp is checked on each call, since an operator may put another file here at any time.
pub fn inspect(db: Database, moment: Lsn, first: Size, count: Size) -> Stored {
  opened = open(db)
  stored = read_stored(db, opened, first, count) else fail wrong_file(db, moment)
  if read_stamp(db, opened) != stamp(db, moment) { fail wrong_file(db, moment) }
  stored
}

// None if the file is too short.
fn read_stored(db: Database, opened: Opened, first: Size, count: Size) -> Stored? {
  page_size = db.layout().page_size
  contents = try opened.file.read_exact(first * page_size, count * page_size)
  pages = contents.chunks(page_size).map(page => copy page)
  kind = opened.format.checksum_kind else return Stored { pages }

  saved = try opened.file.read_exact(checksum_offset(db, first), count * checksum_size)
  var damaged = List<Size>()
  for at in 0..count {
    if kind.of_page(pages[at]) != saved.load_le32(at * checksum_size) { damaged.push(first + at) }
  }

  Stored { pages, damaged }
}
