// Finds damaged pages, and writes sound ones over them.
part of data_file

pub data NoChecksums {}

pub NoChecksums is Shown {
  fn text(self) -> LogLine {
    "the data file has no checksums; to give it some, move it away, and restore"
  }
}

// The damaged pages from `next` up to `end`, in order. It reads a range's worth at a time and moves
// `next` past them, and stops early once it has found `enough`.
pub fn find_damaged(
  db: Database,
  moment: Lsn,
  edit next: Size,
  end: Size,
  enough: Size,
) -> List<Size> {
  require enough >= 1

  opened = open(db)
  check_mendable(db, opened, moment)
  var found = List<Size>()
  while next < end and found.size < enough {
    count = min(db.layout().range_pages, end - next)
    stored = read_stored(db, opened, next, count) else fail wrong_file(db, moment)
    found.extend(stored.damaged)
    next += count
  }

  found
}

// Writes these pages over those of them that are damaged. They're durable once it returns.
pub fn mend(db: Database, moment: Lsn, pages: Map<Size, Page>) {
  claim never uses io.File.write_at except [write_checksum, write_page]

  // It only writes a page that it found damaged, and only with what it was given for that page.
  claim before write_checksum(_, _, page, contents) {
    is_damaged(_, _, _, page) returned true and pages.get(page) is some(given) and given == contents
  }

  claim before write_page(_, _, page, contents) {
    is_damaged(_, _, _, page) returned true and pages.get(page) is some(given) and given == contents
  }

  // The right checksums have to be durable first. A wrong one, such as a zeroed or an old one,
  // could match a page that's half written.
  claim before write_page(_, _, page, _) {
    write_checksum(_, _, page) returned _
      and after write_checksum returned _ { io.File.sync returned _ }
  }

  claim if succeeds {
    every page, _ in pages {
      is_damaged(_, _, _, page) returned false or write_page(_, _, page) returned _
    }
  }

  claim if succeeds {
    after io.File.write_at returned _ { io.File.sync returned _ }
  }

  // The file is checked anew, since it may not be the one in which the damage was found.
  opened = identify(db, db.home.open_to_write(file_name, create: false))
  check_mendable(db, opened, moment)
  var damaged = List<Size>()
  for page, _ in pages {
    invariant every each, _ in pages {
      _rest.has(each) or damaged.has(each) or is_damaged(_, _, _, each) returned false
    }

    if is_damaged(db, opened, moment, page) { damaged.push(page) }
  }

  for page in damaged { write_checksum(db, opened, page, pages[page]) }
  opened.file.sync()
  for done, page in damaged {
    invariant every earlier in damaged[..done] { write_page(_, _, earlier) returned _ }

    write_page(db, opened, page, pages[page])
  }

  opened.file.sync()
}

fn check_mendable(db: Database, opened: Opened, moment: Lsn) {
  if read_stamp(db, opened) != stamp(db, moment) { fail wrong_file(db, moment) }
  if not opened.has_checksums() { fail NoChecksums {} }
}

fn is_damaged(db: Database, opened: Opened, moment: Lsn, page: Size) -> Bool {
  stored = read_stored(db, opened, page, 1) else fail wrong_file(db, moment)
  stored.damaged.has(page)
}

fn write_checksum(db: Database, opened: Opened, page: Size, contents: [u8]) {
  kind = opened.format.checksum_kind else panic("only a file with checksums is mended")
  opened.file.write_at(checksum_offset(db, page), kind.of_page(contents).le_bytes())
}

fn write_page(db: Database, opened: Opened, page: Size, contents: [u8]) {
  require contents.size == db.layout().page_size

  opened.file.write_at(page * db.layout().page_size, contents)
}
