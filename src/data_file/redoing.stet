// Takes the file on to the moment that a write or an accepted loss has committed.
part of data_file

// The checksum that each page will have once these changes are made to the latest moment. It fails
// at the lowest of those pages that's damaged.
pub fn checksums_after(db: Database, to_make: [Change]) -> List<PageChecksums> {
  // The highest page goes first. Reading upward sets off the system's read-ahead, and on Linux
  // small writes to what that has cached took ten times as long.
  var by_page = List.filled_by(to_make.size, at => at)
  by_page.sort_by_int(at => -to_make[at].page)

  (opened, moment) = (open(db), db.control.latest)
  var after = List<PageChecksums>(), lowest_damaged: Size? = none
  for own in by_page.chunks_by(at => to_make[at].page) {
    page = to_make[own[0]].page
    var stored = read_stored(db, opened, page, 1) else fail wrong_file(db, moment)
    lowest_damaged = stored.damaged.first() else lowest_damaged
    for at in own { changes.apply(edit stored.pages, page, to_make[at..at + 1]) }
    after.push(PageChecksums(page, stored.pages[0]))
  }

  if read_stamp(db, opened) != stamp(db, moment) { fail wrong_file(db, moment) }
  if lowest_damaged is some(page) { fail DamagedPage { page } }
  after
}

// Copies a write's changes from the log. It's safe to repeat, however far an earlier try got.
pub fn redo(db: Database, move: Move) {
  // The stamp vouches for the pages, so they have to be durable first.
  claim before write_stamp(_, _, _) {
    after io.File.write_at returned _ { io.File.sync returned _ }
  }

  // No page is changed until the earlier moment's stamp has gone.
  claim before io.File.write_at(_, at, _) {
    at >= db.layout().total_bytes()
      or write_stamp(_, _, mark(db, move.to)) returned _
      or last read_stamp(_, _) returned found and found == stamp(db, move.to)
  }

  opened = open_to_change(db, move)
  var scan = log.scan(db, move.from, move.to)

  // A file that has the whole write keeps its stamp, since it may be the only copy.
  if read_stamp(db, opened) != stamp(db, move.to) { write_stamp(db, opened, mark(db, move.to)) }
  while scan.next() is some(block) {
    for change in block {
      opened.file.write_at(change.page * db.layout().page_size + change.offset, change.bytes)
    }
  }

  // A checksum that was worked out from the file now would vouch for any damage since the commit.
  if opened.format.checksum_kind is some(kind) {
    for each in db.control.new_checksums {
      checksum = each.of_kind(kind) else continue
      opened.file.write_at(checksum_offset(db, each.page), checksum.le_bytes())
    }
  }

  opened.file.sync()
  write_stamp(db, opened, stamp(db, move.to))
}

// Has the earlier moment's pages stand for the later one.
pub fn renumber(db: Database, move: Move) {
  write_stamp(db, open_to_change(db, move), stamp(db, move.to))
}

fn open_to_change(db: Database, move: Move) -> Opened {
  opened = identify(db, db.home.open_to_write(file_name))
  if not move.allows(db, read_stamp(db, opened)) { fail wrong_file(db, move.to) }
  opened
}
