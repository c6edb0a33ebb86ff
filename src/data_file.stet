// The live data file, and the making of a whole new one. Each of its other jobs has a part in
// data_file/. They're one module so that no other code can get at the file unchecked.
part data_file/format, data_file/stamps, data_file/reading, data_file/redoing, data_file/mending

import io
import ./changes { Change, Page }
import ./checksums { PageChecksums }
import ./database { Database }
import ./log
import ./timeline { Lsn }

const file_name = "data"

// A new file's pages are joined into writes of this size. Joining a whole large range is slower.
const bytes_per_write = 256 << 10

// Damage to the file that an unfinished restore left, which `repair` would refuse.
pub data DamagedWhileRestoring { page: Size }

pub DamagedWhileRestoring is Shown {
  fn text(self) -> LogLine {
    "page {@page} is damaged; move the data file away, and restore"
  }
}

pub fn is_lost(db: Database) -> Bool { not db.home.exists(file_name) }

pub fn create_blank(db: Database) {
  opened = Opened { file: db.home.open_to_write(file_name), format: :hashes }
  opened.file.resize(0)
  opened.file.write_at(db.layout().total_bytes(), opened.format.fence)
  write_stamp(db, opened, stamp(db, 0))
}

// Writes a whole new file. It never writes over one, even one that turns up meanwhile, as that may
// be the only copy. A restore that was killed at its last step has left the right one.
pub fn assemble<E>(db: Database, moment: Lsn, pages_of: fn(Size) -> List<Page> fails E) {
  if not is_lost(db) {
    for range in 0..db.layout().range_count() {
      found = read_range(db, moment, range) catch DamagedPage(damaged) {
        fail DamagedWhileRestoring { page: damaged.page }
      }

      if found != pages_of(range) { fail wrong_file(db, moment) }
    }

    return
  }

  layout = db.layout()
  db.home.assemble(file_name, write_at => {
    for range in 0..layout.range_count() {
      var first = layout.first_page(range)
      for pages in pages_of(range).chunks(bytes_per_write / layout.page_size) {
        var hashes = List<u8>()
        for page in pages { hashes.put_le32(checksums.Kind.hash.of_page(page)) }
        write_at(first * layout.page_size, pages.join([]))
        write_at(checksum_offset(db, first), hashes)
        first += pages.size
      }
    }

    write_at(layout.total_bytes(), Format.hashes.fence)
    write_at(checksum_offset(db, layout.page_count), stamp(db, moment))
  })
}
