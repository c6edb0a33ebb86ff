// Where things lie in the data file.
//
//     page … page | fence | checksum of each page (4 bytes each) | stamp (16 bytes)
//
// A file that an earlier release made keeps its format until it's restored. Either it has CRCs, and
// is known by its fence, or it has no checksums, and is known by its size.
part of data_file

// A blank page's checksum is 0. So a stretch of zeros that covered a page and its checksum would
// pass, if it didn't have to cover the fence too.
table Format | fence: Str | checksum_kind: checksums.Kind? {
  unchecked  | ""         | none
  crcs       | "checksum" | :crc
  hashes     | "pagehash" | :hash
}

const fence_size = 8
const checksum_size = 4
const stamp_size = 16

// The format is settled once, as the file is opened, since an operator may cut it at any time.
type Opened { file: io.File, format: Format }

fn open(db: Database) -> Opened { identify(db, db.home.open(file_name)) }

fn identify(db: Database, take file: io.File) -> Opened {
  size = file.size()
  format: Format = if size == db.layout().total_bytes() + stamp_size {
    :unchecked
  } else if size == checksum_offset(db, db.layout().page_count) + stamp_size
      and has_fence(db, file, :crcs) {
    :crcs
  } else {
    :hashes
  }

  Opened { file, format }
}

fn has_fence(db: Database, file: io.File, format: Format) -> Bool {
  file.read_exact(db.layout().total_bytes(), fence_size) is some(found)
    and found == format.fence.bytes
}

fn Opened.has_checksums(self) -> Bool { @format.checksum_kind is not none }

fn checksum_offset(db: Database, page: Size) -> Size {
  db.layout().total_bytes() + fence_size + page * checksum_size
}

fn stamp_offset(db: Database, opened: Opened) -> Size {
  layout = db.layout()
  if opened.has_checksums() { checksum_offset(db, layout.page_count) } else { layout.total_bytes() }
}
