// The live data file. Its stamp says whose moment it holds. While a write is changing it, that
// write's mark stands in place of the stamp, so that it passes for no moment.
//
//     page … page | fence | checksum of each page (4 bytes each) | stamp (16 bytes)
//
// A file that an earlier release made keeps its format until it's restored. Either it has CRCs, and
// is known by its fence, or it has no checksums, and is known by its size.
import io
import ./changes { Change, Page }
import ./checksums { PageChecksums }
import ./database { Database }
import ./log
import ./timeline { Lsn, Span }

const file_name = "data"

// A blank page's checksum is 0. So a stretch of zeros that covered a page and its checksum would
// pass, if it didn't have to cover the fence too.
table Format | fence: Str | checksum_kind: checksums.Kind? {
  unchecked  | ""         | none
  crcs       | "checksum" | :crc
  hashes     | "pagehash" | :hash
}

const fence_size = 8
const checksum_size = 4
const stamp_size = 16

// A new file's pages are joined into writes of this size. Joining a whole large range is slower.
const bytes_per_write = 256 << 10

pub data WrongFile { path: Text, moment: Lsn }

pub WrongFile is Shown {
  fn text(self) -> LogLine {
    "the file {@path} isn't this database's data file of moment {@moment}; move it away, and restore"
  }
}

pub data DamagedPage { page: Size }

pub DamagedPage is Shown {
  fn text(self) -> LogLine { "page {@page} is damaged; run repair" }
}

// Damage to the file that an unfinished restore left, which `repair` would refuse.
pub data DamagedWhileRestoring { page: Size }

pub DamagedWhileRestoring is Shown {
  fn text(self) -> LogLine {
    "page {@page} is damaged; move the data file away, and restore"
  }
}

pub data NoChecksums {}

pub NoChecksums is Shown {
  fn text(self) -> LogLine {
    "the data file has no checksums; to give it some, move it away, and restore"
  }
}

pub fn is_lost(db: Database) -> Bool { not db.home.exists(file_name) }

// The format is settled once, as the file is opened, since an operator may cut it at any time.
type Opened { file: io.File, format: Format }

fn identify(db: Database, take file: io.File) -> Opened {
  size = file.size()
  format: Format = if size == db.layout().total_bytes() + stamp_size {
    :unchecked
  } else if size == checksum_offset(db, db.layout().page_count) + stamp_size
      and has_fence(db, file, :crcs) {
    :crcs
  } else {
    :hashes
  }

  Opened { file, format }
}

fn has_fence(db: Database, file: io.File, format: Format) -> Bool {
  file.read_exact(db.layout().total_bytes(), fence_size) is some(found)
    and found == format.fence.bytes
}

fn Opened.has_checksums(self) -> Bool { @format.checksum_kind is not none }

fn open(db: Database) -> Opened { identify(db, db.home.open(file_name)) }

pub fn create_blank(db: Database) {
  opened = Opened { file: db.home.open_to_write(file_name), format: :hashes }
  opened.file.resize(0)
  opened.file.write_at(db.layout().total_bytes(), opened.format.fence)
  write_stamp(db, opened, stamp(db, 0))
}

pub fn holds(db: Database, moment: Lsn) -> Bool {
  not is_lost(db) and is_between(db, moment, moment)
}

// None if the file has the wrong size, or has lost its fence.
fn read_stamp(db: Database, opened: Opened) -> List<u8>? {
  at = stamp_offset(db, opened)
  if opened.file.size() != at + stamp_size { return none }
  if opened.has_checksums() and not has_fence(db, opened.file, opened.format) { return none }
  opened.file.read_exact(at, stamp_size)
}

// Catches a file that was cut short or padded, and an old copy that was put back.
pub fn check(db: Database, moment: Lsn) {
  if not holds(db, moment) { fail wrong_file(db, moment) }
}

// Writes a whole new file. It never writes over one, even one that turns up meanwhile, as that may
// be the only copy. A restore that was killed at its last step has left the right one.
pub fn rebuild<E>(db: Database, moment: Lsn, pages_of: fn(Size) -> List<Page> fails E) {
  if not is_lost(db) {
    for range in 0..db.layout().range_count() {
      found = read_range(db, moment, range) catch DamagedPage(damaged) {
        fail DamagedWhileRestoring { page: damaged.page }
      }

      if found != pages_of(range) { fail wrong_file(db, moment) }
    }

    return
  }

  layout = db.layout()
  db.home.assemble(file_name, write_at => {
    for range in 0..layout.range_count() {
      var first = layout.first_page(range)
      for pages in pages_of(range).chunks(bytes_per_write / layout.page_size) {
        var hashes = List<u8>()
        for page in pages { hashes.put_le32(checksums.Kind.hash.of_page(page)) }
        write_at(first * layout.page_size, pages.join([]))
        write_at(checksum_offset(db, first), hashes)
        first += pages.size
      }
    }

    write_at(layout.total_bytes(), Format.hashes.fence)
    write_at(checksum_offset(db, layout.page_count), stamp(db, moment))
  })
}

// The checksum that each page will have once these changes are made to the latest moment. It fails
// at the lowest of those pages that's damaged.
pub fn checksums_after(db: Database, to_make: [Change]) -> List<PageChecksums> {
  // The highest page goes first. Reading upward sets off the system's read-ahead, and on Linux
  // small writes to what that has cached took ten times as long.
  var by_page = List.filled_by(to_make.size, at => at)
  by_page.sort_by_int(at => -to_make[at].page)

  (opened, moment) = (open(db), db.control.latest)
  var after = List<PageChecksums>(), lowest_damaged: Size? = none
  for own in by_page.chunks_by(at => to_make[at].page) {
    page = to_make[own[0]].page
    var stored = read_stored(db, opened, page, 1) else fail wrong_file(db, moment)
    lowest_damaged = stored.damaged.first() else lowest_damaged
    for at in own { changes.apply(edit stored.pages, page, to_make[at..at + 1]) }
    after.push(PageChecksums(page, stored.pages[0]))
  }

  if read_stamp(db, opened) != stamp(db, moment) { fail wrong_file(db, moment) }
  if lowest_damaged is some(page) { fail DamagedPage { page } }
  after
}

// Copies these changes from the log. It's safe to repeat, however far an earlier try got.
pub fn redo(db: Database, span: Span) {
  // The stamp vouches for the pages, so they have to be durable first.
  claim before write_stamp(_, _, _) {
    after io.File.write_at returned _ { io.File.sync returned _ }
  }

  // No page is changed until the earlier moment's stamp has gone.
  claim before io.File.write_at(_, at, _) {
    at >= db.layout().total_bytes()
      or write_stamp(_, _, mark(db, span.last)) returned _
      or last read_stamp(_, _) returned found and found == stamp(db, span.last)
  }

  opened = open_to_change(db, span.first - 1, span.last)
  var scan = log.scan(db, span.first - 1, span.last)

  // A file that has the whole write keeps its stamp, since it may be the only copy.
  if read_stamp(db, opened) != stamp(db, span.last) { write_stamp(db, opened, mark(db, span.last)) }
  while scan.next() is some(block) {
    for change in block {
      opened.file.write_at(change.page * db.layout().page_size + change.offset, change.bytes)
    }
  }

  // A checksum that was worked out from the file now would vouch for any damage since the commit.
  if opened.format.checksum_kind is some(kind) {
    for each in db.control.new_checksums {
      checksum = each.of_kind(kind) else continue
      opened.file.write_at(checksum_offset(db, each.page), checksum.le_bytes())
    }
  }

  opened.file.sync()
  write_stamp(db, opened, stamp(db, span.last))
}

// The damaged pages from `next` up to `end`, in order. It reads a range's worth at a time and moves
// `next` past them, and stops early once it has found `enough`.
pub fn find_damaged(
  db: Database,
  moment: Lsn,
  edit next: Size,
  end: Size,
  enough: Size,
) -> List<Size> {
  require enough >= 1

  opened = open(db)
  check_mendable(db, opened, moment)
  var found = List<Size>()
  while next < end and found.size < enough {
    count = min(db.layout().range_pages, end - next)
    stored = read_stored(db, opened, next, count) else fail wrong_file(db, moment)
    found.extend(stored.damaged)
    next += count
  }

  found
}

// Writes these pages over those of them that are damaged. They're durable once it returns.
pub fn mend(db: Database, moment: Lsn, pages: Map<Size, Page>) {
  claim never uses io.File.write_at except [write_checksum, write_page]

  // It only writes a page that it found damaged, and only with what it was given for that page.
  claim before write_checksum(_, _, page, contents) {
    is_damaged(_, _, _, page) returned true and pages.get(page) is some(given) and given == contents
  }

  claim before write_page(_, _, page, contents) {
    is_damaged(_, _, _, page) returned true and pages.get(page) is some(given) and given == contents
  }

  // The right checksums have to be durable first. A wrong one, such as a zeroed or an old one,
  // could match a page that's half written.
  claim before write_page(_, _, page, _) {
    write_checksum(_, _, page) returned _
      and after write_checksum returned _ { io.File.sync returned _ }
  }

  claim if succeeds {
    every page, _ in pages {
      is_damaged(_, _, _, page) returned false or write_page(_, _, page) returned _
    }
  }

  claim if succeeds {
    after io.File.write_at returned _ { io.File.sync returned _ }
  }

  // The file is checked anew, since it may not be the one in which the damage was found.
  opened = identify(db, db.home.open_to_write(file_name, create: false))
  check_mendable(db, opened, moment)
  var damaged = List<Size>()
  for page, _ in pages {
    invariant every each, _ in pages {
      _rest.has(each) or damaged.has(each) or is_damaged(_, _, _, each) returned false
    }

    if is_damaged(db, opened, moment, page) { damaged.push(page) }
  }

  for page in damaged { write_checksum(db, opened, page, pages[page]) }
  opened.file.sync()
  for done, page in damaged {
    invariant every earlier in damaged[..done] { write_page(_, _, earlier) returned _ }

    write_page(db, opened, page, pages[page])
  }

  opened.file.sync()
}

fn check_mendable(db: Database, opened: Opened, moment: Lsn) {
  if read_stamp(db, opened) != stamp(db, moment) { fail wrong_file(db, moment) }
  if not opened.has_checksums() { fail NoChecksums {} }
}

fn is_damaged(db: Database, opened: Opened, moment: Lsn, page: Size) -> Bool {
  stored = read_stored(db, opened, page, 1) else fail wrong_file(db, moment)
  stored.damaged.has(page)
}

fn write_checksum(db: Database, opened: Opened, page: Size, contents: [u8]) {
  kind = opened.format.checksum_kind else panic("only a file with checksums is mended")
  opened.file.write_at(checksum_offset(db, page), kind.of_page(contents).le_bytes())
}

fn write_page(db: Database, opened: Opened, page: Size, contents: [u8]) {
  require contents.size == db.layout().page_size

  opened.file.write_at(page * db.layout().page_size, contents)
}

// Has the pages of moment `from` stand for moment `to`.
pub fn renumber(db: Database, from: Lsn, to: Lsn) {
  write_stamp(db, open_to_change(db, from, to), stamp(db, to))
}

fn open_to_change(db: Database, from: Lsn, to: Lsn) -> Opened {
  opened = identify(db, db.home.open_to_write(file_name))
  if not has_stamp_between(db, opened, from, to) { fail wrong_file(db, to) }
  opened
}

// Whether the file is at one of these moments, or on its way from the first to the second.
pub fn is_between(db: Database, from: Lsn, to: Lsn) -> Bool {
  opened = open(db) catch io.Error { reason: :is_folder, .. } { return false }
  has_stamp_between(db, opened, from, to)
}

// A kill may have torn the stamp, so each of its bytes may be of either moment, or of the mark.
fn has_stamp_between(db: Database, opened: Opened, from: Lsn, to: Lsn) -> Bool {
  (earlier, later) = (stamp(db, from), stamp(db, to))
  midway = if from == to { copy later } else { mark(db, to) }
  found = read_stamp(db, opened) else return false
  for i, byte in found {
    if byte != earlier[i] and byte != midway[i] and byte != later[i] { return false }
  }

  true
}

fn write_stamp(db: Database, opened: Opened, bytes: [u8]) {
  claim if succeeds {
    after io.File.write_at returned _ { io.File.sync returned _ }
  }

  opened.file.write_at(stamp_offset(db, opened), bytes)
  opened.file.sync()
}

// It fails at the first page that's damaged.
pub fn read_pages(db: Database, moment: Lsn, first: Size, count: Size) -> List<Page> {
  Stored { pages, damaged } = inspect(db, moment, first, count)
  if damaged.first() is some(page) { fail DamagedPage { page } }
  pages
}

pub fn read_range(db: Database, moment: Lsn, range: Size) -> List<Page> {
  read_pages(db, moment, db.layout().first_page(range), db.layout().pages_in(range))
}

pub fn check_pages(db: Database, moment: Lsn) {
  for range in 0..db.layout().range_count() { _ = read_range(db, moment, range) }
}

// Pages as the file has them, sound or not, and the numbers of the damaged ones in order.
pub data Stored { pages: List<Page>, damaged: List<Size> = [] }

// The stamp is checked on each call, since an operator may put another file here at any time.
pub fn inspect(db: Database, moment: Lsn, first: Size, count: Size) -> Stored {
  opened = open(db)
  stored = read_stored(db, opened, first, count) else fail wrong_file(db, moment)
  if read_stamp(db, opened) != stamp(db, moment) { fail wrong_file(db, moment) }
  stored
}

// None if the file is too short.
fn read_stored(db: Database, opened: Opened, first: Size, count: Size) -> Stored? {
  page_size = db.layout().page_size
  contents = try opened.file.read_exact(first * page_size, count * page_size)
  pages = contents.chunks(page_size).map(page => copy page)
  kind = opened.format.checksum_kind else return Stored { pages }

  saved = try opened.file.read_exact(checksum_offset(db, first), count * checksum_size)
  var damaged = List<Size>()
  for at in 0..count {
    if kind.of_page(pages[at]) != saved.load_le32(at * checksum_size) { damaged.push(first + at) }
  }

  Stored { pages, damaged }
}

fn checksum_offset(db: Database, page: Size) -> Size {
  db.layout().total_bytes() + fence_size + page * checksum_size
}

fn stamp_offset(db: Database, opened: Opened) -> Size {
  layout = db.layout()
  if opened.has_checksums() { checksum_offset(db, layout.page_count) } else { layout.total_bytes() }
}

fn wrong_file(db: Database, moment: Lsn) -> WrongFile {
  WrongFile { path: db.home.name_of(file_name), moment }
}

fn stamp(db: Database, moment: Lsn) -> List<u8> {
  concat([db.id_of(moment).le_bytes(), u64(moment).le_bytes()])
}

// The mark of the write that ends at this moment. No moment is large enough to have it as a stamp.
fn mark(db: Database, moment: Lsn) -> List<u8> { stamp(db, moment).map(byte => ~byte) }
