// Mending pages in place. They're large enough for a power cut to tear a write to one.
import system { FakeDisk }
import ./home { Home }
import ./engine
import ./layout { Layout }

with Fs, Disk, FileInfo, FileControl = FakeDisk.new()

const page_size = 1024

// At moment 1, page 1 is blank but for its last byte. Returns a copy of the sound file too.
fn make_database(folder: Home) -> (Database, List<u8>) {
  engine.create(folder, Layout { page_size, page_count: 3, range_pages: 2 })
  var session = engine.open(folder)
  _ = engine.write(edit session.db, [Change { page: 1, offset: page_size - 1, bytes: "!".bytes }])
  (session.db, io.read("db/data"))
}

fn overwrite(at: Size, bytes: [u8]) {
  file = io.open_to_write("db/data")
  file.write_at(at, bytes)
  file.sync()
}

fn mend_page_one(db: Database, sound: [u8]) {
  mend(db, 1, Map.of_pairs([(Size(1), copy sound[page_size..][..page_size])]))
}

test "only the damaged pages are written, whatever is handed over" {
  folder = home.create("db")
  (db, sound) = make_database(folder)
  overwrite(each(page_size, 2 * page_size - 1, checksum_offset(db, 1)), "?")
  var pages = Map<Size, Page>()
  for page in 0..3 { pages[page] = sound[page_size..][..page_size] }
  mend(db, 1, pages)
  Disk.restart(0)
  expect io.read("db/data") == sound
}

test "a half-written page doesn't pass for a blank one, even if its checksum was zeroed" {
  folder = home.create("db")
  (db, sound) = make_database(folder)

  // The page would be blank if just its first half were put right.
  overwrite(page_size, concat(["?", List.filled(page_size - 1, u8(0))]))
  overwrite(checksum_offset(db, 1), [0, 0, 0, 0])
  Disk.power_loss_after = each(0..=4)
  mend_page_one(db, sound) catch _ {}
  Disk.restart(each(0..40))
  reopened = home.open("db")
  expect io.read("db/data") == sound or inspect(database.load(reopened), 1, 0, 3).damaged == [1]
}

test "a second try doesn't rely on a checksum whose sync failed" {
  folder = home.create("db")
  (db, sound) = make_database(folder)
  for at in [page_size, checksum_offset(db, 1)] { overwrite(at, "????") }
  Disk.failing_syncs = 1
  expect mend_page_one(db, sound) fails io.Error { .. }
  mend_page_one(db, sound)
  Disk.restart(0)
  expect io.read("db/data") == sound
}

test "a file that has gone isn't made again, and one that took its place is left alone" {
  folder = home.create("db")
  (db, sound) = make_database(folder)
  io.remove("db/data")
  expect mend_page_one(db, sound) fails io.Error { reason: :missing, .. }
  expect is_lost(db)

  junk = List.filled(3 * page_size, u8('?'))
  of_another_moment = concat([junk, sound[junk.size..sound.size - stamp_size], stamp(db, 0)])
  io.save("db/data", of_another_moment)
  expect mend_page_one(db, sound) fails WrongFile { .. }
  expect io.read("db/data") == of_another_moment

  without_checksums = junk + stamp(db, 1)
  io.save("db/data", without_checksums)
  expect mend_page_one(db, sound) fails NoChecksums {}
  expect io.read("db/data") == without_checksums
}
