// What the next command does with the data file that it finds after an unfinished one.
import system { FakeDisk }
import ./restore

with Fs, Disk, FileInfo, FileControl = FakeDisk.new()

const small = Layout { page_size: 8, page_count: 10, range_pages: 3 }

fn write_all(changes: [Change]) {
  folder = home.open("db")
  var session = open(folder)
  _ = write(edit session.db, changes)
}

fn write_page(page: Size, text: Str) { write_all([Change { page, offset: 0, bytes: text.bytes }]) }

fn restore_to(moment: Lsn) {
  io.remove("db/data")
  folder = home.open("db")
  var session = open(folder)
  route = restore.prepare(edit session.db, moment, starts_over: false) else panic("it's lost")
  expect restore.restore_pending(session.db, route, _ => true)
  restore.finish(edit session.db, route)
}

// The disk fails one of the changes that `work` makes, and each is tried.
fn interrupt<E>(work: fn() fails E) {
  Fs.failing_changes = [each(0..30)]
  work() catch _ {}
  Fs.failing_changes = []
}

fn latest() -> Lsn {
  folder = home.open("db")
  database.load(folder).control.latest
}

fn moment_found() -> Lsn { data_moment(open(home.open("db")).db) }

fn expect_refused(wrong_file: [u8]) {
  io.save("db/data", wrong_file)
  expect moment_found() fails data_file.WrongFile { .. }
  expect io.read("db/data") == wrong_file
}

test "an unfinished write isn't finished in an old copy, or in another database's file" {
  create(home.create("db"), small)
  create(home.create("other"), small)
  wrong_file = if each(true, false) { io.read("db/data") } else { io.read("other/data") }
  write_page(0, "first")
  interrupt(() => write_page(1, "second"))
  expect_refused(wrong_file)

  restore_to(latest())
  expect io.read("db/data").starts_with("first")
}

test "a lost data file that turns up during accept-loss never passes for the restored one" {
  create(home.create("db"), small)
  write_page(0, "kept")
  write_page(0, "given up")
  lost_file = io.read("db/data")
  restore_to(1)
  interrupt(() => {
    folder = home.open("db")
    var session = open(folder)
    _ = accept_loss(edit session.db)
  })

  if latest() == 3 {
    expect_refused(lost_file)
  } else {
    io.save("db/data", lost_file)
    expect moment_found() == 2
  }
}

test "an unfinished write is finished even if its stamp is torn" {
  create(home.create("db"), small)
  folder = home.open("db")
  var session = open(folder)
  change = Change { page: 0, offset: 0, bytes: "a".bytes }
  _ = write(edit session.db, List.filled(0x1ff, change))
  unfinished = [Change { ..change, bytes: "b".bytes }]
  new_checksums = data_file.checksums_after(session.db, unfinished)
  span = log.append(session.db, unfinished)
  session.db.commit(Control {
    ..session.db.control,
    latest: 0x200,
    state: :writing(span),
    new_checksums,
  })

  // The moment's low byte comes first, after 128 bytes of pages and checksums, and 8 of its id.
  io.open_to_write("db/data").write_at(136, [each(0xff, 0), each(1, 2)])
  catch_up(edit session.db)
  expect data_moment(session.db) == 0x200 and io.read("db/data").starts_with("b")
}

test "an old copy isn't taken for a torn stamp, whatever its moment" {
  create(home.create("db"), small)
  change = Change { page: 0, offset: 0, bytes: "a".bytes }
  write_all(List.filled(0x1ff, change))

  // 0x100 has the low byte of 0x200, and the high byte of 0x1ff.
  restore_to(each(0..0x1ff))
  stale = io.read("db/data")
  restore_to(0x1ff)
  write_all([change])
  folder = home.open("db")
  var db = database.load(folder)
  db.commit(Control { ..db.control, state: :writing(Span { first: 0x200, last: 0x200 }) })
  expect_refused(stale)
}

test "an unfinished write isn't finished in a file that's cut short" {
  create(home.create("db"), small)
  whole = io.read("db/data")
  interrupt(() => write_page(1, "first"))
  expect_refused(whole[..each(0, 80, 96, whole.size - 1)])
}

test "a write counts exactly if it succeeds, whatever the data file's size and stamp" {
  create(home.create("db"), small)
  whole = io.read("db/data")
  file = io.open_to_write("db/data")
  if each(true, false) { file.resize(each(0..170)) } else { file.write_at(each(80..170), [0]) }

  if io.read("db/data") == whole {
    write_page(0, "first")
    expect latest() == 1
  } else {
    expect write_page(0, "first") fails data_file.WrongFile { .. }
    expect latest() == 0
  }
}
