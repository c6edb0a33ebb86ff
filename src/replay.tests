import io
import random
import system { FakeDisk }
import ./home
import ./layout { Layout }
import ./workload

with Fs, Disk, FileInfo, FileControl = FakeDisk.new()

test "a wrong byte is found on any page, whatever the window" {
  layout = Layout { page_size: 8, page_count: 10, range_pages: 3 }
  folder = home.create("db")
  engine.create(folder, layout)
  var session = engine.open(folder), rng = random.new(1)
  _ = engine.write(edit session.db, workload.day(edit rng, layout, 50))
  (window_bytes, page) = (each(1, 48, 1000), each(0..10))
  expect verify(session.db, window_bytes) is Verdict { checked: 10, differing: 0, .. }

  io.open_to_write("db/data").write_at(page * 8 + 7, "?")
  verdict = verify(session.db, window_bytes)
  expect verdict.differing == 1 and verdict.first_differing == page
}
