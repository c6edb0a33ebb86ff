// The archived log: a sealed file for each write, with its changes in time order.
import bytes
import ./changes { Change }
import ./database { Database }
import ./sealed
import ./timeline { Lsn, Span }

// A block's key is the moment of its first change.
const changes_per_block = 4096

pub data Gap { missing: Span }

pub Gap is Shown {
  fn text(self) -> LogLine { "the log has a gap at changes {@missing}" }
}

// Saves the changes that follow the latest moment. They count once the control file says so.
pub fn append(db: Database, changes: [Change]) -> Span {
  require not changes.is_empty()

  span = Span { first: db.control.latest + 1, last: db.control.latest + changes.size }
  db.save(:log, span.file_name(), add => {
    for at in 0..changes.size by changes_per_block {
      add(span.first + at, bytes.encode(changes[at..].first_items(changes_per_block)))
    }
  })

  span
}

pub fn discard_uncommitted(db: Database) {
  for span in db.spans_on(:log) {
    if span.first > db.control.latest { db.remove(:log, span.file_name()) }
  }
}

pub fn spans(db: Database) -> List<Span> {
  db.spans_on(:log).filter(span => span.last <= db.control.latest)
}

// Passes exactly the `wanted` changes to `visit`, in time order, and returns the bytes it read.
pub fn scan<E>(db: Database, wanted: Span, visit: fn([Change]) fails E) -> Size {
  files = spans(db)
  if timeline.gaps(files, wanted.first - 1, wanted.last).first() is some(missing) {
    fail Gap { missing }
  }

  var next: Lsn = wanted.first, bytes_read: Size = 0
  for span in files {
    if span.last < next or next > wanted.last { continue }
    file = sealed.open(db.name(:log, span.file_name()))
    for key in file.keys() {
      if key + changes_per_block <= next or next > wanted.last { continue }
      block = file.read<List<Change>>(key)
      part = block[next - key..].first_items(wanted.last + 1 - next)
      visit(part)
      next += part.size
      bytes_read += file.effort_to_read(key).bytes_read
    }
  }

  bytes_read
}
