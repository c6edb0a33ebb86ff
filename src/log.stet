// The archived log: a sealed file for each write, with its changes in time order.
import bytes
import io
import ./changes { Change }
import ./database { Database }
import ./history { follow }
import ./sealed
import ./shelves
import ./timeline { Lsn, Span }

// A block's key is the moment of its first change.
const changes_per_block = 4096

pub data Gap { missing: Span }

pub Gap is Shown {
  fn text(self) -> LogLine { "the log has a gap at changes {@missing}" }
}

// A killed write's moments are given out again, so its file must not come back from a copy.
pub data Overlap { earlier: Span, later: Span }

pub Overlap is Shown {
  fn text(self) -> LogLine {
    "the log files {@earlier} and {@later} overlap; remove the one whose write never happened"
  }
}

// Saves the changes that follow the latest moment. They count once the control file says so.
pub fn append(db: Database, changes: [Change]) -> Span {
  require not changes.is_empty()
  claim before write_block(_, key, block) {
    every all: List<Change> {
      if follow(changes, all, db.control.latest) { follow(block, all, key - 1) }
    }
  }

  span = Span { first: db.control.latest + 1, last: db.control.latest + changes.size }
  db.save(:log, shelves.span_name(span), span.last, add => {
    for at in 0..changes.size by changes_per_block {
      write_block(add, span.first + at, changes[at..].first_items(changes_per_block))
    }
  })

  span
}

// The names of the files that go beyond the latest moment.
pub fn uncommitted(db: Database) -> List<Text> {
  db.spans_on(:log)
    .filter(span => span.last > db.control.latest)
    .map(span => shelves.span_name(span))
}

pub fn spans(db: Database) -> List<Span> {
  db.spans_on(:log).filter(span => span.last <= db.control.latest)
}

// Each block that has been read from the log holds the changes that its key says.
pub spec fn reads_are_true_to(all: [Change]) -> Bool {
  every read_block(_, key) returned block { follow(block, all, key - 1) }
}

// Reads a stretch of the log in time order, a block at a time.
pub type Scan {
  pub readonly reached: Lsn,  // the changes up to this moment are behind it
  pub readonly through: Lsn,
  pub readonly bytes_read: Size = 0,
  db: read Database,
  files: List<Span>,
  current: (Span, sealed.File)? = none,
}
  claim @reached <= @through

pub fn scan(db: Database, after: Lsn, through: Lsn) -> Scan {
  require after <= through
  claim if succeeds { result.reached == after and result.through == through }

  files = spans(db).filter(file => file.last > after and file.first <= through)
  if timeline.gaps(files, after, through).first() is some(missing) { fail Gap { missing } }
  for at in 1..files.size {
    (earlier, later) = (files[at - 1], files[at])
    if earlier.last >= later.first { fail Overlap { earlier, later } }
  }

  Scan { reached: after, through, db, files }
}

// So a whole scan gives exactly the wanted changes, each once and in order.
pub fn Scan.next(edit self) -> List<Change>? {
  claim @through == old @through
  claim if succeeds {
    match result {
      none => @reached == old @reached == @through
      some(part) => @reached == old @reached + part.size and not part.is_empty()
    }
  }

  claim every all: List<Change> {
    if succeeds and result is some(part) and reads_are_true_to(all) {
      follow(part, all, old @reached)
    }
  }

  if @reached == @through { return none }
  wanted = @reached + 1
  if (@current?.0.last else 0) < wanted {
    span = @files[@files.partition_point(each => each.last < wanted)]
    @current = (span, sealed.open(@db.name(:log, shelves.span_name(span), span.last)))
  }

  (span, file) = @current else panic("a file was opened above")
  passed = (wanted - span.first) % changes_per_block
  var part = read_block(file, wanted - passed)
  if part.size <= passed {
    panic("a log file has all of the changes that its name says")
  }

  part.remove_range(0, passed)
  part.truncate(@through - @reached)
  @bytes_read += file.effort_to_read(wanted - passed).bytes_read
  @reached += part.size
  part
}

fn read_block(file: sealed.File, key: Lsn) -> List<Change> { file.read<List<Change>>(key) }

fn write_block(add: fn(Size, [u8]) fails io.Error, key: Lsn, block: [Change]) {
  add(key, bytes.encode(block))
}
