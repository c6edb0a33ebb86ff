// The ranges that a restore has finished. Each is a sealed file, named by its range and moment, and
// that file is the only record that it's finished, so a kill can't leave the two at odds.
import bytes { Bytes }
import ./changes { Page }
import ./database { Database }
import ./effort { Effort }
import ./sealed
import ./shelves
import ./timeline { Lsn }

const pages_key = 0
const receipt_key = 1

// What restoring a range took. It's sealed with the pages, so the report survives a kill too.
pub data Receipt { effort: Effort, is_for_read: Bool }
Receipt is Bytes { is_saved = true }

// The work of sealing is added to the receipt.
pub fn seal(db: Database, moment: Lsn, range: Size, pages: List<Page>, receipt: Receipt) {
  block = bytes.encode(pages)
  spent = effort.total([receipt.effort, Effort { seeks: 1, bytes_written: block.size }])
  db.save(:restored, shelves.range_name(moment, range), moment, add => {
    add(pages_key, block)
    add(receipt_key, bytes.encode(Receipt { ..receipt, effort: spent }))
  })
}

// The sealed ranges of each moment. A range beyond the last isn't ours, and is left alone.
pub fn by_moment(db: Database) -> Map<Lsn, List<Size>> {
  var found = Map<Lsn, List<Size>>()
  for name in db.list(:restored) {
    (moment, range) = shelves.range_named(name) else continue
    if range < db.layout().range_count() { found.get_or_insert(moment, []).push(range) }
  }

  found
}

pub fn ranges(db: Database, moment: Lsn) -> List<Size> { by_moment(db).swap_remove(moment) else [] }

// Whether the file's label shows that it's the one that its name says. If it can't be read, it
// doesn't.
pub fn is_genuine(db: Database, moment: Lsn, range: Size) -> Bool {
  _ = sealed.open(db.name(:restored, shelves.range_name(moment, range), moment)) catch _ {
    return false
  }

  true
}

pub fn pages(db: Database, moment: Lsn, range: Size) -> List<Page> {
  sealed.load<List<Page>>(db.name(:restored, shelves.range_name(moment, range), moment), pages_key)
}

pub fn receipt(db: Database, moment: Lsn, range: Size) -> Receipt {
  sealed.load<Receipt>(db.name(:restored, shelves.range_name(moment, range), moment), receipt_key)
}
