// The ranges that a restore has finished. Each is a sealed file, named by its range and moment, and
// that file is the only record that it's finished, so a kill can't leave the two at odds.
import bytes { Bytes }
import ./changes { Page }
import ./database { Database }
import ./effort { Effort }
import ./sealed
import ./timeline { Lsn }

const pages_key = 0
const receipt_key = 1

// What restoring a range took. It's sealed with the pages, so the report survives a kill too.
pub data Receipt { effort: Effort, is_for_read: Bool }
Receipt is Bytes { is_saved = true }

// The work of sealing is added to the receipt.
pub fn seal(db: Database, moment: Lsn, range: Size, pages: List<Page>, receipt: Receipt) {
  block = bytes.encode(pages)
  spent = effort.total([receipt.effort, Effort { seeks: 1, bytes_written: block.size }])
  db.save(:restored, file_name(moment, range), moment, add => {
    add(pages_key, block)
    add(receipt_key, bytes.encode(Receipt { ..receipt, effort: spent }))
  })
}

pub fn ranges(db: Database, moment: Lsn) -> List<Size> {
  db.list(:restored).filter_map(name => {
    range = try Size.of(try name.cut('-').0.parse_digits(10))
    if file_name(moment, range) == name { some(range) } else { none }
  })
}

pub fn pages(db: Database, moment: Lsn, range: Size) -> List<Page> {
  sealed.load<List<Page>>(db.name(:restored, file_name(moment, range), moment), pages_key)
}

pub fn receipt(db: Database, moment: Lsn, range: Size) -> Receipt {
  sealed.load<Receipt>(db.name(:restored, file_name(moment, range), moment), receipt_key)
}

fn file_name(moment: Lsn, range: Size) -> Text { "{range.zero_pad(6)}-at-{moment}" }
