// The ranges that a restore has finished. Each is a sealed file, named by its range and moment, and
// that file is the only record that it's finished, so a kill can't leave the two at odds.
import bytes
import ./changes { Page }
import ./database { Database }
import ./sealed
import ./timeline { Lsn }

const pages_key = 0

pub fn seal(db: Database, moment: Lsn, range: Size, pages: List<Page>) {
  db.save(:restored, file_name(moment, range), add => add(pages_key, bytes.encode(pages)))
}

pub fn ranges(db: Database, moment: Lsn) -> List<Size> {
  db.list(:restored).filter_map(name => {
    range = try Size.of(try name.cut('@').0.parse_digits(10))
    if file_name(moment, range) == name { some(range) } else { none }
  })
}

pub fn pages(db: Database, moment: Lsn, range: Size) -> List<Page> {
  sealed.load<List<Page>>(db.name(:restored, file_name(moment, range)), pages_key)
}

fn file_name(moment: Lsn, range: Size) -> Text { "{range.zero_pad(6)}@{moment}" }
