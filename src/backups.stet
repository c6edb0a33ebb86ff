// Full copies of the data file. Each is a sealed file, named by its moment, with a block per range.
import bytes
import ./changes { Page }
import ./data_file
import ./database { Database }
import ./effort { Effort }
import ./layout { Layout }
import ./losses
import ./sealed
import ./shelves
import ./timeline { Lsn }

pub data Differs { moment: Lsn }

pub Differs is Shown {
  fn text(self) -> LogLine {
    "the data file differs from the backup of moment {@moment}, which is kept; try verify"
  }
}

pub fn save(db: Database, moment: Lsn) {
  // The data file may have no checksums, so a backup that's there already may be the better copy.
  if on_disk(db).has(moment) { return compare(db, moment) }

  db.save(:backups, shelves.backup_name(moment), moment, add => {
    for range in 0..db.layout().range_count() { add(range, bytes.encode(live_pages(db, range))) }
  })
}

fn compare(db: Database, moment: Lsn) {
  backup = open(db, moment)
  for range in 0..db.layout().range_count() {
    if backup.read_range(range) != live_pages(db, range) { fail Differs { moment } }
  }
}

fn live_pages(db: Database, range: Size) -> List<Page> {
  :holding(moment) = db.control.state else panic("only a data file that's in use is backed up")
  data_file.read_range(db, moment, range)
}

pub fn moments(db: Database) -> List<Lsn> {
  on_disk(db).filter(moment => moment <= db.control.latest)
}

// The last backup in the history of this moment.
pub fn last_for(db: Database, moment: Lsn) -> Lsn {
  timeline.last_backup(losses.kept_backups(moments(db), db.losses_to(moment)), moment)
}

// The names of the backups that are beyond the latest moment.
pub fn uncommitted(db: Database) -> List<Text> {
  on_disk(db).filter(moment => moment > db.control.latest).map(shelves.backup_name)
}

// Unlike `moments`, this has those that aren't committed too.
pub fn on_disk(db: Database) -> List<Lsn> {
  db.list(:backups).filter_map(name => shelves.backup_named(name)).sorted()
}

// Moment 0 needs no file, since its pages are blank.
pub type Backup { pub readonly moment: Lsn, layout: Layout, file: sealed.File? }

pub fn open(db: Database, moment: Lsn) -> Backup {
  claim if succeeds { result.moment == moment }

  if moment == 0 and not moments(db).has(0) {
    return Backup { moment, layout: db.layout(), file: none }
  }

  Backup {
    moment,
    layout: db.layout(),
    file: sealed.open(db.name(:backups, shelves.backup_name(moment), moment)),
  }
}

pub fn Backup.read_range(self, range: Size) -> List<Page> {
  if @file is some(file) { file.read<List<Page>>(range) } else { @layout.blank_range(range) }
}

pub fn Backup.effort_to_read(self, range: Size) -> Effort {
  if @file is some(file) { file.effort_to_read(range) } else { Effort {} }
}
