// Opening a database, and its everyday work while the data file is there.
import file_changes
import io
import ./data_file
import ./database { Control, Database }
import ./layout { Layout }

pub fn create(folder: Path, layout: Layout) {
  io.make_folders(folder)
  _lock = io.lock("{folder}/")
  var db = database.create(folder, layout)
  catch_up(edit db)
}

// A database that no other command can change until this is dropped.
pub type Session { lock: io.Lock, pub db: Database }

// Waits for its turn, and then finishes whatever a killed command had committed to.
pub fn open(folder: Path) -> Session {
  _ = database.load(folder)  // This has the better message for a folder that's missing.
  recover(folder, io.lock("{folder}/"))
}

fn recover(folder: Path, take lock: io.Lock) -> Session {
  var db = database.load(folder)
  _ = file_changes.remove_temps(folder)

  // A killed command's last commit may be visible without being durable yet.
  io.sync(folder)
  catch_up(edit db)
  Session { lock, db }
}

// Brings the data file up to the control file.
fn catch_up(edit db: Database) {
  match db.control.state {
    :unmade => data_file.create_blank(db)
    :holding(_) => return
  }

  db.commit(Control { ..db.control, state: :holding(db.control.latest) })
}
