// A database's folder, and its control file, whose every save is a point of commitment.
import bytes { Bytes }
import file_trees
import io
import ./layout { Layout }
import ./sealed
import ./timeline { Lsn }

// What the data file is meant to hold.
pub type State =
  | unmade        // nothing yet, as `init` hasn't finished
  | holding(Lsn)  // this moment, unless the file has been lost

pub data Control {
  id: u64,  // random, and in every file's label, so that another database's files are refused
  layout: Layout,
  latest: Lsn,  // kept here so that the loss of the log's last file shows as a gap
  state: State,
}

Control is Bytes { is_saved = true }

pub type Database { pub readonly folder: Path, pub readonly control: Control }

pub type FolderError = no_database(Text) | not_empty(Text)

pub FolderError is Shown {
  fn text(self) -> LogLine {
    match self {
      :no_database(folder) => "there's no database in {folder}"
      :not_empty(folder) => "the folder {folder} isn't empty"
    }
  }
}

// The caller holds the folder's lock.
pub fn create(folder: Path, layout: Layout) -> Database {
  if not io.list_names(folder).all(name => file_trees.is_unfinished(name)) {
    fail FolderError.not_empty(folder.display())
  }

  control = Control { id: Random.bytes(8).load_le64(0), layout, latest: 0, state: :unmade }
  var db = Database { folder, control }
  db.commit(control)
  db
}

// Without the lock, this is a snapshot that another command may overtake.
pub fn load(folder: Path) -> Database {
  control = sealed.load<Control>(control_name(folder), 0) catch io.Error { reason: :missing, .. } {
    fail FolderError.no_database(folder.display())
  }

  Database { folder, control }
}

pub fn Database.commit(edit self, take control: Control) {
  sealed.save(control_name(@folder), add => add(0, bytes.encode(control)))
  @control = control
}

pub fn Database.layout(self) -> Layout { @control.layout }

fn control_name(folder: Path) -> sealed.Name {
  sealed.Name { path: "{folder}/control", label: "pagewise control" }
}
