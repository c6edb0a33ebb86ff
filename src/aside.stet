// aside/ has the files that are in the way, but may be the only copy of something. They're for an
// operator to judge.
//
// Some are leftovers: log files and backups that are beyond the latest moment. A command that was
// killed before it committed leaves one. But so does an old copy of the control file, and then it
// may be the only copy of an acknowledged write. The rest are sealed ranges that can't be made
// again.
import ./backups
import ./database { Database }
import ./log
import ./shelves { Shelf }

const folder = "aside"

data Shelved { path: Text, name: Text }

fn leftovers(db: Database) -> List<Shelved> {
  on(:log, log.uncommitted(db)) + on(:backups, backups.uncommitted(db))
}

fn on(shelf: Shelf, names: [Text]) -> List<Shelved> {
  names.map(name => Shelved { path: "{shelf.name}/{name}", name })
}

pub fn warn_of_leftovers(db: Database) {
  for file in leftovers(db) {
    Log.line(
      "pagewise: {db.home.name_of(file.path)} is beyond the latest moment, {db.control.latest}, so it isn't used; the control file may be an old copy"
    )
  }
}

// Call this before their moments are given out again.
pub fn move_leftovers(db: Database) { move_all(db, leftovers(db)) }

pub fn move(db: Database, shelf: Shelf, file_names: [Text]) { move_all(db, on(shelf, file_names)) }

fn move_all(db: Database, files: [Shelved]) {
  if files.is_empty() { return }
  db.home.make_folder(folder)
  var taken = Set.of(names(db))
  for file in files {
    name = free_name(taken, file.name)
    place = "{folder}/{name}"
    db.home.rename_new(file.path, place)
    Log.line("pagewise: set aside {db.home.name_of(file.path)} as {db.home.name_of(place)}")
    taken.add(name)
  }
}

fn free_name(taken: Set<Text>, name: Str) -> Text {
  var free: Text = name, number = 1
  while taken.has(free) {
    number += 1
    free = "{name}.{number}"
  }

  free
}

// After a killed move, the new name has to be made durable before the removal of the old one is.
pub fn sync(db: Database) { db.home.sync(folder) }

pub fn names(db: Database) -> List<Text> { db.home.list(folder) }
