// Log files and backups that are beyond the latest moment. A command that was killed before it
// committed leaves one. But so does an old copy of the control file, and then it may be the only
// copy of an acknowledged write. So it's moved to aside/, for an operator to judge.
import ./backups
import ./database { Database, Shelf }
import ./log

const folder = "aside"

data Leftover { path: Text, name: Text }

fn leftovers(db: Database) -> List<Leftover> {
  on(:log, log.uncommitted(db)) + on(:backups, backups.uncommitted(db))
}

fn on(shelf: Shelf, names: [Text]) -> List<Leftover> {
  names.map(name => Leftover { path: "{shelf.name}/{name}", name })
}

pub fn warn_of_leftovers(db: Database) {
  for file in leftovers(db) {
    Log.line(
      "pagewise: {db.home.name_of(file.path)} is beyond the latest moment, {db.control.latest}, so it isn't used; the control file may be an old copy"
    )
  }
}

// Call this before their moments are given out again.
pub fn move_leftovers(db: Database) {
  for file in leftovers(db) {
    db.home.make_folder(folder)
    place = free_place(db, file.name)
    db.home.rename_new(file.path, place)
    Log.line("pagewise: set aside {db.home.name_of(file.path)} as {db.home.name_of(place)}")
  }
}

fn free_place(db: Database, name: Str) -> Text {
  taken = Set.of(names(db))
  var free: Text = name, number = 1
  while taken.has(free) {
    number += 1
    free = "{name}.{number}"
  }

  "{folder}/{free}"
}

// After a killed move, the new name has to be made durable before the removal of the old one is.
pub fn sync(db: Database) { db.home.sync(folder) }

pub fn names(db: Database) -> List<Text> { db.home.list(folder) }
