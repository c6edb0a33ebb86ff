// Log files and backups that are beyond the latest moment. A command that was killed before it
// committed leaves one. But so does an old copy of the control file, and then it may be the only
// copy of an acknowledged write. So it's moved to aside/, for an operator to judge.
import io
import ./backups
import ./database { Database, Shelf }
import ./log

data Leftover { path: Path, name: Text }

fn leftovers(db: Database) -> List<Leftover> {
  on(db, :log, log.uncommitted(db)) + on(db, :backups, backups.uncommitted(db))
}

fn on(db: Database, shelf: Shelf, names: [Text]) -> List<Leftover> {
  names.map(name => Leftover { path: "{db.path_of(shelf)}/{name}", name })
}

pub fn warn_of_leftovers(db: Database) {
  for file in leftovers(db) {
    Log.line(
      "pagewise: {file.path.display()} is beyond the latest moment, {db.control.latest}, so it isn't used; the control file may be an old copy"
    )
  }
}

// Call this before their moments are given out again.
pub fn move_leftovers(db: Database) {
  for file in leftovers(db) {
    io.make_folders(folder(db))
    place = free_place(db, file.name)
    io.rename_new(file.path, place)
    Log.line("pagewise: set aside {file.path.display()} as {place.display()}")
  }
}

fn free_place(db: Database, name: Str) -> Path {
  taken = Set.of(names(db))
  var free: Text = name, number = 1
  while taken.has(free) {
    number += 1
    free = "{name}.{number}"
  }

  "{folder(db)}/{free}"
}

// After a killed move, the new name has to be made durable before the removal of the old one is.
pub fn sync(db: Database) {
  if io.exists(folder(db)) { io.sync(folder(db)) }
}

pub fn names(db: Database) -> List<Text> {
  io.list_names(folder(db)) catch io.Error { reason: :missing, .. } { [] }
}

fn folder(db: Database) -> Path { "{db.folder}/aside" }
