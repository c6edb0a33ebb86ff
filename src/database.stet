// A database's shelves, and its control file, whose every save is a point of commitment.
import bytes { Bytes }
import file_trees
import io
import ./checksums { PageChecksums }
import ./effort { Effort }
import ./home { Home, NoDatabase }
import ./layout { Layout }
import ./losses
import ./sealed
import ./shelves { Shelf }
import ./timeline { Lsn, Route, Span }

// What the data file is meant to hold.
pub type State =
  | unmade         // nothing yet, as `init` hasn't finished
  | holding(Lsn)   // this moment, unless the file has been lost
  | writing(Span)  // these changes are in the log, and perhaps only partly in the file
  | restoring      // nothing, until the last restore has finished
  | renumbering    // the latest moment, perhaps still under the stamp of an earlier one

// `sorting` is the work that had to be done before the first range, on log that no run held.
pub data Plan { route: Route, sorting: Effort }

// A random id for the moments that one write or accept-loss gave out, from `first` on.
pub data Batch { first: Lsn, id: u64 }

pub data Control {
  id: u64,  // random, and the id of each moment before the first batch
  layout: Layout,
  latest: Lsn,  // kept here so that the loss of the log's last file shows as a gap
  state: State,
  last_restore: Plan? = none,
  batches: List<Batch> = [],                // oldest first
  new_checksums: List<PageChecksums> = [],  // while :writing, for the write's pages
  losses: List<Span> = [],                  // those that were accepted, oldest first
} where state is not :restoring or last_restore is not none

Control is Bytes { is_saved = true }

pub type Database { pub readonly home: read Home, pub readonly control: Control }

pub data NotEmpty { folder: Text }

pub NotEmpty is Shown {
  fn text(self) -> LogLine { "the folder {@folder} isn't empty" }
}

// The caller holds the folder's lock.
pub fn create(home: Home, layout: Layout) -> Database {
  if not home.list("").all(name => file_trees.is_unfinished(name)) {
    fail NotEmpty { folder: home.name_of("") }
  }

  control = Control { id: random_id(), layout, latest: 0, state: :unmade }
  var db = Database { home, control }
  db.commit(control)
  db
}

// Without the lock, this is a snapshot that another command may overtake.
pub fn load(home: Home) -> Database {
  control = sealed.load<Control>(control_name(home), 0) catch io.Error { reason: :missing, .. } {
    fail NoDatabase { folder: home.name_of("") }
  }

  Database { home, control }
}

pub fn Database.commit(edit self, take control: Control) {
  sealed.save(control_name(@home), add => add(0, bytes.encode(control)))
  @control = control
}

pub fn Database.layout(self) -> Layout { @control.layout }

pub fn Database.restore_in_progress(self) -> Route? {
  if @control.state is :restoring { @control.last_restore?.route } else { none }
}

pub fn Database.losses_to(self, moment: Lsn) -> List<Span> {
  losses.leading_to(@control.losses, moment)
}

// Call this before saving any file for the next moments. The next commit saves their id.
pub fn Database.begin_batch(edit self) {
  @control.batches.push(Batch { first: @control.latest + 1, id: random_id() })
}

// A moment's number isn't enough to know a file by, since a killed command, a copy of the folder
// or another database may have used it too. So each label and stamp has its moment's id.
pub fn Database.id_of(self, moment: Lsn) -> u64 {
  begun = @control.batches.partition_point(batch => batch.first <= moment)
  batch = @control.batches[..begun].last() else return @control.id

  // Ids differ all over, even within a batch, so that a mix of two stamps isn't a third one.
  batch.id +% u64(moment) *% 0x9e37_79b9_7f4a_7c15
}

// `moment` is the last one that the file holds.
pub fn Database.name(self, shelf: Shelf, file_name: Str, moment: Lsn) -> sealed.Name {
  sealed.Name {
    home: @home,
    path: "{shelf.name}/{file_name}",
    label: "{@id_of(moment).hex(16)} {shelf.name}/{file_name}",
  }
}

pub fn Database.save<E>(
  self,
  shelf: Shelf,
  file_name: Str,
  moment: Lsn,
  fill: fn(fn(Size, [u8]) fails io.Error) fails E | io.Error,
) {
  @home.make_folder(shelf.name)
  sealed.save_new(@name(shelf, file_name, moment), fill)
}

pub fn Database.remove(self, shelf: Shelf, file_name: Str) {
  @home.remove("{shelf.name}/{file_name}")
}

// This takes one sync for them all.
pub fn Database.remove_many(self, shelf: Shelf, file_names: [Text]) {
  for file_name in file_names { @home.remove("{shelf.name}/{file_name}", durable: false) }
  @home.sync(shelf.name)
}

pub fn Database.list(self, shelf: Shelf) -> List<Text> { @home.list(shelf.name) }

// In order of time.
pub fn Database.spans_on(self, shelf: Shelf) -> List<Span> {
  @list(shelf)
    .filter_map(name => shelves.span_named(name))
    .sorted_by(span => (span.first, span.last))
}

// A killed command may leave half-written files, and whole ones whose names aren't durable yet.
pub fn Database.tidy(self) {
  @home.remove_unfinished("", name => name is "control" | "data")
  @home.sync("")
  for shelf in Shelf.all {
    @home.remove_unfinished(shelf.name, name => shelf.tidies(name))
    @home.sync(shelf.name)
  }
}

fn random_id() -> u64 { Random.bytes(8).load_le64(0) }

fn control_name(home: Home) -> sealed.Name {
  sealed.Name { home, path: "control", label: "pagewise control" }
}
