// A database's folder. A command opens it once, and reaches every file through it and not by a
// path. So the command stays with that database, even if another one takes the folder's name.
//
// Names are relative to the folder, and "" is the folder itself.
import file_changes
import file_details
import file_trees
import io

const only_new = file_changes.SaveOptions { mode: 0o666, overwrite: :nothing }

// The path is private, since it may have come to lead elsewhere.
pub type Home { path: Path, folder: io.Folder }

pub data NoDatabase { folder: Text }

pub NoDatabase is Shown {
  fn text(self) -> LogLine { "there's no database in {@folder}" }
}

pub fn open(path: Path) -> Home {
  folder = io.Folder.open_to_edit(path) catch io.Error { reason: :missing, .. } {
    fail NoDatabase { folder: path.display() }
  }

  Home { path, folder }
}

pub fn create(path: Path) -> Home { Home { path, folder: io.Folder.open_or_create(path) } }

// For a message.
pub fn Home.name_of(self, name: Str) -> Text { @folder.name_of(name) }

pub fn Home.lock(self, wait: Duration = forever) -> io.Lock { @folder.lock(wait) }

pub fn Home.exists(self, name: Str) -> Bool {
  @follow(name, :keep_link, place => @folder.exists(place))
}

// A folder that's missing has no names.
pub fn Home.list(self, name: Str) -> List<Text> {
  @follow(
    name,
    :follow,
    place => @folder.list_names(place),
  ) catch io.Error { reason: :missing, .. } {
    []
  }
}

pub fn Home.open(self, name: Str) -> io.File {
  @follow(name, :follow, place => @folder.open(place))
}

pub fn Home.open_to_write(self, name: Str, create: Bool = true, durable: Bool = true) -> io.File {
  @follow(name, :follow, place => @folder.open_to_write(place, create, durable: durable))
}

pub fn Home.save<E>(self, name: Str, fill: fn(fn([u8]) fails io.Error) fails E | io.Error) {
  // It looks first, since a save that meets a link prints a warning.
  is_link = @folder.stat(name)?.kind == :link
  @folder.save_with(if is_link { @resolve(name, :follow) } else { name }, fill: fill)
}

// Like `save`, but it fails if the name is taken, even by a file that turns up meanwhile.
pub fn Home.save_new<E>(self, name: Str, fill: fn(fn([u8]) fails io.Error) fails E | io.Error) {
  @follow(name, :keep_link, place => @folder.with_parent(place, (parent, last) => {
    file_changes.save_many((edit batch) => batch.stage(parent, last, only_new, fill))
  }))
}

// Like `save_new`, but `fill` writes at any offsets, and in any order.
pub fn Home.assemble<E>(
  self,
  name: Str,
  fill: fn(fn(Size, [u8]) fails io.Error) fails E | io.Error,
) {
  file_changes.with_uncommitted_file_in(@folder, name, only_new, pending => {
    fill((at, bytes) => if Disk.write_at(pending.file, at, bytes) is :failed(reason) {
      fail @folder.error(name, reason)
    })

    pending.commit()
  })
}

// It does nothing if there's one already.
pub fn Home.make_folder(self, name: Str, durable: Bool = true) {
  if not @exists(name) { @folder.make_folders(name, durable: durable) }
}

pub fn Home.rename_new(self, from: Str, to: Str) {
  @follow(
    from,
    :keep_link,
    source => @follow(to, :keep_link, target => @folder.rename_new(source, target)),
  )
}

pub fn Home.remove(self, name: Str, durable: Bool = true) {
  @follow(name, :keep_link, place => @folder.remove(place, durable))
}

// It does nothing if there's nothing of that name.
pub fn Home.sync(self, name: Str) { @follow(name, :follow, place => @folder.sync(place)) }

// Removes what killed saves have left in this subfolder, of the files whose names are `is_ours`.
// The caller holds the lock, so no such save is running.
pub fn Home.remove_unfinished(self, subfolder: Str, is_ours: fn(Str) -> Bool) {
  for name in @list(subfolder) {
    // Such a file is named .NAME.RANDOM.saving~.
    if file_trees.is_unfinished(name) and name.split('.').get(1) is some(meant) and is_ours(meant) {
      @remove(if subfolder.is_empty() { name } else { "{subfolder}/{name}" }, durable: false)
    }
  }
}

// An open folder follows no link. So if `act` meets one, it's tried again where that leads.
fn Home.follow<T: Owned, E>(
  self,
  name: Str,
  last: file_details.LastLink,
  act: fn(Str) -> T fails E | io.Error,
) -> T {
  act(name) catch io.Error { reason: :link, .. } { act(@resolve(name, last)) }
}

// This goes by the path. So its answer, even that something is missing, only counts if the path
// still leads here.
fn Home.resolve(self, name: Str, last: file_details.LastLink) -> Text {
  place = file_details.resolve_inside_text(@path, name, last) catch e {
    @check_unmoved()
    fail @folder.error(name, e.reason)
  }

  @check_unmoved()
  place
}

fn Home.check_unmoved(self) {
  if io.stat(@path) is some(named) and @folder.stat() is some(own) and named.is_same_file(own) {
    return
  }

  fail @folder.error("", :changed)
}
