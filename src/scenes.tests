// Helpers for the tests that run the real main on a simulated machine.
import tasks
import server/scenarios {
  CommandResult, becomes_true, main_host, read_file_bytes, remove_file, run_command, set_disk_fault,
  write_file,
}
import ./main

// Four pages of eight bytes, in two ranges.
pub const tiny_layout = "--pages 4 --page-size 8 --range-pages 2"

// Ten pages of eight bytes, in ranges of three, so the last range is short.
pub const small_layout = "--pages 10 --page-size 8 --range-pages 3"

// The machine has the program, and no database yet.
pub fn with_machine(scene: fn()) { scenarios.run(main.main, autostart: false, scene: scene) }

// The database is in the folder db.
pub fn with_database(layout: Str, scene: fn()) {
  with_machine(() => {
    perform("init db {layout}")
    scene()
  })
}

pub fn with_tiny(scene: fn()) { with_database(tiny_layout, scene) }

pub fn with_small(scene: fn()) { with_database(small_layout, scene) }

// The backup is of moment 0.
pub fn with_tiny_backed_up(scene: fn()) {
  with_tiny(() => {
    perform("backup db")
    scene()
  })
}

// Runs a command that has to succeed with no warning, and returns what it printed.
pub fn output(arguments: Str, input: Str = "") -> Text {
  ran = run_command(arguments, input: input)
  expect (ran.exit_code, ran.stderr) == (0, "")
  ran.stdout
}

pub fn perform(arguments: Str, input: Str = "") { _ = output(arguments, input) }

pub fn refusal(message: Str) -> CommandResult {
  CommandResult { exit_code: 1, stderr: "pagewise: {message}\n" }
}

pub fn damaged_page(page: Int) -> CommandResult { refusal("page {page} is damaged; run repair") }

pub fn wrong_file(moment: Int) -> CommandResult {
  refusal(
    "the file db/data isn't this database's data file of moment {moment}; move it away, and restore"
  )
}

pub fn damaged_file(path: Str) -> Text {
  "the file {path} is damaged, or isn't the file that its name says"
}

// What a read says on standard error once it has repaired its page.
pub fn repair_notice(page: Int, moment: Int) -> Text {
  "pagewise: repaired page {page} at moment {moment}\n"
}

pub fn beyond_repair(page: Int, cause: Str) -> CommandResult {
  refusal("page {page} is damaged, and can't be repaired: {cause}")
}

pub fn contents(path: Str) -> List<u8> { read_file_bytes(path) else panic("there's no such file") }

// Damages one byte of the data file.
pub fn flip(at: Int, bits: u8 = 1) { flip_in("db/data", at, bits) }

// For a log file, a backup, a run or a sealed range. Its other blocks can still be read.
pub fn damage_first_block(path: Str) { flip_in(path, 3, 1) }

fn flip_in(path: Str, at: Int, bits: u8) {
  var damaged = contents(path)
  damaged[at] ^= bits
  write_file(path, damaged)
}

// Returns what the file held.
pub fn lose_data() -> List<u8> {
  before = contents("db/data")
  remove_file("db/data")
  before
}

// Loses the data file, and restores it.
pub fn restore_anew(options: Str = "") {
  _ = lose_data()
  perform("restore db {options}")
}

// Loses the data file, and expects a restore to bring back the same bytes.
pub fn expect_exact_restore() {
  before = contents("db/data")
  restore_anew()
  expect contents("db/data") == before
}

// Leaves things as if the command had been killed just before it committed.
pub fn abandon(command: fn()) {
  (control, data) = (contents("db/control"), contents("db/data"))
  command()
  write_file("db/control", control)
  write_file("db/data", data)
}

// The fake disk may keep an empty entry of its own, under a name that no file can have.
pub fn all_files() -> Map<Text, List<u8>> {
  var files = main_host().edit_disk(disk => copy disk.files)
  files.retain((path, held) => not (path.starts_with("\0") and held.is_empty()))
  files
}

pub fn names_on(shelf: Str) -> List<Text> {
  paths = main_host().edit_disk(disk => disk.files.keys())
  paths.filter_map(path => some(copy try path.cut_text("db/{shelf}/").1)).sorted()
}

// The ranges that a restore says it has sealed, in order.
pub fn sealed_in(printed: Str) -> List<Text> {
  printed.lines().filter_map(line => some(copy (try line.strip_prefix("sealed range ")).cut(' ').0))
}

// A write's syncs once it has committed, in order. The first three are of the data file.
pub type WriteSync = mark | pages | stamp | last_commit

// Runs a write whose disk fails at that sync, and then makes the disk work again. Returns the
// write's error. The sync is found by watching the files, since the number of syncs before it
// depends on which shelves there are.
pub fn fail_write(input: Str, at: WriteSync, checks_next_run: Bool = true) -> Text {
  set_disk_fault(:slow(1s))
  (_, ran) = tasks.all(
    () => {
      for sync in WriteSync.all[..Int(at) + 1] { wait_for(sync) }
      set_disk_fault(:error, checks_next_run: checks_next_run)
    },
    () => run_command("write db", input: input),
  )

  set_disk_fault(:ok)
  path = if at is :last_commit { "db/control" } else { "db/data" }
  expect ran.exit_code == 1 and ran.stderr.contains("in spite of a later failure: \"{path}\"")
  ran.stderr
}

// The sync before this one has begun. Each follows a change to the file that it syncs.
fn wait_for(sync: WriteSync) {
  earlier = contents("db/data")
  expect becomes_true(1m, () => match sync {
    :mark | :pages | :stamp => contents("db/data") != earlier
    :last_commit => all_files().any((path, _) => path.starts_with("db/.control."))
  })
}
