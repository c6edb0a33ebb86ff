// Generated histories in which files go bad. Commands may then fail, but whatever is still sound
// has to stay, since it may be all that's left to restore from.
import random
import server/scenarios { read_file_bytes, remove_file, run_command, write_file }
import ./scenes { abandon, contents, names_on, with_small }
import ./shelves

pub data File { path: Text, bytes: List<u8> }

fn file_at(path: Str) -> File { File { path, bytes: contents(path) } }

pub fn files_on(shelf: Str) -> List<File> {
  names_on(shelf).map(name => file_at("db/{shelf}/{name}"))
}

fn archive() -> List<File> { files_on("log") + files_on("backups") }

pub data Scene { rng: random.Rng, damaged: List<File> = [], uncommitted: List<File> = [] }

fn Scene.moments_in_sound_runs(self) -> Set<Int> {
  var moments = Set<Int>()
  for run in files_on("runs").filter(run => not @damaged.has(run)) {
    span =
      shelves.span_named(run.path.trim_prefix("db/runs/")) else panic("a run is named by its span")
    for moment in span.first..=span.last { moments.add(moment) }
  }

  moments
}

// Runs a command, and checks that it has destroyed nothing.
pub fn Scene.run(self, command: Str) {
  (archived, sorted) = (archive(), @moments_in_sound_runs())
  (was_aside, ranges) = (files_on("aside"), files_on("restored"))
  ran = run_command(command)
  for file in was_aside { expect read_file_bytes(file.path) == file.bytes }

  moved = archived.filter(file => read_file_bytes(file.path) != file.bytes)
  arrived = files_on("aside").filter(file => not was_aside.has(file))
  announced = ranges.filter(file => ran.stderr.contains("set aside {file.path} "))
  expect arrived.map(file => file.bytes).sorted()
    == (moved + announced).map(file => file.bytes).sorted()
  for file in moved {
    expect @uncommitted.has(file) and ran.stderr.contains("set aside {file.path}")
  }

  expect @moments_in_sound_runs().has_all(sorted)
}

pub fn Scene.run_uncommitted(edit self, command: Str) {
  archived = archive()
  abandon(() => @run(command))
  @uncommitted.append(archive().filter(file => not archived.has(file)))
}

fn Scene.damage(edit self, take file: File) {
  at = @rng.below(file.bytes.size)
  file.bytes[at] +%= 1
  write_file(file.path, file.bytes)
  @damaged.push(file)
}

fn Scene.damage_one_on(edit self, shelf: Str) {
  files = files_on(shelf)
  @damage(@rng.choice(files) else return)
}

// As if it had been killed before it removed any run.
fn Scene.merge_halfway(self) {
  parts = files_on("runs")
  @run("merge db")
  for part in parts { write_file(part.path, part.bytes) }
}

pub fn Scene.work_a_day(edit self) {
  @run("work db --days 1 --changes 3 --seed {@rng.below(99)}")
  @run("sort db --run-size {@rng.between(1, 3)}")
  match @rng.below(4) {
    0 => @run("backup db")
    1 => @run("merge db")
    else => @merge_halfway()
  }
}

fn Scene.have_a_mishap(edit self) {
  match @rng.below(6) {
    0 => @damage_one_on("log")
    1 => @damage_one_on("backups")
    2 | 3 => if read_file_bytes("db/data") is not none { @damage(file_at("db/data")) }
    else => @damage_one_on("runs")
  }
}

pub fn Scene.carry_on(edit self) {
  for _ in 0..3 {
    match @rng.below(4) {
      0 => @run("backup db")
      1 => @work_a_day()
      else => @run("merge db")
    }
  }
}

fn Scene.clear_up(self) {
  for file in @damaged {
    if read_file_bytes(file.path) == file.bytes { remove_file(file.path) }
  }

  @run("restore db")
  @run("accept-loss db")
}

test "whatever goes bad, no command destroys what's still sound" (seed: Int) with scenarios {
  set_time_limit(120s)
  with_small(() => {
    var scene = Scene { rng: random.new(seed) }
    for _ in 0..6 {
      scene.work_a_day()
      scene.have_a_mishap()
      scene.carry_on()
      scene.clear_up()
    }
  })
}
