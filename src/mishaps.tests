// Generated histories in which files go bad. Commands may then fail, but whatever is still sound
// has to stay, since it may be all that's left to restore from.
import random
import server/scenarios { read_file_bytes, remove_file, run_command, write_file }
import ./scenes { abandon, all_files, contents, fail_write, names_on, perform, with_small }
import ./timeline { Span }

pub data File { path: Text, bytes: List<u8> }

fn file_at(path: Str) -> File { File { path, bytes: contents(path) } }

pub fn files_on(shelf: Str) -> List<File> {
  names_on(shelf).map(name => file_at("db/{shelf}/{name}"))
}

fn archive() -> List<File> { files_on("log") + files_on("backups") }

pub data Scene { rng: random.Rng, damaged: List<File> = [], uncommitted: List<File> = [] }

fn Scene.moments_in_sound_runs(self) -> Set<Int> {
  var moments = Set<Int>()
  for run in files_on("runs").filter(run => not @damaged.has(run)) {
    span = Span.parse(run.path.trim_prefix("db/runs/")) else panic("a run is named by its span")
    for moment in span.first..=span.last { moments.add(moment) }
  }

  moments
}

// Runs a command, and checks that it has destroyed nothing.
pub fn Scene.run(self, command: Str) {
  (archived, sorted) = (archive(), @moments_in_sound_runs())
  (was_aside, ranges) = (files_on("aside"), files_on("restored"))
  ran = run_command(command)
  for file in was_aside { expect read_file_bytes(file.path) == file.bytes }

  moved = archived.filter(file => read_file_bytes(file.path) != file.bytes)
  arrived = files_on("aside").filter(file => not was_aside.has(file))
  spared = ranges.filter(file => ran.stderr.contains("set aside {file.path} "))
  expect arrived.map(file => file.bytes).sorted()
    == (moved + spared).map(file => file.bytes).sorted()
  for file in moved {
    expect @uncommitted.has(file) and ran.stderr.contains("set aside {file.path}")
  }

  expect @moments_in_sound_runs().has_all(sorted)
}

pub fn Scene.run_uncommitted(edit self, command: Str) {
  archived = archive()
  abandon(() => @run(command))
  @uncommitted.append(archive().filter(file => not archived.has(file)))
}

fn Scene.damage(edit self, take file: File) {
  at = @rng.below(file.bytes.size)
  file.bytes[at] +%= 1
  write_file(file.path, file.bytes)
  @damaged.push(file)
}

fn Scene.damage_one_on(edit self, shelf: Str) {
  files = files_on(shelf)
  @damage(@rng.choice(files) else return)
}

// As if it had been killed before it removed any run.
fn Scene.merge_halfway(self) {
  parts = files_on("runs")
  @run("merge db")
  for part in parts { write_file(part.path, part.bytes) }
}

fn Scene.work_a_day(edit self) {
  @run("work db --days 1 --changes 3 --seed {@rng.below(99)}")
  @run("sort db --run-size {@rng.between(1, 3)}")
  match @rng.below(4) {
    0 => @run("backup db")
    1 => @run("merge db")
    else => @merge_halfway()
  }
}

fn Scene.have_a_mishap(edit self) {
  match @rng.below(6) {
    0 => @damage_one_on("log")
    1 => @damage_one_on("backups")
    2 | 3 => if read_file_bytes("db/data") is not none { @damage(file_at("db/data")) }
    else => @damage_one_on("runs")
  }
}

fn Scene.carry_on(edit self) {
  for _ in 0..3 {
    match @rng.below(4) {
      0 => @run("backup db")
      1 => @work_a_day()
      else => @run("merge db")
    }
  }
}

fn Scene.clear_up(self) {
  for file in @damaged {
    if read_file_bytes(file.path) == file.bytes { remove_file(file.path) }
  }

  @run("restore db")
  @run("accept-loss db")
}

test "whatever goes bad, no command destroys what's still sound" (seed: Int) with scenarios {
  set_time_limit(120s)
  with_small(() => {
    var scene = Scene { rng: random.new(seed) }
    for _ in 0..6 {
      scene.work_a_day()
      scene.have_a_mishap()
      scene.carry_on()
      scene.clear_up()
    }
  })
}

test "no command destroys what's later than an old control file" (seed: Int) with scenarios {
  with_small(() => {
    var scene = Scene { rng: random.new(seed) }
    for _ in 0..scene.rng.below(3) { scene.work_a_day() }
    (control, data) = (contents("db/control"), contents("db/data"))

    // A copy that's just one write behind is what a killed write leaves, and is tested below.
    for _ in 0..scene.rng.between(2, 4) { scene.work_a_day() }
    write_file("db/control", control)
    match scene.rng.below(3) {
      0 => write_file("db/data", data)
      1 => remove_file("db/data")
      else => {}
    }

    scene.run("restore db{if scene.rng.below(2) == 0 { " --to 0" } else { "" }}")
    scene.run("accept-loss db")
    scene.carry_on()
  })
}

// What a database can be in the middle of when its control file is copied.
type Stage = at_rest | writing | restoring | all_sealed | behind

fn reach(stage: Stage) {
  if stage is :restoring | :all_sealed | :behind { remove_file("db/data") }
  match stage {
    :at_rest => {}
    :writing => _ = fail_write("1 0 ODD", at: :pages)
    :restoring => perform("read db 1")
    :all_sealed => for page in [0, 3, 6, 9] { perform("read db {page}") }
    :behind => perform("restore db --to 0")
  }
}

test "every command but status refuses an old control file, whenever it was copied" with scenarios {
  (stage, is_lost) = (each(Stage.all), each(false, true))
  with_small(() => {
    perform("write db", "1 0 OLD")
    reach(stage)
    control = contents("db/control")
    for command in ["restore db", "accept-loss db", "work db --days 2 --changes 3"] {
      perform(command)
    }

    write_file("db/control", control)
    if is_lost { remove_file("db/data") }

    (before, refused) = (all_files(), run_command("verify db"))
    expect (refused.exit_code, refused.stdout) == (1, "")
    expect refused.stderr.contains("the control file ends at moment")
    reads: List<Text> = ["read db 1", "read db 1 --raw", "read db 9", "read db 1 --at 1"]
    others = ["write", "work", "backup", "sort", "merge", "repair", "accept-loss", "report"]
    for command in reads + others.map(name => "{name} db") {
      expect run_command(command) == refused
    }

    expect run_command("restore db").stderr.ends_with(refused.stderr)
    expect all_files() == before
  })
}
