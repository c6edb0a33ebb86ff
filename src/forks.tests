// Two histories that begin alike and then part, as when a folder is copied, or a command is killed
// before it commits. They use the same numbers for different moments.
import random
import server/scenarios { read_file_bytes, remove_file, run_command, write_file }
import ./scenes { contents, names_on, perform, restore_anew, with_small }

data History { images: List<(Int, List<u8>)> = [], latest: Int = 0 }

// Leaves files of every kind.
fn History.go_on(edit self, edit rng: random.Rng, text: Str) {
  for _ in 0..rng.between(1, 2) {
    if @latest > 0 and rng.below(4) == 0 {
      restore_anew("--to 0")
      perform("accept-loss db")
      @latest += 1
    } else {
      lines = List.filled_by(rng.between(1, 2), _ => "{rng.below(10)} 0 {text}\n")
      perform("write db", lines.join(""))
      @latest += lines.size
    }

    @images.push((@latest, contents("db/data")))
    restore_anew()
    if rng.below(3) == 0 { perform("backup db") }
  }
}

fn paths() -> List<Text> {
  shelves = ["log", "backups", "runs", "restored"]
  shelves.flat_map(shelf => names_on(shelf).map(name => "db/{shelf}/{name}"))
    + ["db/data", "db/control"]
}

fn snapshot() -> Map<Text, List<u8>> { Map.of(paths(), path => (path, contents(path))) }

fn go_back_to(files: Map<Text, List<u8>>) {
  for path in paths() {
    if read_file_bytes(path) is not none { remove_file(path) }
  }

  for path, saved in files { write_file(path, saved) }
}

// A stray sealed range comes once the restore has begun, since it would be cleared away before.
fn restore_beside(path: Str, stray: [u8], moment: Int, image: [u8]) {
  remove_file("db/data")
  if path.contains("restored") { perform("restore db --to {moment} --ranges 1") }
  is_shared = read_file_bytes(path) == stray
  write_file(path, stray)
  seen = List.filled_by(10, page => run_command("read db {page} --at {moment} --raw"))
  for page, look in seen {
    expect look.stdout.bytes == image[page * 8..][..8] or (look.exit_code, look.stdout) == (1, "")
  }

  ran = run_command("restore db --to {moment}")
  if ran.exit_code == 0 {
    expect seen.all(look => look.exit_code == 0)
    expect contents("db/data") == image
  } else {
    expect ran.exit_code == 1 and not is_shared
    expect [path, "overlap", "the control file ends"].any(words => ran.stderr.contains(words))
  }
}

test "no file of another history becomes a page of this one" (seed: Int) with scenarios {
  set_time_limit(120s)
  with_small(() => {
    var rng = random.new(seed), own = History {}
    own.go_on(edit rng, "shared")
    at_the_fork = snapshot()
    var other = copy own
    other.go_on(edit rng, "other")
    strays = snapshot()
    go_back_to(at_the_fork)
    own.go_on(edit rng, "own")
    own_files = snapshot()

    for path, stray in strays {
      if path == "db/control" { continue }  // That's what says which history is this one.
      (moment, image) = rng.choice(own.images.last_items(2)) else panic("each step has an image")
      restore_beside(path, stray, moment, image)
      go_back_to(own_files)
    }
  })
}
