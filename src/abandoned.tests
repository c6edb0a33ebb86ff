// The files that a command leaves if it's killed just before it commits, under the real main.
import random
import server/scenarios { remove_file, run_command, write_file }
import ./mishaps { Scene, files_on }
import ./scenes {
  abandon, contents, damaged_file, lose_data, output, perform, refusal, restore_anew, with_small,
}
import ./three_days { page_nine, with_three_days }

// Gives out the moments of a command that was abandoned.
fn supersede(command: Str, input: Str = "") {
  ran = run_command(command, input: input)
  expect ran.exit_code == 0 and ran.stderr.lines() is [line] and line.contains("set aside")
}

test "the log file of a write that never happened isn't replayed if it's put back" with scenarios {
  with_three_days(() => {
    abandon(() => perform("write db", "9 0 X\n9 1 Y"))
    abandoned = contents("db/log/0000000007-0000000008")
    supersede("write db", "9 0 f")
    perform("write db", "9 1 g\n9 2 h")
    before = lose_data()
    write_file("db/log/0000000007-0000000008", abandoned)
    expect run_command("restore db")
      == refusal("the log files 7-7 and 7-8 overlap; remove the one whose write never happened")

    remove_file("db/log/0000000007-0000000008")
    perform("restore db")
    expect contents("db/data") == before
  })
}

test "the log file of a write that never happened can't take the true one's place" with scenarios {
  with_three_days(() => {
    path = "db/log/0000000007-0000000007"
    abandon(() => perform("write db", "9 0 X"))
    abandoned = contents(path)
    supersede("write db", "9 0 f")
    _ = lose_data()
    write_file(path, abandoned)
    expect run_command("read db 9 --raw") == refusal(damaged_file(path))
  })
}

test "the backup of an accept-loss that never happened isn't restored" with scenarios {
  with_three_days(() => {
    found_later = lose_data()
    perform("restore db --to 2")
    abandon(() => perform("accept-loss db"))
    write_file("db/data", found_later)
    supersede("write db", "9 5 f")
    restore_anew()
    expect page_nine() == "abca.f.d"
  })
}

test "a write that never happened doesn't become the moment that accept-loss gives out"
    with scenarios {
  with_three_days(() => {
    abandon(() => perform("write db", "9 0 X"))
    expect output("status db").contains("log      1-1 2-2 3-4 5-6\n")
    _ = lose_data()
    expect run_command("restore db --to 2").stderr.contains("is beyond the latest moment")
    supersede("accept-loss db")
    _ = lose_data()
    remove_file("db/backups/0000000007")
    perform("restore db")
    expect page_nine() == "aaaa...."
  })
}

test "no command destroys an uncommitted log file or backup, however many have its name" (seed: Int)
    with scenarios {
  set_time_limit(120s)
  with_small(() => {
    var scene = Scene { rng: random.new(seed) }
    for _ in 0..4 {
      is_loss = scene.rng.below(2) == 0
      if is_loss {
        remove_file("db/data")
        scene.run("restore db --to 0")
      }

      command = if is_loss {
        "accept-loss db"
      } else {
        "work db --days 1 --changes {scene.rng.between(1, 2)}"
      }

      for _ in 0..scene.rng.below(4) { scene.run_uncommitted(command) }
      scene.run(command)
    }

    expect files_on("aside").size == scene.uncommitted.size
  })
}
