// An old copy of the control file is put back, under the real main on a simulated machine.
import random
import server/scenarios { CommandResult, remove_file, run_command, write_file }
import ./mishaps { Scene }
import ./scenes {
  all_files, contents, fail_write, lose_data, names_on, output, perform, refusal, restore_anew,
  with_small, with_tiny, with_tiny_backed_up,
}
import ./three_days { page_nine, with_three_days }

pub const second_write = "db/log/0000000002-0000000002"

// The control file is one write behind, and the data file is lost.
pub fn with_old_control(scene: fn()) {
  with_tiny_backed_up(() => {
    perform("write db", "0 0 ONE")
    control = contents("db/control")
    perform("write db", "1 0 TWO")
    write_file("db/control", control)
    remove_file("db/data")
    scene()
  })
}

test "a write that an old control file lacks is named by restore, and then set aside"
    with scenarios {
  with_old_control(() => {
    only_copy = contents(second_write)
    restores = [run_command("restore db"), run_command("restore db")]
    ran = run_command("write db", input: "1 0 OTHER")
    expect names_on("aside").map(name => contents("db/aside/{name}")) == [only_copy]
    expect ran.exit_code == 0 and ran.stderr.contains("set aside {second_write}")
    for restore in restores {
      expect restore.exit_code == 0 and restore.stdout.ends_with("at moment 1\n")
      expect restore.stderr.contains(second_write)
    }

    expect output("status db").ends_with("\naside    1 file\n")
    restore_anew()
    expect output("read db 1 --raw") == "OTHER\0\0\0"
  })
}

test "an old copy of the control file is refused, and the later log is kept" with scenarios {
  with_three_days(() => {
    stale = contents("db/control")
    for day in ["9 4 f", "9 5 g"] { perform("write db", day) }
    latest = contents("db/control")
    write_file("db/control", stale)
    _ = lose_data()
    ran = [run_command("restore db"), run_command("write db", input: "9 4 X\n9 5 Y")]
    expect names_on("log").has("0000000008-0000000008")
    refused = refusal(
      "the control file ends at moment 6, but there's a log file or a backup of moment 8; put the latest control file back, or move the later files away"
    )
    named = [7, 8].map(
      moment => "pagewise: db/log/000000000{moment}-000000000{moment} is beyond the latest moment, 6, so it isn't used; the control file may be an old copy\n"
    )
    expect ran == [CommandResult { ..refused, stderr: named.join("") + refused.stderr }, refused]

    write_file("db/control", latest)
    expect page_nine() == "abcafg.d"
  })
}

test "an old control file doesn't get an old page served from a sealed range" with scenarios {
  with_tiny(() => {
    perform("write db", "1 0 OLD")
    _ = lose_data()
    perform("read db 1")
    stale = contents("db/control")
    perform("restore db")
    for change in ["1 0 NEW", "1 0 NEWEST"] { perform("write db", change) }
    write_file("db/control", stale)
    ran = run_command("read db 1")
    expect (ran.exit_code, ran.stdout) == (1, "") and ran == run_command("verify db")
    expect ran.stderr.contains("the control file ends at moment 1")
  })
}

test "a later write's log file stops a read, even of a sound data file" with scenarios {
  with_tiny(() => {
    for change in ["0 0 ONE", "0 0 TWO"] { perform("write db", change) }
    write_file("db/log/0000000004-0000000004", "a later write's log file")
    ran = run_command("read db 0")
    expect (ran.exit_code, ran.stdout) == (1, "") and ran.stderr.contains("control")
  })
}

test "a look refuses an old copy of the control file" with scenarios {
  with_three_days(() => {
    control = contents("db/control")
    for _ in 0..2 { perform("write db", "0 0 MORE") }
    write_file("db/control", control)
    ran = run_command("read db 1 --at 2")
    expect (ran.exit_code, ran.stdout) == (1, "")
    expect ran.stderr.contains("the control file ends at moment 6")
  })
}

// What a database can be in the middle of when its control file is copied.
type Stage = at_rest | writing | restoring | all_sealed | behind

fn reach(stage: Stage) {
  if stage is :restoring | :all_sealed | :behind { remove_file("db/data") }
  match stage {
    :at_rest => {}
    :writing => _ = fail_write("1 0 ODD", at: :pages)
    :restoring => perform("read db 1")
    :all_sealed => for page in [0, 3, 6, 9] { perform("read db {page}") }
    :behind => perform("restore db --to 0")
  }
}

test "every command but status refuses an old control file, whenever it was copied" with scenarios {
  (stage, is_lost) = (each(Stage.all), each(false, true))
  with_small(() => {
    perform("write db", "1 0 OLD")
    reach(stage)
    control = contents("db/control")
    for command in ["restore db", "accept-loss db", "work db --days 2 --changes 3"] {
      perform(command)
    }

    write_file("db/control", control)
    if is_lost { remove_file("db/data") }

    (before, refused) = (all_files(), run_command("verify db"))
    expect (refused.exit_code, refused.stdout) == (1, "")
    expect refused.stderr.contains("the control file ends at moment")
    reads: List<Text> = ["read db 1", "read db 1 --raw", "read db 9", "read db 1 --at 1"]
    others = ["write", "work", "backup", "sort", "merge", "repair", "accept-loss", "report"]
    for command in reads + others.map(name => "{name} db") {
      expect run_command(command) == refused
    }

    expect run_command("restore db").stderr.ends_with(refused.stderr)
    expect all_files() == before
  })
}

test "no command destroys what's later than an old control file" (seed: Int) with scenarios {
  with_small(() => {
    var scene = Scene { rng: random.new(seed) }
    for _ in 0..scene.rng.below(3) { scene.work_a_day() }
    (control, data) = (contents("db/control"), contents("db/data"))

    // A copy that's just one write behind is what a killed write leaves, as in abandoned.tests.
    for _ in 0..scene.rng.between(2, 4) { scene.work_a_day() }
    write_file("db/control", control)
    match scene.rng.below(3) {
      0 => write_file("db/data", data)
      1 => remove_file("db/data")
      else => {}
    }

    scene.run("restore db{if scene.rng.below(2) == 0 { " --to 0" } else { "" }}")
    scene.run("accept-loss db")
    scene.carry_on()
  })
}
