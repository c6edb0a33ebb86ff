// Accepting a loss, and the restores that go through one, by the real main on a simulated machine.
import server/scenarios { check_all_or_nothing, remove_file, run_command, write_file }
import ./home
import ./main
import ./status
import ./three_days { page_nine, second_day, with_three_days, write_three_days }
import ./scenes { contents, flip, lose_data, output, perform, restore_anew, with_tiny_backed_up }

// Moment 3 keeps moment 1 and gives up change 2. Its backup is lost, and so is the data file.
fn with_loss(beforehand: [Text], scene: fn()) {
  with_tiny_backed_up(() => {
    for change in ["0 0 GOOD", "0 0 OOPS"] { perform("write db", change) }
    for command in beforehand { perform(command) }
    restore_anew("--to 1")
    perform("accept-loss db")
    perform("write db", "1 0 NEW")
    remove_file("db/backups/0000000003")
    remove_file("db/data")
    scene()
  })
}

fn words() -> Text {
  contents("db/data")[..32].utf8_lossy().replace("\0", " ").words().list().join(" ")
}

test "a given-up change doesn't come back when accept-loss's backup is lost" with scenarios {
  with_loss([each("status db", "backup db", "sort db")], () => {
    expect output("read db 0 --raw") == "GOOD\0\0\0\0"
    expect output("restore db").ends_with("the data file is back, at moment 4\n")
    expect words() == "GOOD NEW"
    expect output("verify db").starts_with("replayed the log from moment 0 to moment 4\n")
  })
}

test "--to reaches an accepted moment or a given-up one, and that can be accepted in turn"
    with scenarios {
  with_loss([], () => {
    perform("restore db --to 3")
    expect words() == "GOOD"
    restore_anew("--to 2")
    perform("accept-loss db")
    perform("write db", "2 0 LATER")
    remove_file("db/backups/0000000005")
    for (options, expected) in [("", "OOPS LATER"), ("--to 4", "GOOD NEW")] {
      restore_anew(options)
      expect words() == expected
      perform("verify db")
    }
  })
}

test "a restore goes through several losses, and a gap ends it in the kept history" with scenarios {
  with_loss(["backup db"], () => {
    perform("restore db")
    perform("write db", "1 0 BAD")
    restore_anew("--to 4")
    perform("accept-loss db")
    perform("write db", "2 0 LATER")
    remove_file("db/backups/0000000006")
    restore_anew()
    expect words() == "GOOD NEW LATER"
    expect output("report db").words().list().join(" ").contains("in time order 3 ")

    for (missing, reached, expected) in [(7, 6, "GOOD NEW"), (4, 3, "GOOD"), (1, 0, "")] {
      name = "{missing.zero_pad(10)}-{missing.zero_pad(10)}"
      remove_file("db/log/{name}")
      remove_file("db/runs/{name}")
      remove_file("db/data")
      ran = run_command("restore db")
      expect ran.exit_code == 3 and ran.stdout.ends_with("at moment {reached}\n")
      expect words() == expected
    }
  })
}

test "a backup of the kept moment leads to the accepted one, with no log before it" with scenarios {
  with_loss([], () => {
    perform("restore db --to 1")
    perform("backup db")
    for shelf in ["log", "runs"] { remove_file("db/{shelf}/0000000001-0000000001") }
    restore_anew()
    expect words() == "GOOD NEW"
  })
}

test "a merge doesn't mix a given-up change into the only run that has a kept one" with scenarios {
  with_loss(["sort db --run-size 1"], () => {
    remove_file("db/log/0000000001-0000000001")
    expect output("merge db") == "nothing to merge\n"
    perform("restore db")
    expect words() == "GOOD NEW"
  })
}

test "a repair follows the history of the data file's own moment, kept or given up" with scenarios {
  (moment, expected) = each((1, "GOOD"), (2, "OOPS"), (3, "GOOD"), (4, "GOOD NEW"))
  with_loss([each("status db", "backup db", "sort db")], () => {
    perform("restore db --to {moment}")
    for page in [0, 1] { flip(page * 8) }
    expect output("repair db").starts_with("repaired page 0 at moment {moment}\n")
    expect words() == expected
  })
}

test "a look follows the history of its own moment, and brings nothing back" with scenarios {
  with_loss([each("status db", "backup db", "sort db")], () => {
    for (moment, word) in [(1, "GOOD"), (2, "OOPS"), (3, "GOOD"), (4, "GOOD")] {
      expect output("read db 0 --at {moment} --raw") == "{word}\0\0\0\0"
    }

    perform("restore db")
    expect words() == "GOOD NEW"
  })
}

test "once a loss is accepted, work goes on, and the lost changes never come back" with scenarios {
  with_three_days(() => {
    (_, missing) = (lose_data(), contents(second_day))
    remove_file(second_day)
    expect run_command("restore db").exit_code == 3
    expect output("accept-loss db") == "gave up changes 3-6, and backed up the rest as moment 7\n"
    expect output("accept-loss db") == "nothing was lost\n"
    perform("write db", "9 5 f")

    write_file(second_day, missing)
    restore_anew()
    expect page_nine() == "aaaa.f.."

    // The older backup leads to the history that was kept, too.
    _ = lose_data()
    remove_file("db/backups/0000000007")
    perform("restore db")
    expect page_nine() == "aaaa.f.."
  })
}

// A second try sets the first one's backup aside, so that line of `status` is left out.
fn main_without_aside_line() -> u8 {
  if Env.args()[0] != "status" { return main.main() }
  lines = status.describe(home.open("db")) catch _ { return 1 }
  for line in lines {
    if not line.starts_with("aside ") { Console.print(line) }
  }

  0
}

test "accepting a loss happens whole or not at all" with scenarios {
  scenarios.run(main_without_aside_line, autostart: false, () => {
    write_three_days()
    restore_anew("--to 2")
    check_all_or_nothing("accept-loss db", reads: ["status db", "read db 9"])
  })
}
