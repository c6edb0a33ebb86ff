// Repairs, by the real main on a simulated machine.
import sim
import server/scenarios {
  CommandResult, check_concurrent, power_loss, remove_file, run_command, write_file,
}
import ./home
import ./main
import ./scenes {
  all_files, beyond_repair, contents, damage_first_block, damaged_file, flip, output, perform,
  refusal, repair_notice, restore_anew, tiny_layout, with_tiny, wrong_file,
}

const backup = "db/backups/0000000001"
const run = "db/runs/0000000002-0000000003"
const last_log = "db/log/0000000004-0000000004"

// Page 1 has a part from the backup, a part from a run and a part from unsorted log. The scene is
// given a copy of the sound data file.
fn with_history(scene: fn([u8])) {
  scenarios.run(main_with_batches, autostart: false, () => {
    perform("init db {tiny_layout}")
    perform("write db", "1 0 PAY.....")
    perform("backup db")
    perform("write db", "1 3 ROLL\n3 2 TAX")
    perform("sort db")
    perform("write db", "1 7 !")
    scene(contents("db/data"))
  })
}

fn damage_bytes(page: Int) { flip(page * 8 + 5) }

fn damage_checksum(page: Int) { flip(40 + page * 4) }

// Page 2 stays sound.
fn damage_three_ways() {
  for page in [0, 1] { damage_bytes(page) }
  for page in [1, 3] { damage_checksum(page) }
}

const three_damaged = """
  page 0 is damaged
  page 1 is damaged
  page 3 is damaged
  checked 4 pages: 3 damaged, 0 repaired

  """

test "with no damage, a repair needs only the right data file" with scenarios {
  with_tiny(() => {
    perform("write db", "1 0 PAYROLL\n3 2 TAX\n")
    expect output("repair db --check") == "checked 4 pages: 0 damaged, 0 repaired\n"
    expect output("repair db --page 3") == "checked 1 page: 0 damaged, 0 repaired\n"
    expect run_command("repair db --page 4") == refusal("there's no page 4")
    write_file("db/log/0000000001-0000000002", "a damaged log file")
    expect output("repair db") == "checked 4 pages: 0 damaged, 0 repaired\n"

    write_file("db/data", "junk")
    expect run_command("repair db") == wrong_file(2)
    expect output("status db").lines() == [
      "pages    4 of 8 bytes, in 2 ranges",
      "latest   moment 2",
      "data     wrong file, expected moment 2",
      "backups  none",
      "log      1-2",
      "runs     none",
    ]
  })
}

test "a repair puts right bytes, checksums or both, and leaves no other trace" with scenarios {
  with_history(_ => {
    before = all_files()
    damage_three_ways()

    // Two seeks in the backup (38 bytes), two in the run (29), one in the log (12), and two to
    // write.
    expect output("repair db").lines() == [
      "repaired page 0 at moment 4",
      "repaired page 1 at moment 4",
      "repaired page 3 at moment 4",
      "checked 4 pages: 3 damaged, 3 repaired",
      "rebuilding took 7 seeks, 79 B read and 24 B written: 56 ms of disk time",
    ]
    expect all_files() == before
  })
}

test "--page repairs that page and no other" with scenarios {
  with_history(_ => {
    damage_three_ways()
    expect output("repair db --page 2") == "checked 1 page: 0 damaged, 0 repaired\n"
    expect output("repair db --page 1")
      .starts_with("repaired page 1 at moment 4\nchecked 1 page: 1 damaged, 1 repaired\n")
    expect run_command("repair db --check").stdout
      == "page 0 is damaged\npage 3 is damaged\nchecked 4 pages: 2 damaged, 0 repaired\n"
  })
}

test "--check changes nothing, and needs no backup, run or log" with scenarios {
  with_history(_ => {
    if each(false, true) {
      for path in [backup, run] { write_file(path, "junk") }
      remove_file(last_log)
    }

    damage_three_ways()
    before = all_files()
    expect run_command("repair db --check") == CommandResult { exit_code: 1, stdout: three_damaged }
    expect run_command("repair db --check --page 3") == CommandResult {
      exit_code: 1,
      stdout: "page 3 is damaged\nchecked 1 page: 1 damaged, 0 repaired\n",
    }

    expect all_files() == before
  })
}

test "a gap stops every page's repair, until the missing file is back" with scenarios {
  with_history(sound => {
    missing = contents(last_log)
    remove_file(last_log)
    expect output("repair db") == "checked 4 pages: 0 damaged, 0 repaired\n"
    damage_three_ways()
    before = all_files()
    expect run_command("repair db") == CommandResult {
      exit_code: 3,
      stdout: three_damaged,
      stderr: "pagewise: can't repair: the log has a gap at changes 4-4\n",
    }

    expect run_command("read db 3") == beyond_repair(3, "the log has a gap at changes 4-4")

    expect all_files() == before

    write_file(last_log, missing)
    perform("repair db")
    expect contents("db/data") == sound
  })
}

test "a damaged file that a repair needs is named" with scenarios {
  path = each(backup, run, last_log)
  with_history(_ => {
    damage_three_ways()
    damage_first_block(path)
    before = all_files()
    cause = damaged_file(path)
    expect run_command("repair db") == refusal(cause)
    expect run_command("read db 1 --raw") == beyond_repair(1, cause)
    expect all_files() == before
  })
}

test "with the log sorted and merged, a page needs only its range of the backup and the run"
    with scenarios {
  with_history(sound => {
    for command in ["sort db", "merge db"] { perform(command) }
    for path, _ in all_files() {
      if path is not ("db/data" | "db/control") { damage_first_block(path) }
    }

    damage_bytes(3)
    expect output("repair db").contains("rebuilding took 3 seeks")
    expect contents("db/data") == sound
  })
}

test "a repair says whether the data file is lost or being restored, and begins nothing"
    with scenarios {
  (has_begun, options) = (each(false, true), each("", " --check", " --page 1"))
  with_history(_ => {
    remove_file("db/data")
    if has_begun { perform("restore db --ranges 1") }
    before = all_files()
    problem = if has_begun {
      "being restored; finish the restore first"
    } else {
      "lost; restore it first"
    }

    expect run_command("repair db{options}") == refusal("the data file is {problem}")
    expect all_files() == before
  })
}

test "a data file at an earlier moment is repaired to that, and still takes no writes"
    with scenarios {
  with_history(_ => {
    restore_anew("--to 2")
    perform("merge db")  // The only run that's left goes beyond moment 2.
    (before, reported) = (all_files(), output("report db"))
    damage_three_ways()
    expect output("repair db").starts_with("repaired page 0 at moment 2\n")
    expect all_files() == before and output("report db") == reported
    expect run_command("write db", input: "0 0 x").stderr.contains("restored only to moment 2")
  })
}

test "a read repairs its own page and no other" with scenarios {
  with_history(_ => {
    damage_three_ways()
    ran = run_command("read db 1")
    expect (ran.exit_code, ran.stderr) == (0, repair_notice(1, 4))
    expect ran.stdout.starts_with("page 1 at moment 4, repaired on demand\n")
    expect ran.stdout.contains("PAYROLL!")
    expect output("read db 1") == ran.stdout.replace("repaired on demand", "from the data file")

    expect run_command("read db 3 --raw")
      == CommandResult { stdout: "\0\0TAX\0\0\0", stderr: repair_notice(3, 4) }
    expect run_command("repair db --check").stdout
      == "page 0 is damaged\nchecked 4 pages: 1 damaged, 0 repaired\n"
  })
}

// Adds a command, `batches`, which is like `repair db` with a batch for each range that has damage.
fn main_with_batches() -> u8 {
  if Env.args()[0] != "batches" { return main.main() }
  folder = home.open("db") catch _ { return 1 }
  session = engine.open(folder) catch _ { return 1 }
  outcome = sweep(session.db, none, false, finding => {
    Console.print("{finding}")
    _ = Stdout.flush()
  }, batch_bytes: 1) catch _ {
    return 1
  }

  Console.print(
    "{outcome.damaged} damaged, {outcome.repaired} repaired, {outcome.effort.seeks} seeks"
  )
  0
}

test "a repair in batches reads the unsorted log once for each" with scenarios {
  with_history(sound => {
    damage_three_ways()
    expect output("batches")
      == [0, 1, 3].map(page => "repaired page {page} at moment 4\n").join("")
        + "3 damaged, 3 repaired, 8 seeks\n"
    expect contents("db/data") == sound

    damage_three_ways()
    remove_file(last_log)
    expect output("batches")
      == [0, 1, 3].map(page => "page {page} is damaged\n").join("")
        + "3 damaged, 0 repaired, 0 seeks\n"
  })
}

test "whatever stops a repair, each page is right or known to be damaged, and stays as reported"
    with scenarios {
  set_time_limit(120s)
  command = each("repair db", "batches", "read db 1 --raw")
  with_history(sound => {
    damage_three_ways()
    ran = simulate(() => run_command(command))
    power_loss()

    listed = run_command("repair db --check").stdout
    expect listed.contains("checked 4 pages")
    for page in 0..4 {
      if listed.contains("page {page} is damaged") {
        expect page != 2 and not (ran.stdout + ran.stderr).contains("repaired page {page}")
      } else {
        expect contents("db/data")[page * 8..][..8] == sound[page * 8..][..8]
      }
    }

    perform("repair db")
    expect contents("db/data") == sound
  })
}

test "whatever stops a repair, a write that follows it is kept through a power cut" with scenarios {
  with_history(_ => {
    damage_three_ways()
    simulate(() => { _ = run_command("repair db") })
    is_written = run_command("write db", input: "1 0 B").exit_code == 0
    power_loss()
    expect run_command("read db 1 --raw").stdout == if is_written { "BAYROLL!" } else { "PAYROLL!" }
  })
}

test "a repair takes its turn beside another command" with scenarios {
  set_time_limit(120s)
  (first, second) = (each("repair db", "read db 1"), each("repair db", "read db 1", "write db"))
  with_history(_ => {
    damage_three_ways()
    check_concurrent(
      first,
      second,
      reads: ["repair db --check", "read db 1"],
      second_input: "1 0 B",
    )
  })
}

test "a file of another moment that's put in place at any point of a repair is left alone"
    with scenarios {
  set_time_limit(120s)
  operation = each(1..=150)
  with_history(sound => {
    perform("write db", "1 0 B")
    damage_three_ways()
    stale = concat(["????????????", sound[12..]])
    (_, put_back) = sim.pause_at_file_operation(
      operation,
      1m,
      () => run_command("repair db"),
      _ => {
        remove_file("db/data")
        write_file("db/data", stale)
      },
    )

    if put_back is none { return }
    expect operation < 150  // So no operation was left out.
    expect contents("db/data") == stale
  })
}
