// Looks at earlier moments with `read --at`, by the real main on a simulated machine.
import server/scenarios {
  becomes_true, check_concurrent, power_loss, remove_file, run_command, start_command, write_file,
}
import ./scenes {
  all_files, contents, damage_first_block, damaged_file, fail_write, flip, output, perform, refusal,
  with_tiny,
}

const backup = "db/backups/0000000001"
const sorted_log = "db/log/0000000002-0000000003"
const first_run = "db/runs/0000000002-0000000002"
const last_log = "db/log/0000000004-0000000004"

// Page 1 at each moment of the history below.
const page_one: List<Text> = ["\0".repeat(8), "PAY.....", "PAYROLL.", "OOPSOLL.", "OOPSOLL!"]

// Moment 1 is backed up, changes 2 and 3 have a run each, and change 4 is unsorted.
fn with_history(scene: fn()) {
  with_tiny(() => {
    perform("write db", "1 0 PAY.....")
    perform("backup db")
    perform("write db", "1 3 ROLL\n1 0 OOPS")
    perform("sort db --run-size 1")
    perform("write db", "1 7 !")
    scene()
  })
}

fn look_at(moment: Int) -> Text { output("read db 1 --at {moment} --raw") }

test "a look shows a page as any read does, and says that it's from the history" with scenarios {
  with_tiny(() => {
    perform("write db", "1 0 PAYROLLS\n3 2 TAX\n1 0 OOPS\n")
    expect output("read db 1 --at 2")
      == "page 1 at moment 2, from the history\n"
        + "00000000  50 41 59 52 4f 4c 4c 53                           |PAYROLLS|\n"
    expect output("read db 3 --at 0")
      == "page 3 at moment 0, from the history\n"
        + "00000000  00 00 00 00 00 00 00 00                           |........|\n"
    expect output("read db 1 --at 3 --raw") == "OOPSOLLS"
    expect run_command("read db 1 --at 4") == refusal("the log ends at moment 3")

    latest = "00000000  4f 4f 50 53 4f 4c 4c 53                           |OOPSOLLS|\n"
    expect output("read db 1 --at 3") == "page 1 at moment 3, from the history\n{latest}"
    expect output("read db 1") == "page 1 at moment 3, from the data file\n{latest}"
    expect output("read --help").contains("--at MOMENT")
  })
}

test "a look is refused beyond the last page, or however far beyond the latest moment"
    with scenarios {
  with_history(() => {
    expect run_command("read db 4 --at 0") == refusal("there's no page 4")
    for moment in ["5", "9223372036854775808", "18446744073709551617"] {
      expect run_command("read db 1 --at {moment}") == refusal("the log ends at moment 4")
    }
  })
}

test "a moment that's negative or isn't a whole number is a wrong command line" with scenarios {
  with_history(() => {
    for moment in ["noon", "-1", "1.5", "2x", ""] {
      ran = run_command("read db 1 --at {moment}")
      expect (ran.exit_code, ran.stdout) == (2, "") and ran.stderr.contains("--at")
    }
  })
}

type Mishap = nothing | damaged | junk | lost | being_restored | behind

test "whatever has become of the data file, a look shows each moment and changes no file"
    with scenarios {
  mishap = each(Mishap.all)
  with_history(() => {
    if mishap is :lost | :being_restored | :behind { remove_file("db/data") }
    match mishap {
      :nothing | :lost => {}
      :damaged => flip(8)
      :junk => write_file("db/data", "junk")
      :being_restored => perform("restore db --to 2 --ranges 1")
      :behind => perform("restore db --to 2")
    }

    before = all_files()
    for moment, expected in page_one { expect look_at(moment) == expected }
    expect all_files() == before
  })
}

test "after looking, writes go on, and any of the moments can be restored" with scenarios {
  chosen = each(0..=4)
  with_history(() => {
    _ = look_at(chosen)
    expect output("write db", "0 0 MORE") == "wrote 1 change, up to moment 5\n"
    remove_file("db/data")
    for moment in 0..=4 { _ = look_at(moment) }
    perform("restore db --to {chosen}")
    expect contents("db/data")[8..16] == page_one[chosen].bytes
  })
}

test "a look goes neither beyond a gap, nor into a merged run whose log is lost" with scenarios {
  with_history(() => {
    perform("merge db")
    for path in [sorted_log, last_log] { remove_file(path) }
    for moment in [0, 1, 3] { expect look_at(moment) == page_one[moment] }
    expect run_command("read db 1 --at 2") == refusal("the log has a gap at changes 2-2")
    expect run_command("read db 1 --at 4") == refusal("the log has a gap at changes 4-4")
  })
}

test "a damaged file that a look needs is named" with scenarios {
  (path, needed_from) = each((backup, 1), (first_run, 2), (last_log, 4))
  with_history(() => {
    damage_first_block(path)
    expect run_command("read db 1 --at 4") == refusal(damaged_file(path))
    expect look_at(needed_from - 1) == page_one[needed_from - 1]
  })
}

test "a look shows a write that's unfinished, and leaves it for when the data file is back"
    with scenarios {
  with_history(() => {
    _ = fail_write("1 0 L", at: :mark)

    unfinished = contents("db/data")
    if each(false, true) { remove_file("db/data") } else { write_file("db/data", "junk") }
    expect look_at(5) == "LOPSOLL!"
    write_file("db/data", unfinished)
    expect output("write db", "1 1 A") == "wrote 1 change, up to moment 6\n"
  })
}

test "whatever stops a write, a moment that has been looked at survives a power cut"
    with scenarios {
  with_history(() => {
    simulate(() => { _ = run_command("write db", input: "1 0 L") })
    seen = run_command("read db 1 --at 5 --raw")
    expect seen.stdout == "LOPSOLL!" or seen == refusal("the log ends at moment 4")
    power_loss()
    if seen.exit_code == 0 { expect output("read db 1 --raw") == seen.stdout }
  })
}

test "a look doesn't wait for a running restore" with scenarios {
  with_history(() => {
    remove_file("db/data")
    restorer = start_command("restore db --pause 2s")
    expect becomes_true(1s, () => restorer.stdout().contains("sealed range 0"))
    expect look_at(2) == page_one[2]
    expect output("status db").contains("with 1 of 2 ranges sealed")
    expect restorer.wait_for_exit(1m) == 0
  })
}

test "a look that's held up at any point isn't upset by a merge or by later writes" with scenarios {
  set_time_limit(120s)
  other = each("merge db", "work db --days 2 --changes 1", "sort db", "backup db")
  with_history(() => {
    if each(false, true) { remove_file(sorted_log) }
    check_concurrent("read db 1 --at 4 --raw", other, reads: ["status db"])
  })
}

test "a look falls back on the log if a merge drops its moment meanwhile" with scenarios {
  with_history(() => check_concurrent("read db 1 --at 2 --raw", "merge db", reads: ["status db"]))
}
