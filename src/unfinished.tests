// A data file that's moved away in the middle of a write, and put back later, under the real main.
import server/scenarios {
  becomes_true, power_loss, remove_file, run_command, set_disk_fault, start_command, write_file,
}
import ./scenes {
  contents, fail_write, output, perform, repair_notice, restore_anew, with_database,
  with_tiny_backed_up, wrong_file,
}

test "the file of a killed write doesn't pass for the moment before it" with scenarios {
  with_tiny_backed_up(() => {
    perform("write db", "0 0 GOOD")
    set_disk_fault(:slow(1s))
    writer = start_command("write db")
    writer.type_text("0 0 BAD!\n")
    writer.close_input()
    expect becomes_true(1m, () => contents("db/data").starts_with("BAD!"))
    writer.signal(:kill)
    set_disk_fault(:ok)

    spoiled = contents("db/data")
    restore_anew("--to 1")
    write_file("db/data", spoiled)
    for command in ["read db 0", "accept-loss db"] { expect run_command(command) == wrong_file(1) }

    expect output("status db").contains("data     wrong file, expected moment 1\n")

    restore_anew("--to 1")
    expect run_command("read db 0 --raw").stdout == "GOOD\0\0\0\0"
  })
}

test "whatever stops a write, its file only passes for a moment that it holds whole"
    with scenarios {
  set_time_limit(120s)
  (is_moved, loses_power) = (each(false, true), each(false, true))

  // The pages are large, so that a power cut can keep any one of them and not the stamp.
  // Both have been written before. The next test has one that hasn't.
  with_database("--pages 3", () => {
    perform("write db", "0 0 GOOD\n2 0 GOOD")
    older = contents("db/data")
    simulate(() => { _ = run_command("write db", input: "0 0 BAD!\n2 0 BAD!") })
    if loses_power { power_loss() }

    left = contents("db/data")
    is_committed = run_command("read db 0 --at 4").exit_code == 0
    if is_moved and is_committed {
      restore_anew("--to 2")
      write_file("db/data", left)
    }

    shown = output("status db")
    ran = [0, 2].map(page => run_command("read db {page}"))
    if ran[0].stdout.starts_with("page 0 at moment 4") {
      expect is_committed and ran.all(read => read.stdout.contains("BAD!") and read.stderr == "")
    } else if ran[0].stdout.starts_with("page 0 at moment 2") {
      expect left == older and (is_moved or not is_committed)
    } else {
      expect is_moved and ran.all(read => read == wrong_file(2))
      expect shown.contains("data     wrong file, expected moment 2\n")
    }
  })
}

test "a page that a failed sync kept from the disk for good is found, and repaired" with scenarios {
  with_database("--pages 3", () => {
    perform("write db", "0 0 GOOD")
    expect fail_write("2 0 NEW", at: :pages, checks_next_run: false).contains("the write counts")
    perform("read db 0")
    power_loss()
    ran = run_command("read db 2 --raw")
    expect ran.stdout.starts_with("NEW") and ran.stderr == repair_notice(2, 2)
  })
}

test "a file that has the whole write is still taken back, if its log file goes bad"
    with scenarios {
  with_tiny_backed_up(() => {
    perform("write db", "0 0 GOOD")
    _ = fail_write("0 0 ONLY", at: :last_commit)
    (whole, log_file) = (contents("db/data"), "db/log/0000000002-0000000002")
    write_file(log_file, "junk")
    expect run_command("read db 0").stderr.contains("{log_file} is damaged")
    expect contents("db/data") == whole

    remove_file(log_file)
    restore_anew("--to 1")
    write_file("db/data", whole)
    expect output("read db 0 --raw") == "ONLY\0\0\0\0"
  })
}
