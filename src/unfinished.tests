// A data file that's moved away in the middle of a write, and put back later, under the real main.
import server/scenarios {
  becomes_true, power_loss, remove_file, run_command, set_disk_fault, start_command, write_file,
}
import ./main
import ./scenes { contents, init_tiny, output, perform, refusal }

const wrong_file =
  "the file db/data isn't this database's data file of moment 1; move it away, and restore"

fn restore_moment_one() {
  remove_file("db/data")
  perform("restore db --to 1")
}

test "the file of a killed write doesn't pass for the moment before it" with scenarios {
  scenarios.run(main.main, autostart: false, () => {
    init_tiny()
    perform("write db", "0 0 GOOD")
    set_disk_fault(:slow(1s))
    writer = start_command("write db")
    writer.type_text("0 0 BAD!\n")
    writer.close_input()
    expect becomes_true(1m, () => contents("db/data").starts_with("BAD!"))
    writer.signal(:kill)
    set_disk_fault(:ok)

    spoiled = contents("db/data")
    restore_moment_one()
    write_file("db/data", spoiled)
    for command in ["read db 0", "accept-loss db"] {
      expect run_command(command) == refusal(wrong_file)
    }

    expect output("status db").contains("data     wrong file, expected moment 1\n")

    restore_moment_one()
    expect run_command("read db 0 --raw").stdout == "GOOD\0\0\0\0"
  })
}

test "whatever stops a write, its file only passes for a moment that it holds whole"
    with scenarios {
  set_time_limit(120s)
  (is_moved, loses_power) = (each(false, true), each(false, true))
  scenarios.run(main.main, autostart: false, () => {
    // The pages are large, so that a power cut can keep any one of them and not the stamp.
    perform("init db --pages 3")
    perform("write db", "0 0 GOOD\n")
    older = contents("db/data")
    simulate(() => { _ = run_command("write db", input: "0 0 BAD!\n2 0 BAD!") })
    if loses_power { power_loss() }

    left = contents("db/data")
    is_committed = output("status db").contains("latest   moment 3\n")
    if is_moved and is_committed {
      restore_moment_one()
      write_file("db/data", left)
    }

    shown = output("status db")
    ran = [0, 2].map(page => run_command("read db {page}"))
    if ran[0].stdout.starts_with("page 0 at moment 3") {
      expect is_committed and ran.all(read => read.stdout.contains("BAD!") and read.stderr == "")
    } else if ran[0].stdout.starts_with("page 0 at moment 1") {
      expect left == older and (is_moved or not is_committed)
    } else {
      expect is_moved and ran.all(read => read == refusal(wrong_file))
      expect shown.contains("data     wrong file, expected moment 1\n")
    }
  })
}
