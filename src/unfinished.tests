// A data file that's moved away in the middle of a write, and put back later, under the real main.
import server/scenarios {
  becomes_true, remove_file, run_command, set_disk_fault, start_command, write_file,
}
import ./main
import ./scenes { contents, init_tiny, output, perform, refusal }

const wrong_file =
  "the file db/data isn't this database's data file of moment 1; move it away, and restore"

fn restore_moment_one() {
  remove_file("db/data")
  perform("restore db --to 1")
}

test "the file of a killed write doesn't pass for the moment before it" with scenarios {
  scenarios.run(main.main, autostart: false, () => {
    init_tiny()
    perform("write db", "0 0 GOOD")
    set_disk_fault(:slow(1s))
    writer = start_command("write db")
    writer.type_text("0 0 BAD!\n")
    writer.close_input()
    expect becomes_true(1m, () => contents("db/data").starts_with("BAD!"))
    writer.signal(:kill)
    set_disk_fault(:ok)

    spoiled = contents("db/data")
    restore_moment_one()
    write_file("db/data", spoiled)
    for command in ["read db 0", "accept-loss db"] {
      expect run_command(command) == refusal(wrong_file)
    }

    expect output("status db").contains("data     wrong file, expected moment 1\n")

    restore_moment_one()
    expect run_command("read db 0 --raw").stdout == "GOOD\0\0\0\0"
  })
}
