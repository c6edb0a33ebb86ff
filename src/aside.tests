// Log files and backups that are beyond the latest moment, under the real main.
import server/scenarios { power_loss, remove_file, run_command, write_file }
import ./main
import ./scenes { contents, init_tiny, names_on, output, perform }

const second_write = "db/log/0000000002-0000000002"

// The control file is one write behind, and the data file is lost.
fn with_old_control(scene: fn()) {
  scenarios.run(main.main, autostart: false, () => {
    init_tiny()
    perform("write db", "0 0 ONE")
    control = contents("db/control")
    perform("write db", "1 0 TWO")
    write_file("db/control", control)
    remove_file("db/data")
    scene()
  })
}

test "a write that an old control file lacks is named by restore, and then set aside"
    with scenarios {
  with_old_control(() => {
    only_copy = contents(second_write)
    restores = [run_command("restore db"), run_command("restore db")]
    ran = run_command("write db", input: "1 0 OTHER")
    expect names_on("aside").map(name => contents("db/aside/{name}")) == [only_copy]
    expect ran.exit_code == 0 and ran.stderr.contains("set aside {second_write}")
    for restore in restores {
      expect restore.exit_code == 0 and restore.stdout.ends_with("at moment 1\n")
      expect restore.stderr.contains(second_write)
    }

    expect output("status db").ends_with("\naside    1 file\n")
    remove_file("db/data")
    perform("restore db")
    expect output("read db 1 --raw") == "OTHER\0\0\0"
  })
}

test "whatever fails while a file is set aside, it's kept" with scenarios {
  with_old_control(() => {
    only_copy = contents(second_write)
    _ = run_command("restore db")
    simulate(() => { _ = run_command("write db", input: "1 0 OTHER") })
    expect run_command("write db", input: "2 0 AGAIN").exit_code == 0
    power_loss()
    expect names_on("aside").any(name => contents("db/aside/{name}") == only_copy)
  })
}
