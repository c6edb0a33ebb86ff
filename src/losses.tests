// Restores that go through an accepted loss, by the real main on a simulated machine.
import server/scenarios { remove_file, run_command }
import ./main
import ./scenes { contents, init_tiny, output, perform }

fn restore_anew(options: Str = "") {
  remove_file("db/data")
  perform("restore db{options}")
}

// Moment 3 keeps moment 1 and gives up change 2. Its backup is lost, and so is the data file.
fn with_loss(beforehand: [Text], scene: fn()) {
  scenarios.run(main.main, autostart: false, () => {
    init_tiny()
    for change in ["0 0 GOOD", "0 0 OOPS"] { perform("write db", change) }
    for command in beforehand { perform(command) }
    restore_anew(" --to 1")
    perform("accept-loss db")
    perform("write db", "1 0 NEW")
    remove_file("db/backups/0000000003")
    remove_file("db/data")
    scene()
  })
}

fn words() -> Text {
  contents("db/data")[..32].utf8_lossy().replace("\0", " ").words().list().join(" ")
}

test "a given-up change doesn't come back when accept-loss's backup is lost" with scenarios {
  with_loss([each("status db", "backup db", "sort db")], () => {
    expect output("read db 0 --raw") == "GOOD\0\0\0\0"
    expect output("restore db").ends_with("the data file is back, at moment 4\n")
    expect words() == "GOOD NEW"
    expect output("verify db").starts_with("replayed the log from moment 0 to moment 4\n")
  })
}
