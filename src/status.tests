// What `status` says of the data file, under the real main on a simulated machine.
import server/scenarios { write_file }
import ./main
import ./scenes { init_tiny, output, perform }

fn with_one_write(scene: fn()) {
  scenarios.run(main.main, autostart: false, () => {
    init_tiny()
    perform("write db", "0 0 ONE")
    scene()
  })
}

fn data_line() -> Text { copy output("status db").lines()[2] }

test "status doesn't vouch for junk" with scenarios {
  with_one_write(() => {
    write_file("db/data", "junk")
    expect data_line() == "data     wrong file, expected moment 1"
  })
}
