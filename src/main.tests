// These tests run the real main on a simulated machine.
import server/scenarios { check_all_or_nothing, run_command, write_file }
import ./scenes { init_small, output, perform, refusal }

fn with_database(scene: fn()) {
  scenarios.run(main, autostart: false, () => {
    perform(init_small)
    scene()
  })
}

test "init makes a database, and never writes over anything" with scenarios {
  with_database(() => {
    expect output("status db")
      .starts_with("pages    10 of 8 bytes, in 4 ranges\nlatest   moment 0\ndata     at moment 0\n")
    expect run_command(init_small) == refusal("the folder db isn't empty")
    write_file("mine/data", "precious")
    expect run_command("init mine") == refusal("the folder mine isn't empty")
    expect run_command("status mine") == refusal("there's no database in mine")
    expect run_command("init other --pages 0").exit_code == 2
  })
}

test "init happens whole or not at all" with scenarios {
  scenarios.run(main, autostart: false, () => check_all_or_nothing(init_small, reads: [
    "status db",
  ]))
}
