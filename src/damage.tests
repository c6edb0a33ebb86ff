// Damage to the data file, under the real main on a simulated machine.
import server/scenarios { CommandResult, remove_file, run_command, write_file }
import ./main
import ./scenes { contents, init_tiny, names_on, output, perform, refusal }

fn with_payroll(scene: fn()) {
  scenarios.run(main.main, autostart: false, () => {
    init_tiny()
    perform("write db", "1 0 PAYROLL")
    scene()
  })
}

fn flip(at: Int, bits: u8 = 1) {
  var data = contents("db/data")
  data[at] ^= bits
  write_file("db/data", data)
}

fn damage_report(page: Int) -> CommandResult {
  refusal("page {page} is damaged; move the data file away, and restore")
}

test "a damaged page isn't read, backed up or written, and a restore cures it" with scenarios {
  with_payroll(() => {
    flip(8, 'P' ^ 'X')
    for command in ["read db 1", "backup db", "accept-loss db", "work db --changes 200"] {
      expect run_command(command) == damage_report(1)
    }

    expect run_command("write db", input: "0 0 sound\n1 7 !") == damage_report(1)
    expect output("status db").contains("at moment 1\nbackups  0\nlog      1-1\n")
    perform("write db", "0 0 SOUND")
    expect output("read db 0 --raw") == "SOUND\0\0\0"

    remove_file("db/data")
    perform("restore db")
    expect output("read db 1 --raw") == "PAYROLL\0"
  })
}
