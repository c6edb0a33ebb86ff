// What a command says of its work when the disk fails, under the real main.
import server/scenarios { run_command, set_disk_fault }
import ./main
import ./scenes { init_tiny, output }

test "a write whose disk fails after the commit says that it counts" with scenarios {
  scenarios.run(main.main, autostart: false, () => {
    init_tiny()
    set_disk_fault(:error_after(8))  // That's as far as the data file's first sync.
    ran = run_command("write db", input: "0 0 ONE\n1 0 TWO")
    set_disk_fault(:ok)
    expect output("read db 1 --raw") == "TWO\0\0\0\0\0"
    expect ran.exit_code == 1 and ran.stderr.contains("db/data")
    expect ran.stderr.contains("the write counts, up to moment 2")
  })
}
