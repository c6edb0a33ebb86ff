// Out-of-date records that carry checksums of their own, under the real main.
import server/scenarios { CommandResult, remove_file, run_command, write_file }
import ./main
import ./scenes { contents, damaged_page, init_tiny, output, perform, repair_notice }

test "a page whose write was lost is found, though each version ends in its own CRC-32C"
    with scenarios {
  scenarios.run(main.main, autostart: false, () => {
    init_tiny()
    expect output("write db", "0 0 x'5041593142116de4'") == "wrote 1 change, up to moment 1\n"
    older = contents("db/data")
    expect output("write db", "0 0 x'50415932b6e23df7'") == "wrote 1 change, up to moment 2\n"
    expect output("repair db --check") == "checked 4 pages: 0 damaged, 0 repaired\n"
    dump = "00000000  50 41 59 32 b6 e2 3d f7                           |PAY2..=.|\n"
    expect output("read db 0") == "page 0 at moment 2, from the data file\n{dump}"
    expect output("read db 0 --at 1")
      == "page 0 at moment 1, from the history\n"
        + "00000000  50 41 59 31 42 11 6d e4                           |PAY1B.m.|\n"

    write_file("db/data", concat([older[..8], contents("db/data")[8..]]))
    expect run_command("repair db --check").stdout.starts_with("page 0 is damaged\n")
    expect run_command("backup db") == damaged_page(0)
    expect run_command("read db 0") == CommandResult {
      stdout: "page 0 at moment 2, repaired on demand\n{dump}",
      stderr: repair_notice(0, 2),
    }
  })
}
