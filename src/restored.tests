// What becomes of the files in restored/ when the next restore begins, under the real main.
import server/scenarios { power_loss, remove_file, run_command, write_file }
import ./scenes { contents, names_on, perform, with_machine, with_tiny }

const range_files: List<Text> = ["000000-at-1", "000001-at-1"]

// PAYROLL is only in restored/. The scene is given what the sealed ranges hold.
fn with_last_copy(options: Str, scene: fn([List<u8>])) {
  with_tiny(() => {
    perform("write db", "0 0 PAYROLL")
    remove_file("db/data")
    perform("restore db{options}")
    if options.is_empty() { remove_file("db/data") }
    for shelf in ["log", "runs"] { remove_file("db/{shelf}/0000000001-0000000001") }
    scene(names_on("restored").map(name => contents("db/restored/{name}")))
  })
}

fn set_aside() -> List<List<u8>> { names_on("aside").map(name => contents("db/aside/{name}")) }

fn notice(name: Str) -> Text {
  "pagewise: set aside db/restored/{name} as db/aside/{name}\n"
}

test "a read doesn't delete the last copy of the pages" with scenarios {
  with_last_copy("", sealed => {
    ran = run_command("read db 0 --raw")
    expect set_aside() == sealed and names_on("aside") == range_files
    expect (ran.exit_code, ran.stdout) == (0, "\0".repeat(8))
    expect ran.stderr
      == range_files.map(name => notice(name)).join("")
        + "pagewise: this is moment 0, and the latest was 1\n"
  })
}

test "nor does starting a stuck restore over" with scenarios {
  with_last_copy(" --ranges 1", sealed => {
    expect run_command("restore db").stderr.contains("restore --start-over")
    ran = run_command("restore db --start-over")
    expect set_aside() == sealed and ran.stderr.starts_with(notice(range_files[0]))
    expect ran.exit_code == 3 and ran.stdout.ends_with("the data file is back, at moment 0\n")
  })
}

test "a whole database in restored/ outlasts a restore" with scenarios {
  with_last_copy("", _ => {
    perform("init db/restored/inner --pages 4 --page-size 8")
    perform("write db/restored/inner", "0 0 INNER")
    expect run_command("restore db").exit_code == 3
    expect run_command("read db/restored/inner 0 --raw").stdout == "INNER\0\0\0"
  })
}

test "whatever fails as a restore begins, the last copy is kept" with scenarios {
  set_time_limit(120s)
  with_last_copy("", sealed => {
    simulate(() => { _ = run_command("read db 0") })
    expect run_command("restore db").exit_code == 3
    power_loss()
    expect sealed.all(range => set_aside().has(range))
  })
}

test "a file is only deleted if it's this history's sealed range, whatever its name"
    with scenarios {
  with_machine(() => {
    for folder in ["db", "other"] {
      perform("init {folder} --pages 4 --page-size 8 --range-pages 1")
      perform("write {folder}", "0 0 {folder}")
      remove_file("{folder}/data")
      perform("restore {folder}")
    }

    others = contents("other/restored/000000-at-1")
    write_file("db/restored/000000-at-1", others)
    remove_file("db/restored/000001-at-1")
    write_file("db/restored/000001-at-1/notes", "in a folder")
    write_file("db/restored/000002-at-9", "beyond the latest")
    write_file("db/restored/.000003-at-1.084e1cb596b7e53e.saving~", "half written")
    remove_file("db/data")
    ran = run_command("restore db --to 0")
    expect ran.exit_code == 0
    expect ran.stderr
      == ["000000-at-1", "000001-at-1", "000002-at-9"].map(name => notice(name)).join("")
    expect set_aside() == [others, "in a folder".bytes, "beyond the latest".bytes]
    expect names_on("restored") == [0, 1, 2, 3].map(range => "00000{range}-at-0")
  })
}
