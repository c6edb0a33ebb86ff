// A data file that's put back, whether it's the latest one or an old copy, under the real main.
import sim
import server/scenarios {
  read_file_bytes, remove_file, run_command, set_disk_fault, start_command, write_file,
}
import ./scenes { contents, lose_data, names_on, output, perform, with_small, wrong_file }
import ./three_days { page_nine, second_day, with_three_days }

test "an old copy of the data file is refused" with scenarios {
  with_small(() => {
    stale = contents("db/data")
    perform("write db", "0 0 a")
    write_file("db/data", stale)
    expect run_command("read db 0") == wrong_file(1)
  })
}

test "a data file that turns up again is taken back, over an earlier moment" with scenarios {
  with_three_days(() => {
    before = lose_data()
    perform("restore db --to 2 --ranges {each(1, 4)}")
    write_file("db/data", before)
    expect output("restore db") == "nothing to restore: the data file is at moment 6\n"
  })
}

test "a file of another moment is never written over, even if it turns up during a restore"
    with scenarios {
  has_begun = each(false, true)
  with_three_days(() => {
    stale = contents("db/data")
    perform("write db", "9 0 f")
    _ = lose_data()
    if has_begun { perform("restore db --ranges 1") }
    write_file("db/data", stale)
    ran = run_command("restore db --to 7")
    expect ran.exit_code == 1 and ran.stderr.contains("isn't this database's data file of moment 7")
    expect contents("db/data") == stale
  })
}

test "a lost file that's put back while the new one is being put together is kept" with scenarios {
  with_three_days(() => {
    before = lose_data()
    remove_file(second_day)
    expect page_nine() == "aaaa...."
    set_disk_fault(:stalled("db/restored/000003-at-2"))
    restorer = start_command("restore db")
    expect restorer.wait_for_exit(5s) is none
    write_file("db/data", before)
    set_disk_fault(:ok)
    ended = restorer.wait_for_exit(1m)
    expect contents("db/data") == before
    expect ended == 1
    expect output("restore db") == "nothing to restore: the data file is at moment 6\n"
  })
}

test "a lost file that's put back at any point of a command is kept, and passes for no other moment"
    with scenarios {
  set_time_limit(120s)
  command = each("restore db --to 2", "backup db", "accept-loss db", "read db 9")
  operation = each(1..=180)
  with_three_days(() => {
    latest = lose_data()
    perform("restore db --to 2 --ranges {if command.starts_with("restore") { 3 } else { 4 }}")
    (ran, put_back) = sim.pause_at_file_operation(
      operation,
      1m,
      () => run_command(command),
      _ => {
        if read_file_bytes("db/data") is not none { remove_file("db/data") }
        write_file("db/data", latest)
      },
    )

    if put_back is none { return }
    expect operation < 180  // So no operation was left out.
    expect contents("db/data") == latest
    expect ran.stdout.contains("abca...d") == ran.stdout.starts_with("page 9 at moment 6")
    for backup in names_on("backups")[1..] {
      _ = lose_data()
      _ = run_command("restore db --to {backup}")
      expect page_nine() == if backup.to_int() == 6 { "abca...d" } else { "aaaa...." }
    }
  })
}
