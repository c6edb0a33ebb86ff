// Log files, backups, runs and sealed ranges that are damaged, or aren't what their names say.
import server/scenarios { read_file_bytes, remove_file, run_command, write_file }
import ./scenes {
  contents, damage_first_block, damaged_file, lose_data, perform, refusal, small_layout, with_small,
}
import ./three_days { second_day, with_three_days }

test "a damaged file is named, and the restore can do without it" with scenarios {
  path = each("db/backups/0000000001", "db/runs/0000000002-0000000006", "db/restored/000003-at-6")
  with_three_days(() => {
    before = lose_data()
    perform("read db 9")
    damage_first_block(path)
    ran = run_command("restore db")
    expect (ran.exit_code, ran.stderr) == (1, refusal(damaged_file(path)).stderr)
    expect read_file_bytes("db/data") is none

    remove_file(path)
    perform(if path.contains("backups") { "restore db --start-over" } else { "restore db" })
    expect contents("db/data") == before
  })
}

test "a log file that's damaged, or another database's, is never replayed" with scenarios {
  is_foreign = each(false, true)
  with_three_days(() => {
    _ = lose_data()
    if is_foreign {
      perform("init other {small_layout}")
      perform("work other --days 2 --changes 2")
      write_file(second_day, contents(second_day.replace("db", "other")))
    } else {
      damage_first_block(second_day)
    }

    expect run_command("read db 9") == refusal(damaged_file(second_day))
  })
}

test "one of the database's files can't pass for another" with scenarios {
  (source, path) = each(
    ("db/backups/0000000001", "db/backups/0000000005"),
    ("db/log/0000000002-0000000002", "db/runs/0000000002-0000000002"),
    ("db/runs/0000000002-0000000002", "db/runs/0000000003-0000000003"),
    ("db/restored/000000-at-6", "db/restored/000001-at-6"),
    ("db/backups/0000000001", "db/control"),
  )
  with_three_days(() => {
    perform("sort db --run-size 1")
    _ = lose_data()
    if path.contains("restored") { perform("read db 0") }
    write_file(path, contents(source))
    ran = run_command("restore db")
    expect (ran.exit_code, ran.stderr) == (1, refusal(damaged_file(path)).stderr)
    expect read_file_bytes("db/data") is none
  })
}

test "a backup of the blank database is read like any other" with scenarios {
  with_small(() => {
    perform("backup db")
    write_file("db/backups/0000000000", "junk")
    remove_file("db/data")
    expect run_command("restore db").stderr.contains("db/backups/0000000000 is damaged")
  })
}
