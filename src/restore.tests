// Restores, by the real main on a simulated machine.
import sim
import server/scenarios {
  CommandResult, power_loss, read_file_bytes, remove_file, run_command, set_disk_fault,
  start_command, write_file,
}
import ./scenes {
  abandon, contents, damage_first_block, damaged_file, expect_exact_restore, flip, lose_data,
  names_on, output, perform, refusal, restore_anew, sealed_in, small_layout, with_database,
  with_tiny,
}
import ./three_days { page_nine, second_day, with_three_days }

test "a lost data file comes back in one pass, however much was sorted beforehand" with scenarios {
  with_three_days(() => {
    for step in ["sort db --run-size 2", "merge db"][..each(0..=2)] { perform(step) }
    before = lose_data()
    expect run_command("write db", input: "0 0 x")
      == refusal("the data file is lost; restore it first")
    expect output("restore db").lines() == [
      "restoring from moment 1 to moment 6",
      "sealed range 0 (pages 0-2)",
      "sealed range 1 (pages 3-5)",
      "sealed range 2 (pages 6-8)",
      "sealed range 3 (pages 9-9)",
      "the data file is back, at moment 6",
    ]
    expect contents("db/data") == before
    expect output("restore db") == "nothing to restore: the data file is at moment 6\n"
    perform("write db", "9 5 f")
    expect page_nine() == "abca.f.d"
  })
}

test "a range that takes several writes is put together in the right places" with scenarios {
  with_database("--pages 11 --page-size 65535 --range-pages 6", () => {
    perform("write db", List.filled_by(11, page => "{page} 65000 page {page}\n").join(""))
    expect_exact_restore()
  })
}

test "a gap ends the restore, until the missing file is found" with scenarios {
  with_three_days(() => {
    (before, missing) = (lose_data(), contents(second_day))
    remove_file(second_day)
    expect run_command("restore db --to 5")
      == refusal("can't reach moment 5: the log has a gap at changes 3-4")
    expect run_command("restore db --ranges 1").exit_code == 3

    // The ranges have to agree, so the moment stays as it was chosen.
    write_file(second_day, missing)
    ran = run_command("restore db")
    expect (ran.exit_code, ran.stderr)
      == (3, "pagewise: the log has a gap at changes 3-4, so the restore ends at moment 2\n")
    expect page_nine() == "aaaa...."
    expect run_command("write db", input: "0 0 x").exit_code == 1

    restore_anew()
    expect contents("db/data") == before
  })
}

test "losing the log's last file is a gap too, unless a run holds its changes" with scenarios {
  is_sorted = each(false, true)
  with_three_days(() => {
    if is_sorted { perform("sort db") }
    _ = lose_data()
    remove_file("db/log/0000000005-0000000006")
    expect run_command("restore db").exit_code == if is_sorted { 0 } else { 3 }
    expect page_nine() == if is_sorted { "abca...d" } else { "abca...." }
  })
}

test "a moment inside a merged run comes from the log, since the run has dropped it"
    with scenarios {
  with_three_days(() => {
    perform("sort db")
    expect run_command("restore db --to 3")
      == refusal("the data file is there, at moment 6; move it away first")
    _ = lose_data()
    expect run_command("restore db --to 7") == refusal("the log ends at moment 6")
    perform("restore db --ranges 1")
    expect run_command("restore db --to 3")
      == refusal("a restore to moment 6 has begun; finish it, or --start-over")
    expect run_command("merge db") == refusal("a restore is using the runs; finish it first")
    perform("restore db --to 3 --start-over")
    expect page_nine() == "abba...."
    expect run_command("read db 0 --raw").stdout == "\0".repeat(8)
  })
}

test "a restore doesn't go on once its files are gone" with scenarios {
  with_three_days(() => {
    restore_anew("--ranges 1")
    if each(false, true) {
      remove_file("db/backups/0000000001")
    } else {
      remove_file("db/runs/0000000002-0000000006")
      remove_file(second_day)
    }

    expect run_command("restore db").stderr.contains("files that lead to moment 6 are gone")
    expect output("status db").contains("with 1 of 4 ranges sealed")
  })
}

test "a data file that turns up again is taken back, over an earlier moment" with scenarios {
  with_three_days(() => {
    before = lose_data()
    perform("restore db --to 2 --ranges {each(1, 4)}")
    write_file("db/data", before)
    expect output("restore db") == "nothing to restore: the data file is at moment 6\n"
  })
}

test "whatever fails during a restore, no finished range is restored again" with scenarios {
  with_three_days(() => {
    before = lose_data()
    first = simulate(() => run_command("restore db"))
    power_loss()

    all: List<Text> = ["0", "1", "2", "3"]
    finished = all.filter(range => read_file_bytes("db/restored/00000{range}-at-6") is not none)
    expect sealed_in(first.stdout).all(range => finished.has(range))
    expect finished + sealed_in(output("restore db")) == all
    expect contents("db/data") == before
  })
}

test "a damaged file is named, and the restore can do without it" with scenarios {
  path = each("db/backups/0000000001", "db/runs/0000000002-0000000006", "db/restored/000003-at-6")
  with_three_days(() => {
    before = lose_data()
    perform("read db 9")
    damage_first_block(path)
    ran = run_command("restore db")
    expect (ran.exit_code, ran.stderr) == (1, refusal(damaged_file(path)).stderr)
    expect read_file_bytes("db/data") is none

    remove_file(path)
    perform(if path.contains("backups") { "restore db --start-over" } else { "restore db" })
    expect contents("db/data") == before
  })
}

test "a log file that's damaged, or another database's, is never replayed" with scenarios {
  is_foreign = each(false, true)
  with_three_days(() => {
    _ = lose_data()
    if is_foreign {
      perform("init other {small_layout}")
      perform("work other --days 2 --changes 2")
      write_file(second_day, contents(second_day.replace("db", "other")))
    } else {
      damage_first_block(second_day)
    }

    expect run_command("read db 9") == refusal(damaged_file(second_day))
  })
}

test "an old copy of the control file is refused, and the later log is kept" with scenarios {
  with_three_days(() => {
    stale = contents("db/control")
    for day in ["9 4 f", "9 5 g"] { perform("write db", day) }
    latest = contents("db/control")
    write_file("db/control", stale)
    _ = lose_data()
    ran = [run_command("restore db"), run_command("write db", input: "9 4 X\n9 5 Y")]
    expect names_on("log").has("0000000008-0000000008")
    refused = refusal(
      "the control file ends at moment 6, but there's a log file or a backup of moment 8; put the latest control file back, or move the later files away"
    )
    named = [7, 8].map(
      moment => "pagewise: db/log/000000000{moment}-000000000{moment} is beyond the latest moment, 6, so it isn't used; the control file may be an old copy\n"
    )
    expect ran == [CommandResult { ..refused, stderr: named.join("") + refused.stderr }, refused]

    write_file("db/control", latest)
    expect page_nine() == "abcafg.d"
  })
}

test "an old control file doesn't get an old page served from a sealed range" with scenarios {
  with_tiny(() => {
    perform("write db", "1 0 OLD")
    _ = lose_data()
    perform("read db 1")
    stale = contents("db/control")
    perform("restore db")
    for change in ["1 0 NEW", "1 0 NEWEST"] { perform("write db", change) }
    write_file("db/control", stale)
    ran = run_command("read db 1")
    expect (ran.exit_code, ran.stdout) == (1, "") and ran == run_command("verify db")
    expect ran.stderr.contains("the control file ends at moment 1")
  })
}

// Gives out the moments of a command that was abandoned.
fn supersede(command: Str, input: Str = "") {
  ran = run_command(command, input: input)
  expect ran.exit_code == 0 and ran.stderr.lines() is [line] and line.contains("set aside")
}

test "the log file of a write that never happened isn't replayed if it's put back" with scenarios {
  with_three_days(() => {
    abandon(() => perform("write db", "9 0 X\n9 1 Y"))
    abandoned = contents("db/log/0000000007-0000000008")
    supersede("write db", "9 0 f")
    perform("write db", "9 1 g\n9 2 h")
    before = lose_data()
    write_file("db/log/0000000007-0000000008", abandoned)
    expect run_command("restore db")
      == refusal("the log files 7-7 and 7-8 overlap; remove the one whose write never happened")

    remove_file("db/log/0000000007-0000000008")
    perform("restore db")
    expect contents("db/data") == before
  })
}

test "the log file of a write that never happened can't take the true one's place" with scenarios {
  with_three_days(() => {
    path = "db/log/0000000007-0000000007"
    abandon(() => perform("write db", "9 0 X"))
    abandoned = contents(path)
    supersede("write db", "9 0 f")
    _ = lose_data()
    write_file(path, abandoned)
    expect run_command("read db 9 --raw") == refusal(damaged_file(path))
  })
}

test "the backup of an accept-loss that never happened isn't restored" with scenarios {
  with_three_days(() => {
    found_later = lose_data()
    perform("restore db --to 2")
    abandon(() => perform("accept-loss db"))
    write_file("db/data", found_later)
    supersede("write db", "9 5 f")
    restore_anew()
    expect page_nine() == "abca.f.d"
  })
}

test "a write that never happened doesn't become the moment that accept-loss gives out"
    with scenarios {
  with_three_days(() => {
    abandon(() => perform("write db", "9 0 X"))
    expect output("status db").contains("log      1-1 2-2 3-4 5-6\n")
    _ = lose_data()
    expect run_command("restore db --to 2").stderr.contains("is beyond the latest moment")
    supersede("accept-loss db")
    _ = lose_data()
    remove_file("db/backups/0000000007")
    perform("restore db")
    expect page_nine() == "aaaa...."
  })
}

test "a file of another moment is never written over, even if it turns up during a restore"
    with scenarios {
  has_begun = each(false, true)
  with_three_days(() => {
    stale = contents("db/data")
    perform("write db", "9 0 f")
    _ = lose_data()
    if has_begun { perform("restore db --ranges 1") }
    write_file("db/data", stale)
    ran = run_command("restore db --to 7")
    expect ran.exit_code == 1 and ran.stderr.contains("isn't this database's data file of moment 7")
    expect contents("db/data") == stale
  })
}

test "a restore that was killed at its last step keeps its file, if every page is right"
    with scenarios {
  is_damaged = each(false, true)
  with_three_days(() => {
    restore_anew("--to 2 --ranges 1")
    unfinished = contents("db/control")
    perform("restore db")
    write_file("db/control", unfinished)
    if is_damaged { flip(3) }
    left = contents("db/data")
    if is_damaged {
      ran = run_command("restore db")
      expect (ran.exit_code, ran.stderr)
        == (1, "pagewise: page 0 is damaged; move the data file away, and restore\n")
    } else {
      perform("restore db")
    }

    expect contents("db/data") == left
    expect output("status db").contains("being restored") == is_damaged
  })
}

test "a lost file that's put back while the new one is being put together is kept" with scenarios {
  with_three_days(() => {
    before = lose_data()
    remove_file(second_day)
    expect page_nine() == "aaaa...."
    set_disk_fault(:stalled("db/restored/000003-at-2"))
    restorer = start_command("restore db")
    expect restorer.wait_for_exit(5s) is none
    write_file("db/data", before)
    set_disk_fault(:ok)
    ended = restorer.wait_for_exit(1m)
    expect contents("db/data") == before
    expect ended == 1
    expect output("restore db") == "nothing to restore: the data file is at moment 6\n"
  })
}

test "a lost file that's put back at any point of a command is kept, and passes for no other moment"
    with scenarios {
  set_time_limit(120s)
  command = each("restore db --to 2", "backup db", "accept-loss db", "read db 9")
  operation = each(1..=180)
  with_three_days(() => {
    latest = lose_data()
    perform("restore db --to 2 --ranges {if command.starts_with("restore") { 3 } else { 4 }}")
    (ran, put_back) = sim.pause_at_file_operation(
      operation,
      1m,
      () => run_command(command),
      _ => {
        if read_file_bytes("db/data") is not none { remove_file("db/data") }
        write_file("db/data", latest)
      },
    )

    if put_back is none { return }
    expect operation < 180  // So no operation was left out.
    expect contents("db/data") == latest
    expect ran.stdout.contains("abca...d") == ran.stdout.starts_with("page 9 at moment 6")
    for backup in names_on("backups")[1..] {
      _ = lose_data()
      _ = run_command("restore db --to {backup}")
      expect page_nine() == if backup.to_int() == 6 { "abca...d" } else { "aaaa...." }
    }
  })
}

test "a range that was sealed for another moment doesn't count as finished" with scenarios {
  with_three_days(() => {
    before = lose_data()
    perform("restore db --to 2")
    (_, older) = (lose_data(), contents("db/restored/000003-at-2"))
    perform("restore db --ranges 1")
    write_file("db/restored/000003-at-2", older)
    expect sealed_in(output("restore db")) == ["1", "2", "3"]
    expect contents("db/data") == before
  })
}

test "one of the database's files can't pass for another" with scenarios {
  (source, path) = each(
    ("db/backups/0000000001", "db/backups/0000000005"),
    ("db/log/0000000002-0000000002", "db/runs/0000000002-0000000002"),
    ("db/runs/0000000002-0000000002", "db/runs/0000000003-0000000003"),
    ("db/restored/000000-at-6", "db/restored/000001-at-6"),
    ("db/backups/0000000001", "db/control"),
  )
  with_three_days(() => {
    perform("sort db --run-size 1")
    _ = lose_data()
    if path.contains("restored") { perform("read db 0") }
    write_file(path, contents(source))
    ran = run_command("restore db")
    expect (ran.exit_code, ran.stderr) == (1, refusal(damaged_file(path)).stderr)
    expect read_file_bytes("db/data") is none
  })
}
