// Restores, by the real main on a simulated machine.
import server/scenarios { power_loss, read_file_bytes, remove_file, run_command, write_file }
import ./scenes {
  contents, expect_exact_restore, flip, lose_data, output, perform, refusal, restore_anew,
  sealed_in, with_database,
}
import ./three_days { page_nine, second_day, with_three_days }

test "a lost data file comes back in one pass, however much was sorted beforehand" with scenarios {
  with_three_days(() => {
    for step in ["sort db --run-size 2", "merge db"][..each(0..=2)] { perform(step) }
    before = lose_data()
    expect run_command("write db", input: "0 0 x")
      == refusal("the data file is lost; restore it first")
    expect output("restore db").lines() == [
      "restoring from moment 1 to moment 6",
      "sealed range 0 (pages 0-2)",
      "sealed range 1 (pages 3-5)",
      "sealed range 2 (pages 6-8)",
      "sealed range 3 (pages 9-9)",
      "the data file is back, at moment 6",
    ]
    expect contents("db/data") == before
    expect output("restore db") == "nothing to restore: the data file is at moment 6\n"
    perform("write db", "9 5 f")
    expect page_nine() == "abca.f.d"
  })
}

test "a range that takes several writes is put together in the right places" with scenarios {
  with_database("--pages 11 --page-size 65535 --range-pages 6", () => {
    perform("write db", List.filled_by(11, page => "{page} 65000 page {page}\n").join(""))
    expect_exact_restore()
  })
}

test "a gap ends the restore, until the missing file is found" with scenarios {
  with_three_days(() => {
    (before, missing) = (lose_data(), contents(second_day))
    remove_file(second_day)
    expect run_command("restore db --to 5")
      == refusal("can't reach moment 5: the log has a gap at changes 3-4")
    expect run_command("restore db --ranges 1").exit_code == 3

    // The ranges have to agree, so the moment stays as it was chosen.
    write_file(second_day, missing)
    ran = run_command("restore db")
    expect (ran.exit_code, ran.stderr)
      == (3, "pagewise: the log has a gap at changes 3-4, so the restore ends at moment 2\n")
    expect page_nine() == "aaaa...."
    expect run_command("write db", input: "0 0 x").exit_code == 1

    restore_anew()
    expect contents("db/data") == before
  })
}

test "losing the log's last file is a gap too, unless a run holds its changes" with scenarios {
  is_sorted = each(false, true)
  with_three_days(() => {
    if is_sorted { perform("sort db") }
    _ = lose_data()
    remove_file("db/log/0000000005-0000000006")
    expect run_command("restore db").exit_code == if is_sorted { 0 } else { 3 }
    expect page_nine() == if is_sorted { "abca...d" } else { "abca...." }
  })
}

test "a moment inside a merged run comes from the log, since the run has dropped it"
    with scenarios {
  with_three_days(() => {
    perform("sort db")
    expect run_command("restore db --to 3")
      == refusal("the data file is there, at moment 6; move it away first")
    _ = lose_data()
    expect run_command("restore db --to 7") == refusal("the log ends at moment 6")
    perform("restore db --ranges 1")
    expect run_command("restore db --to 3")
      == refusal("a restore to moment 6 has begun; finish it, or --start-over")
    expect run_command("merge db") == refusal("a restore is using the runs; finish it first")
    perform("restore db --to 3 --start-over")
    expect page_nine() == "abba...."
    expect run_command("read db 0 --raw").stdout == "\0".repeat(8)
  })
}

test "a restore doesn't go on once its files are gone" with scenarios {
  with_three_days(() => {
    restore_anew("--ranges 1")
    if each(false, true) {
      remove_file("db/backups/0000000001")
    } else {
      remove_file("db/runs/0000000002-0000000006")
      remove_file(second_day)
    }

    expect run_command("restore db").stderr.contains("files that lead to moment 6 are gone")
    expect output("status db").contains("with 1 of 4 ranges sealed")
  })
}

test "whatever fails during a restore, no finished range is restored again" with scenarios {
  with_three_days(() => {
    before = lose_data()
    first = simulate(() => run_command("restore db"))
    power_loss()

    all: List<Text> = ["0", "1", "2", "3"]
    finished = all.filter(range => read_file_bytes("db/restored/00000{range}-at-6") is not none)
    expect sealed_in(first.stdout).all(range => finished.has(range))
    expect finished + sealed_in(output("restore db")) == all
    expect contents("db/data") == before
  })
}

test "a restore that was killed at its last step keeps its file, if every page is right"
    with scenarios {
  is_damaged = each(false, true)
  with_three_days(() => {
    restore_anew("--to 2 --ranges 1")
    unfinished = contents("db/control")
    perform("restore db")
    write_file("db/control", unfinished)
    if is_damaged { flip(3) }
    left = contents("db/data")
    if is_damaged {
      ran = run_command("restore db")
      expect (ran.exit_code, ran.stderr)
        == (1, "pagewise: page 0 is damaged; move the data file away, and restore\n")
    } else {
      perform("restore db")
    }

    expect contents("db/data") == left
    expect output("status db").contains("being restored") == is_damaged
  })
}

test "a range that was sealed for another moment doesn't count as finished" with scenarios {
  with_three_days(() => {
    before = lose_data()
    perform("restore db --to 2")
    (_, older) = (lose_data(), contents("db/restored/000003-at-2"))
    perform("restore db --ranges 1")
    write_file("db/restored/000003-at-2", older)
    expect sealed_in(output("restore db")) == ["1", "2", "3"]
    expect contents("db/data") == before
  })
}
