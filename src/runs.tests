// Sorts and merges, by the real main on a simulated machine.
import server/scenarios { power_loss, remove_file, run_command, write_file }
import ./scenes {
  all_files, contents, damage_first_block, damaged_file, expect_exact_restore, names_on, output,
  perform, refusal, with_small, with_tiny,
}
import ./three_days { second_day, with_three_days }

test "sorting and merging drop the bytes that later changes cover" with scenarios {
  with_small(() => {
    perform("write db", "7 0 aaaa\n7 2 bbbb\n1 0 c")
    perform("write db", "7 0 dddddddd")
    expect output("sort db --run-size 2") == """
      run 1-2: 2 changes became 1, dropping 2 covered bytes
      run 3-4: 2 changes became 2, dropping 0 covered bytes

      """
    expect output("sort db") == "nothing to sort\n"
    expect output("merge db") == "run 1-4: 3 changes became 2, dropping 6 covered bytes\n"
    expect output("merge db") == "nothing to merge\n"
    expect output("status db").contains("runs     1-4\n")
  })
}

test "no run reaches across a gap in the log" with scenarios {
  with_small(() => {
    perform("work db --days 3 --changes 4")
    remove_file("db/log/0000000005-0000000008")
    perform("sort db --run-size {each(3, 100)}")
    perform("merge db")
    expect output("status db").contains("runs     1-4 9-12\n")
  })
}

test "a stray file that's named as a run of the future is left alone" with scenarios {
  with_small(() => {
    perform("write db", "0 0 a")
    write_file("db/runs/0000000001-0000000009", "")
    expect output("merge db") == "nothing to merge\n"
  })
}

test "whatever fails while sorting and merging, the runs come to hold the whole log"
    with scenarios {
  with_three_days(() => {
    simulate(() => {
      _ = run_command("sort db --run-size 2")
      _ = run_command("merge db")
    })

    perform("sort db")
    for (first, last) in [(2, 2), (3, 4), (5, 6)] {
      remove_file("db/log/{shelves.span_name(Span { first, last })}")
    }

    perform("merge db")
    power_loss()
    expect output("status db").ends_with("log      1-1\nruns     2-6\n")
    expect_exact_restore()
  })
}

test "whatever fails in a merge, it loses nothing that only the runs hold" with scenarios {
  with_three_days(() => {
    perform("sort db --run-size 2")
    remove_file(second_day)
    simulate(() => { _ = run_command("merge db") })
    expect_exact_restore()
  })
}

test "a merge doesn't remove sound runs in favor of a damaged one" with scenarios {
  with_three_days(() => {
    (part, whole) = ("db/runs/0000000002-0000000004", "db/runs/0000000002-0000000006")
    perform("sort db --run-size 3")
    left_by_a_kill = contents(part)
    perform("merge db")
    write_file(part, left_by_a_kill)
    remove_file(second_day)
    damage_first_block(whole)
    ran = run_command("merge db")
    expect (ran.exit_code, ran.stderr) == (1, refusal(damaged_file(whole)).stderr)

    remove_file(whole)
    expect_exact_restore()
  })
}

test "a merge checks every block of the longer run before it removes the shorter ones"
    with scenarios {
  with_tiny(() => {
    perform("write db", "0 0 FIRST\n3 0 LAST")
    perform("sort db --run-size 1")
    parts = Map.of(names_on("runs"), name => (name, contents("db/runs/{name}")))
    perform("merge db")
    for name, part in parts { write_file("db/runs/{name}", part) }

    // Page 3 is in the second range, and so in the second block.
    whole = "db/runs/0000000001-0000000002"
    write_file(whole, contents(whole).replace("LAST", "LOST"))
    before = all_files()
    expect run_command("merge db") == refusal(damaged_file(whole))
    expect all_files() == before and output("status db").ends_with("runs     1-1 1-2 2-2\n")
  })
}
