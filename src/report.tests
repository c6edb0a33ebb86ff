// The report, by the real main on a simulated machine.
import server/scenarios { run_command }
import ./scenes { lose_data, output, perform, refusal }
import ./three_days { with_three_days }

// The changes and the seeks in one row of a report.
fn counts_in(printed: Str, row: Str) -> Text {
  cells = printed.lines().filter_map(line => line.trim().strip_prefix(row))[0].words().list()
  cells[..2].join(" ")
}

test "the report adds up the work of every process that took part" with scenarios {
  with_three_days(() => {
    perform("write db", "9 0 f\n0 0 g")
    _ = lose_data()
    expect run_command("report db") == refusal("there's been no restore to report on")
    perform("read db 9")
    expect output("report db").contains("The restore isn't finished")
    perform("restore db")

    // The log changes pages 9, 9, 9, 9, 0, 9 and 0, and is in four files.
    printed = output("report db --cache 1")
    expect printed.contains("Replay fetches a page 4 times, to change 2 pages.")
    expect counts_in(printed, "copy the backup") == "0 8"
    expect counts_in(printed, "replay the log in time order") == "7 12"
    expect counts_in(output("report db --cache 2"), "replay the log in time order") == "7 8"

    // A range takes a seek in the backup, one to be sealed, and one in the run if it was changed.
    expect counts_in(printed, "sort the rest of the log") == "7 2"
    expect counts_in(printed, "join 1 range for reads") == "2 3"
    expect counts_in(printed, "join 3 ranges in one pass") == "1 7"
    expect counts_in(printed, "sorted restore") == "10 20"
  })
}
