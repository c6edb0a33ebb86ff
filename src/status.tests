// What `status` says of the data file, under the real main on a simulated machine.
import server/scenarios {
  check_concurrent, main_host, remove_file, run_command, set_disk_fault, start_command, write_file,
}
import ./scenes { contents, output, perform, with_tiny, with_tiny_backed_up }

fn with_one_write(scene: fn()) {
  with_tiny_backed_up(() => {
    perform("write db", "0 0 ONE")
    scene()
  })
}

fn data_line() -> Text { copy output("status db").lines()[2] }

test "status doesn't vouch for junk" with scenarios {
  with_one_write(() => {
    write_file("db/data", "junk")
    expect data_line() == "data     wrong file, expected moment 1"
  })
}

test "status calls a file wrong exactly if read refuses it, wherever a command was stopped"
    with scenarios {
  set_time_limit(120s)
  (command, syncs, pick) =
    (each("write db", "accept-loss db", "restore db"), each(0..=14), each(0..8))
  with_one_write(() => {
    older = contents("db/data")
    perform("write db", "0 0 TWO")
    newer = contents("db/data")
    if command != "write db" { remove_file("db/data") }
    if command == "accept-loss db" { perform("restore db --to 1") }
    set_disk_fault(:error_after(syncs), optional: true, checks_next_run: false)
    _ = run_command(command, input: "0 0 THREE")
    set_disk_fault(:ok)

    left = if command == "restore db" { newer } else { contents("db/data") }
    files: List<List<u8>> = [
      left,
      older,
      newer,
      [],
      copy left[..48],
      left + [0],
      concat(["X", left[1..]]),
      concat([left[..left.size - 4], "torn"]),
    ]
    write_file("db/data", files[pick])
    shown = data_line()
    if run_command("read db 0").stderr.cut_text("data file of moment ").1 is some(rest) {
      expect shown == "data     wrong file, expected moment {rest.cut(';').0}"
    } else {
      expect shown.starts_with("data     at moment") or shown.starts_with("data     being restored")
    }
  })
}

test "status raises no false alarm, wherever it or a write beside it is held up" with scenarios {
  (first, second) = each(("status db", "write db"), ("write db", "status db"))
  with_one_write(
    () => check_concurrent(
      first,
      second,
      reads: ["status db"],
      first_input: "1 0 TWO",
      second_input: "1 0 TWO",
    )
  )
}

test "status doesn't wait for a write" with scenarios {
  with_one_write(() => {
    set_disk_fault(:slow(1s))
    writer = start_command("work db --days 1 --changes 1")
    var seen = List<Text>()
    while writer.wait_for_exit(300ms) is none { seen.push_unique(data_line()) }
    expect seen == ["data     at moment 1", "data     at moment 2"]
  })
}

test "status still lists the rest when the data file can't be read" with scenarios {
  with_one_write(() => {
    main_host().edit_disk((edit disk) => { disk.denied = ["db/data"] })
    expect data_line() == "data     can't be read, expected moment 1"
  })
}

test "a stray file in restored/ is no bar to status" with scenarios {
  with_tiny(() => {
    for change in ["0 0 ONE", "0 0 TWO"] { perform("write db", change) }
    write_file("db/restored/notes.txt", "an operator's notes")
    expect output("status db")
      == "pages    4 of 8 bytes, in 2 ranges\nlatest   moment 2\ndata     at moment 2\nbackups  none\nlog      1-1 2-2\nruns     none\n"
  })
}
