// Reads while the data file is lost, by the real main on a simulated machine.
import tasks
import server/scenarios {
  HostProcess, becomes_true, check_concurrent, read_file_bytes, remove_file, run_command,
  set_disk_fault, start_command,
}
import ./scenes { contents, lose_data, output, perform, sealed_in }
import ./three_days { page_nine, second_day, with_three_days }

test "a read restores its own range and no other, and the pass leaves that alone" with scenarios {
  with_three_days(() => {
    before = lose_data()
    expect output("read db 9").starts_with("page 9 at moment 6, restored on demand\n")
    expect output("read db 9").starts_with("page 9 at moment 6, from a sealed range\n")
    expect page_nine() == "abca...d"
    expect output("status db").contains("with 1 of 4 ranges sealed")
    expect output("verify db").ends_with("checked 1 page, and every byte matches\n")
    expect sealed_in(output("restore db")) == ["0", "1", "2"]
    expect output("verify db").ends_with("checked 10 pages, and every byte matches\n")
    expect contents("db/data") == before
  })
}

test "a read says so if a gap keeps it from the latest moment" with scenarios {
  with_three_days(() => {
    _ = lose_data()
    remove_file(second_day)
    ran = run_command("read db 9 --raw")
    expect (ran.stdout, ran.stderr)
      == ("aaaa....", "pagewise: this is moment 2, and the latest was 6\n")
  })
}

// Returns once range 0 is sealed.
fn start_slow_restore() -> HostProcess {
  restorer = start_command("restore db --pause 2s")
  expect becomes_true(1s, () => sealed_in(restorer.stdout()) == ["0"])
  restorer
}

test "reads move their ranges to the front of a running restore" with scenarios {
  with_three_days(() => {
    _ = lose_data()
    restorer = start_slow_restore()
    pages = tasks.map([9, 0, 9, 6], page => output("read db {page} --raw"))
    expect pages == ["abca...d", "eeeeeeee", "abca...d", "\0".repeat(8)]
    expect output("status db").contains("with 3 of 4 ranges sealed")
    expect restorer.wait_for_exit(1m) == 0
    expect sealed_in(restorer.stdout()) == ["0", "2", "3", "1"]
    expect restorer.stdout().contains("sealed range 3 (pages 9-9), moved to the front by a read\n")
  })
}

test "a waiting read takes over from a restore that's killed" with scenarios {
  with_three_days(() => {
    _ = lose_data()
    restorer = start_slow_restore()
    reader = start_command("read db 9 --raw")
    expect reader.wait_for_exit(500ms) is none
    restorer.signal(:kill)
    expect reader.wait_for_exit(1s) == 0 and reader.stdout() == "abca...d"
    expect sealed_in(output("restore db")) == ["1", "2"]
  })
}

test "a read that's held up at any point still gets a true page" with scenarios {
  other = each("restore db", "read db 0 --raw")
  with_three_days(() => {
    _ = lose_data()
    perform("read db 9")
    check_concurrent("read db 9 --raw", other, reads: ["status db"])
  })
}

test "whatever fails among two restores and two reads, each page that's served is right"
    with scenarios {
  set_time_limit(120s)
  with_three_days(() => {
    before = lose_data()
    commands: List<Text> = ["restore db", "restore db", "read db 9 --raw", "read db 0 --raw"]
    ran = simulate(() => tasks.map(commands, command => run_command(command)))
    for (reader, page) in [(ran[2], "abca...d"), (ran[3], "eeeeeeee")] {
      expect reader.stdout == page or (reader.exit_code != 0 and reader.stdout == "")
    }

    sealed = sealed_in(ran[0].stdout + ran[1].stdout + output("restore db"))
    expect Set.of(sealed).size == sealed.size
    expect contents("db/data") == before
  })
}

fn is_wanted(range: Int) -> Bool { read_file_bytes("db/wanted/{range}") is not none }

test "a request is withdrawn once it's served, even if its reader was killed" with scenarios {
  with_three_days(() => {
    _ = lose_data()
    perform("read db 6")
    expect not is_wanted(2)

    restorer = start_slow_restore()
    reader = start_command("read db 9")
    expect becomes_true(1s, () => is_wanted(3))
    reader.signal(:kill)
    expect restorer.wait_for_exit(1m) == 0
    expect sealed_in(restorer.stdout()) == ["0", "3", "1"] and not is_wanted(3)
  })
}

test "a read goes first even if it comes while the restore is still sorting" with scenarios {
  with_three_days(() => {
    _ = lose_data()
    set_disk_fault(:stalled(second_day))
    restorer = start_command("restore db")
    expect restorer.wait_for_exit(1s) is none and output("status db").contains("data     lost")
    reader = start_command("read db 9 --raw")
    expect becomes_true(1s, () => is_wanted(3))
    set_disk_fault(:ok)
    expect reader.wait_for_exit(1m) == 0 and reader.stdout() == "abca...d"
    expect restorer.wait_for_exit(1m) == 0 and sealed_in(restorer.stdout()) == ["3", "0", "1", "2"]
  })
}
