// Log files and backups that are beyond the latest moment, under the real main.
import sim
import server/scenarios { CommandResult, power_loss, read_file_bytes, run_command, write_file }
import ./old_control { second_write, with_old_control }
import ./scenes {
  contents, names_on, output, perform, tiny_layout, with_machine, with_tiny_backed_up,
}

test "whatever fails while a file is set aside, it's kept" with scenarios {
  with_old_control(() => {
    only_copy = contents(second_write)
    _ = run_command("restore db")
    simulate(() => { _ = run_command("write db", input: "1 0 OTHER") })
    expect run_command("write db", input: "2 0 AGAIN").exit_code == 0
    power_loss()
    expect names_on("aside").any(name => contents("db/aside/{name}") == only_copy)
  })
}

test "any file with such a name is set aside, and nothing there is tidied away" with scenarios {
  with_machine(() => {
    heading = "pages    4 of 8 bytes, in 2 ranges\nlatest   moment"
    expect output("init db {tiny_layout}")
      == "{heading} 0\ndata     at moment 0\nbackups  none\nlog      none\nruns     none\n"
    expect output("write db", "0 0 ONE\n") == "wrote 1 change, up to moment 1\n"
    write_file("db/log/0000000002-0000000003", "a log file that was left over")
    expect run_command("write db", input: "1 0 TWO\n") == CommandResult {
      stdout: "wrote 1 change, up to moment 2\n",
      stderr: "pagewise: set aside db/log/0000000002-0000000003 as db/aside/0000000002-0000000003\n",
    }

    expect output("status db")
      == "{heading} 2\ndata     at moment 2\nbackups  none\nlog      1-1 2-2\nruns     none\naside    1 file\n"

    write_file("db/backups/0000000003", "a backup that was left over")
    expect run_command("restore db").stderr.contains("db/backups/0000000003")
    expect run_command("write db", input: "2 0 THREE\n") == CommandResult {
      stdout: "wrote 1 change, up to moment 3\n",
      stderr: "pagewise: set aside db/backups/0000000003 as db/aside/0000000003\n",
    }

    expect output("backup db") == "backed up moment 3\n"
    expect output("status db")
      == "{heading} 3\ndata     at moment 3\nbackups  3\nlog      1-1 2-2 3-3\nruns     none\naside    2 files\n"

    data = contents("db/data")
    write_file("db/data", "junk")
    expect output("status db")
      == "{heading} 3\ndata     wrong file, expected moment 3\nbackups  3\nlog      1-1 2-2 3-3\nruns     none\naside    2 files\n"

    write_file("db/data", data)
    write_file("db/aside/.control.084e1cb596b7e53e.saving~", "named like a half-written file")
    perform("write db", "3 0 FOUR")
    expect names_on("aside").size == 3
  })
}

test "a log file or backup that's put back at any point of a command is kept" with scenarios {
  set_time_limit(120s)
  (command, path) = each(("write db", second_write), ("backup db", "db/backups/0000000001"))
  operation = each(1..=250)
  with_tiny_backed_up(() => {
    perform("write db", "0 0 ONE")
    (_, was_put_back) = sim.pause_at_file_operation(
      operation,
      1m,
      () => run_command(command, input: "1 0 TWO"),
      _ => {
        is_free = read_file_bytes(path) is none
        if is_free { write_file(path, "put back") }
        is_free
      },
    )

    if was_put_back != true { return }
    expect operation < 250  // So no operation was left out.
    places = [path] + names_on("aside").map(name => "db/aside/{name}")
    expect places.any(place => contents(place) == "put back".bytes)
  })
}
