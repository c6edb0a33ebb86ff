// A database's folder is moved while a command runs, and another takes its name.
import file_details
import io
import sim
import server/scenarios {
  becomes_true, main_host, remove_file, run_command, set_disk_fault, start_command, write_file,
}
import ./scenes {
  all_files, contents, names_on, output, perform, restore_anew, tiny_layout, with_machine,
  with_tiny_backed_up,
}

fn make_other() {
  perform("init other {tiny_layout}")
  perform("write other", "0 0 PAYROLL")
  perform("backup other")
}

fn move(from: Path, to: Path) {
  main_host().run_function(() => io.rename(from, to) catch _ { panic("it can be moved") })
}

test "a write whose folder is swapped counts where it began, and spares the other" with scenarios {
  with_tiny_backed_up(() => {
    make_other()
    set_disk_fault(:slow(1s))
    writer = start_command("work db --days 1 --changes 20")
    expect becomes_true(1m, () => not names_on("log").is_empty())
    set_disk_fault(:ok)
    move("db", "was")
    move("other", "db")
    expect writer.wait_for_exit(1m) is not none

    expect output("read db 0 --raw") == "PAYROLL\0"
    perform("verify db")
    expect writer.stdout() == "day 1: wrote 20 changes, up to moment 20\n"
    expect output("status was").contains("latest   moment 20\n")
  })
}

fn link(name: Path, target: Path) {
  main_host()
    .run_function(() => file_details.make_symlink(target, name) catch _ { panic("it can be made") })
}

fn files_in(folder: Str) -> Map<Text, List<u8>> {
  var files = Map<Text, List<u8>>()
  for path, held in all_files() {
    if path.strip_prefix("{folder}/") is some(name) { files[name] = held }
  }

  files
}

// Gives the command work to do, with a file to set aside and a half-written one to tidy away.
fn prepare(folder: Str, command: Str) {
  perform("init {folder} {tiny_layout}")
  perform("write {folder}", "0 0 {folder}\n3 0 TAX")
  if command is "merge" { perform("sort {folder} --run-size 1") }
  if command is "restore" | "read" | "accept-loss" {
    remove_file("{folder}/data")
    perform("restore {folder} --to 1")
  }

  if command is "restore" | "read" { remove_file("{folder}/data") }
  if command is "repair" {
    write_file("{folder}/data", contents("{folder}/data").replace("TAX", "???"))
  }

  write_file("{folder}/log/0000000003-0000000003", "left over")
  write_file("{folder}/log/.0000000003-0000000003.084e1cb596b7e53e.saving~", "half written")
}

// Each command, the rest of its line, and what `status` says once it has done its work.
const commands: List<(Text, Text, Text)> = [
  ("write", "", "at moment 3\nbackups  none\nlog      1-2 3-3\nruns     none\naside    1 file"),
  ("work", " --days 1 --changes 2", "at moment 4\nbackups  none\nlog      1-2 3-4"),
  ("read", " 0", "being restored to moment 2, with 1 of 2"),
  ("backup", "", "backups  2"),
  ("sort", "", "runs     1-2"),
  ("merge", "", "runs     1-2"),
  ("restore", "", "data     at moment 2"),
  ("repair", "", "data     at moment 2"),
  ("accept-loss", "", "at moment 3\nbackups  3"),
  ("verify", "", "data     at moment 2"),
]

test "wherever its folder is swapped, a command carries on where it began, and spares the other"
    with scenarios {
  set_time_limit(240s)
  ((command, options, outcome), is_link) = (each(commands), each(false, true))

  // The first operation is where it begins.
  operation = each(2..=220)
  with_machine(() => {
    for folder in ["own", "other"] { prepare(folder, command) }
    if is_link { link("db", "own") } else { move("own", "db") }
    others = files_in("other")
    (ran, swapped) = sim.pause_at_file_operation(
      operation,
      1m,
      () => run_command("{command} db{options}", input: "1 0 NEW"),
      _ => if is_link {
        link("next", "other")
        move("next", "db")
      } else {
        move("db", "own")
        move("other", "db")
      },
    )

    if swapped is none { return }
    expect operation < 220  // So no operation was left out.
    expect files_in(if is_link { "other" } else { "db" }) == others
    expect ran.exit_code == 0
    expect output("status own").contains(outcome)
  })
}

test "a write that waits for its input stays with the database that it began in" with scenarios {
  with_tiny_backed_up(() => {
    make_other()
    writer = start_command("write db")
    expect writer.wait_for_exit(1s) is none
    move("db", "was")
    move("other", "db")
    writer.type_text("0 0 LATE\n")
    writer.close_input()
    expect writer.wait_for_exit(1m) == 0
    expect ["db", "was"].map(folder => output("read {folder} 0 --raw"))
      == ["PAYROLL\0", "LATE\0\0\0\0"]
  })
}

test "a link within the folder is followed, and stays a link" with scenarios {
  path = each<Path>("db/control", "db/data", "db/log", "db/backups", "db/runs", "db/restored")
  with_tiny_backed_up(() => {
    perform("write db", "0 0 ONE")
    restore_anew()
    move(path, "db/moved")
    link(path, "moved")

    perform("write db", "1 0 TWO")
    for command in ["sort db", "merge db", "verify db", "report db", "backup db"] {
      perform(command)
    }

    expect output("read db 1 --raw") == "TWO\0\0\0\0\0"
    expect not all_files().has(path.display())
  })
}

test "a log that's behind a link doesn't look empty once the folder has moved" with scenarios {
  set_time_limit(120s)
  operation = each(2..=80)
  with_tiny_backed_up(() => {
    perform("write db", "0 0 ONE")
    move("db/log", "db/moved")
    link("db/log", "moved")
    (ran, moved) = sim.pause_at_file_operation(
      operation,
      1m,
      () => run_command("status db"),
      _ => move("db", "was"),
    )
    if moved is none { return }
    expect operation < 80  // So no operation was left out.
    expect ran.stdout.contains("log      1-1\n") or (ran.exit_code, ran.stdout) == (1, "")
  })
}
