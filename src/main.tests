// These tests run the real main on a simulated machine.
import server/scenarios {
  check_all_or_nothing, check_concurrent, remove_file, run_command, write_file,
}
import ./scenes {
  contents, output, perform, refusal, restore_anew, small_layout, with_machine, with_small,
}

test "init makes a database, and never writes over anything" with scenarios {
  with_small(() => {
    expect output("status db")
      .starts_with("pages    10 of 8 bytes, in 4 ranges\nlatest   moment 0\ndata     at moment 0\n")
    expect run_command("init db {small_layout}") == refusal("the folder db isn't empty")
    write_file("mine/data", "precious")
    expect run_command("init mine") == refusal("the folder mine isn't empty")
    expect run_command("status mine") == refusal("there's no database in mine")
    expect run_command("init other --pages 0").exit_code == 2
  })
}

test "init happens whole or not at all" with scenarios {
  with_machine(() => check_all_or_nothing("init db {small_layout}", reads: ["status db"]))
}

test "a write can be read back" with scenarios {
  with_small(() => {
    expect output("write db", "9 0 PAYROLL!\n9 3 x'2d'\n") == "wrote 2 changes, up to moment 2\n"
    expect output("write db", "") == "wrote 0 changes, up to moment 2\n"
    expect output("read db 9 --raw") == "PAY-OLL!"
    expect output("read db 9").contains("50 41 59 2d 4f 4c 4c 21")
  })
}

test "one bad change refuses the whole write" with scenarios {
  with_small(() => {
    expect run_command("write db", input: "0 0 a\n10 0 b") == refusal("there's no page 10")
    expect run_command("write db", input: "0 0 a\n1 7 bb")
      == refusal("a change runs past the end of page 1")
    expect run_command("read db 10") == refusal("there's no page 10")
    expect output("read db 0 --raw") == "\0".repeat(8)
  })
}

test "a write that's refused for a padded data file doesn't happen" with scenarios {
  with_small(() => {
    write_file("db/data", concat([contents("db/data"), "padding"]))
    expect run_command("write db", input: "0 0 refused!").exit_code == 1
    remove_file("db/data")
    expect output("read db 0 --raw") == "\0".repeat(8)
  })
}

test "a write happens whole or not at all" with scenarios {
  with_small(() => check_all_or_nothing("write db", input: "0 0 debit\n9 0 credit", reads: [
    "read db 0 --raw", "read db 9 --raw",
  ]))
}

test "a write takes its turn beside another command" with scenarios {
  other = each("write db", "read db 9")
  with_small(
    () => check_concurrent(
      "write db",
      other,
      reads: ["read db 0", "read db 9"],
      first_input: "9 0 a\n0 0 a\n9 1 a",
      second_input: "0 0 b\n9 0 b",
    )
  )
}

test "work makes one write each day" with scenarios {
  with_small(() => {
    expect output("work db --days 2 --changes 5")
      == "day 1: wrote 5 changes, up to moment 5\nday 2: wrote 5 changes, up to moment 10\n"
  })
}

test "a backup happens whole or not at all" with scenarios {
  with_small(() => {
    perform("write db", "0 0 a")
    expect output("backup db") == "backed up moment 1\n"
    perform("write db", "0 0 b\n1 0 c")
    expect output("status db").contains("backups  1\nlog      1-1 2-3\n")
    check_all_or_nothing("backup db", reads: ["status db"])
  })
}

test "a refused write uses up no moment, and the later ones are sorted, merged and verified"
    with scenarios {
  with_machine(() => {
    expect output("init db --pages 4 --page-size 8 --range-pages 3")
      == "pages    4 of 8 bytes, in 2 ranges\nlatest   moment 0\ndata     at moment 0\nbackups  none\nlog      none\nruns     none\n"
    expect run_command("write db", input: "0 0 NEVER\n1 7 XY\n")
      == refusal("a change runs past the end of page 1")
    expect output("write db", "3 0 PAYROLL\n3 3 DAY\n0 0 TAX\n\n3 6 S!\n0 1 OP\n")
      == "wrote 5 changes, up to moment 5\n"
    expect output("sort db --run-size 2").lines() == [
      "run 1-2: 2 changes became 1, dropping 3 covered bytes",
      "run 3-4: 2 changes became 2, dropping 0 covered bytes",
      "run 5-5: 1 change became 1, dropping 0 covered bytes",
    ]
    expect output("merge db") == "run 1-5: 4 changes became 2, dropping 3 covered bytes\n"
    expect run_command("restore db --to 2")
      == refusal("the data file is there, at moment 5; move it away first")
    expect output("work db --days 2 --changes 1000").lines() == [
      "day 1: wrote 1,000 changes, up to moment 1005",
      "day 2: wrote 1,000 changes, up to moment 2005",
    ]
    expect output("verify db").lines() == [
      "replayed the log from moment 0 to moment 2005",
      "checked 4 pages, and every byte matches",
    ]
  })
}

type Digit = Int where 0 <= it <= 9
data Stroke { page: Digit, offset: Digit, size: Digit }

type Step =
  | write(Stroke, Stroke, Stroke)
  | back_up
  | sort(run_size: Digit)
  | merge
  | lose_and_restore(first_read: Digit)

// The model is a copy of all 80 bytes at each moment. This adds one, and returns the change's line.
fn model_change(edit history: List<List<u8>>, stroke: Stroke) -> Text {
  offset = stroke.offset % 8
  text = List.filled(1 + stroke.size % (8 - offset), 'a' + u8(history.size % 26))
  var image = copy history[history.size - 1]
  for i, byte in text { image[stroke.page * 8 + offset + i] = byte }
  history.push(image)
  "{stroke.page} {offset} {text.utf8_lossy()}\n"
}

test "after any steps, any moment is restored as a model remembers it" (steps: List<Step>, pick: u8)
    with scenarios {
  with_small(() => {
    var history: List<List<u8>> = [List.filled(80, u8(0))]
    for step in steps {
      match step {
        :write(a, b, c) =>
          perform("write db", [a, b, c].map(stroke => model_change(edit history, stroke)).join(""))
        :back_up => perform("backup db")
        :sort(run_size) => perform("sort db --run-size {run_size + 1}")
        :merge => perform("merge db")
        :lose_and_restore(page) => {
          image = history[history.size - 1]
          remove_file("db/data")
          expect output("read db {page} --raw").bytes == image[page * 8..][..8]
          perform("restore db")
          expect contents("db/data")[..80] == image
        }
      }
    }

    moment = Int(pick) % history.size
    restore_anew("--to {moment}")
    expect contents("db/data")[..80] == history[moment]
  })
}
