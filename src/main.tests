// These tests run the real main on a simulated machine.
import codec
import server/scenarios {
  CommandResult, check_all_or_nothing, check_concurrent, remove_file, run_command, write_file,
}
import ./scenes {
  contents, damaged_page, fail_write, output, perform, refusal, repair_notice, restore_anew,
  sealed_in, small_layout, with_machine, with_small,
}

test "init makes a database, and never writes over anything" with scenarios {
  with_small(() => {
    expect output("status db")
      .starts_with("pages    10 of 8 bytes, in 4 ranges\nlatest   moment 0\ndata     at moment 0\n")
    expect run_command("init db {small_layout}") == refusal("the folder db isn't empty")
    write_file("mine/data", "precious")
    expect run_command("init mine") == refusal("the folder mine isn't empty")
    expect run_command("status mine") == refusal("there's no database in mine")
    expect run_command("init other --pages 0").exit_code == 2
  })
}

test "init happens whole or not at all" with scenarios {
  with_machine(() => check_all_or_nothing("init db {small_layout}", reads: ["status db"]))
}

test "a write can be read back" with scenarios {
  with_small(() => {
    expect output("write db", "9 0 PAYROLL!\n9 3 x'2d'\n") == "wrote 2 changes, up to moment 2\n"
    expect output("write db", "") == "wrote 0 changes, up to moment 2\n"
    expect output("read db 9 --raw") == "PAY-OLL!"
    expect output("read db 9").contains("50 41 59 2d 4f 4c 4c 21")
  })
}

test "one bad change refuses the whole write" with scenarios {
  with_small(() => {
    expect run_command("write db", input: "0 0 a\n10 0 b") == refusal("there's no page 10")
    expect run_command("write db", input: "0 0 a\n1 7 bb")
      == refusal("a change runs past the end of page 1")
    expect run_command("read db 10") == refusal("there's no page 10")
    expect output("read db 0 --raw") == "\0".repeat(8)
  })
}

test "a write that's refused for a padded data file doesn't happen" with scenarios {
  with_small(() => {
    write_file("db/data", concat([contents("db/data"), "padding"]))
    expect run_command("write db", input: "0 0 refused!").exit_code == 1
    remove_file("db/data")
    expect output("read db 0 --raw") == "\0".repeat(8)
  })
}

test "a write happens whole or not at all" with scenarios {
  with_small(() => check_all_or_nothing("write db", input: "0 0 debit\n9 0 credit", reads: [
    "read db 0 --raw", "read db 9 --raw",
  ]))
}

test "a write takes its turn beside another command" with scenarios {
  other = each("write db", "read db 9")
  with_small(
    () => check_concurrent(
      "write db",
      other,
      reads: ["read db 0", "read db 9"],
      first_input: "9 0 a\n0 0 a\n9 1 a",
      second_input: "0 0 b\n9 0 b",
    )
  )
}

test "work makes one write each day" with scenarios {
  with_small(() => {
    expect output("work db --days 2 --changes 5")
      == "day 1: wrote 5 changes, up to moment 5\nday 2: wrote 5 changes, up to moment 10\n"
  })
}

test "a backup happens whole or not at all" with scenarios {
  with_small(() => {
    perform("write db", "0 0 a")
    expect output("backup db") == "backed up moment 1\n"
    perform("write db", "0 0 b\n1 0 c")
    expect output("status db").contains("backups  1\nlog      1-1 2-3\n")
    check_all_or_nothing("backup db", reads: ["status db"])
  })
}

type Digit = Int where 0 <= it <= 9
data Stroke { page: Digit, offset: Digit, size: Digit }

type Step =
  | write(Stroke, Stroke, Stroke)
  | back_up
  | sort(run_size: Digit)
  | merge
  | lose_and_restore(first_read: Digit)

// The model is a copy of all 80 bytes at each moment. This adds one, and returns the change's line.
fn model_change(edit history: List<List<u8>>, stroke: Stroke) -> Text {
  offset = stroke.offset % 8
  text = List.filled(1 + stroke.size % (8 - offset), 'a' + u8(history.size % 26))
  var image = copy history[history.size - 1]
  for i, byte in text { image[stroke.page * 8 + offset + i] = byte }
  history.push(image)
  "{stroke.page} {offset} {text.utf8_lossy()}\n"
}

test "after any steps, any moment is restored as a model remembers it" (steps: List<Step>, pick: u8)
    with scenarios {
  with_small(() => {
    var history: List<List<u8>> = [List.filled(80, u8(0))]
    for step in steps {
      match step {
        :write(a, b, c) =>
          perform("write db", [a, b, c].map(stroke => model_change(edit history, stroke)).join(""))
        :back_up => perform("backup db")
        :sort(run_size) => perform("sort db --run-size {run_size + 1}")
        :merge => perform("merge db")
        :lose_and_restore(page) => {
          image = history[history.size - 1]
          remove_file("db/data")
          expect output("read db {page} --raw").bytes == image[page * 8..][..8]
          perform("restore db")
          expect contents("db/data")[..80] == image
        }
      }
    }

    moment = Int(pick) % history.size
    restore_anew("--to {moment}")
    expect contents("db/data")[..80] == history[moment]
  })
}

// A real database from the first release, whose restore has sealed one of its two ranges.
const first_release: List<(Text, Text)> = [
  (
    "control",
    "hTYDx0rYXT62L84CwO5MHzdfVwAIwbW3g16ZguBl6QIBBIKIVwSNhPwav1KIiWPsDwIPAYPYaXCUKLrgAQKCauGr7VBwYWdld2lzZSBjb250cm9soQR5oIerAsf8+gAbYOB+qgAYPikAAAAAAAAA1Un02A==",
  ),
  (
    "backups/0000000001",
    "YURvbGQAYUQAAAAAgmrhq+1YI2I3YjVjMTA4MDA1NzVmMzcgYmFja3Vwcy8wMDAwMDAwMDAxogR5oIerAsf8+gAbY7uBOQAGARvrjv7kBgZEAAAAAAAAAKAXjWE=",
  ),
  (
    "log/0000000001-0000000001",
    "oQMre7W1AscAQ29sZACCauGr7VgqYjdiNWMxMDgwMDU3NWYzNyBsb2cvMDAwMDAwMDAwMS0wMDAwMDAwMDAxoQR5oIerAsf8+gEb1svilwAOQwAAAAAAAABWFsIU",
  ),
  (
    "log/0000000002-0000000002",
    "oQMre7W1AscBRHdlZWsAgmrhq+1YKmI3YjVjMTA4MDA1NzVmMzcgbG9nLzAwMDAwMDAwMDItMDAwMDAwMDAwMqEEeaCHqwLH/PoCG/kYuKQAD0MAAAAAAAAARQbxQA==",
  ),
  (
    "restored/000000-at-2",
    "YURvbGQAgk0BM/wBhPwav1KIiWPsBgIGAIJq4avtWCViN2I1YzEwODAwNTc1ZjM3IHJlc3RvcmVkLzAwMDAwMC1hdC0yogR5oIerAsf8+gAbY7uBOQAGARvtLDmPBhNGAAAAAAAAAK+mYCs=",
  ),
  (
    "runs/0000000002-0000000002",
    "oQMre7W1AscBRHdlZWsAgmrhq+1YK2I3YjVjMTA4MDA1NzVmMzcgcnVucy8wMDAwMDAwMDAyLTAwMDAwMDAwMDKhBHmgh6sCx/z6ARv5GLikAA9EAAAAAAAAAD0mah0=",
  ),
]

fn with_sample(files: [(Text, Text)], scene: fn()) {
  with_machine(() => {
    for (name, encoded) in files {
      write_file("db/{name}", codec.from_base64(encoded) else panic("the sample is base64"))
    }

    scene()
  })
}

test "a database from the first release is restored, and goes on" with scenarios {
  with_sample(first_release, () => {
    expect sealed_in(output("restore db")) == ["1"]

    // It now has a fence and checksums, between its pages and its stamp.
    data = contents("db/data")
    expect codec.base64(concat([data[..8], data[24..]])) == "b2xkAHdlZWs3X1cACMG1twIAAAAAAAAA"
    perform("write db", "0 0 new")
    restore_anew()
    expect contents("db/data").starts_with("new\0week")
    perform("verify db")
  })
}

// A real database from before pages had checksums. Its second write has committed, but hasn't
// reached the data file.
const second_release: List<(Text, Text)> = [
  (
    "control",
    "hjYDx0rYXT62L84P3QLBKU6CwJD4uwICHwLxNVj2+OM/g16ZguBl6QIBBOCiAthdwJAfgSqSsDiLgbcBH2j1u6OEFCDxAoJq4avtUHBhZ2V3aXNlIGNvbnRyb2yhBHmgh6sCx/z6ABuCB5srABhGKQAAAAAAAACXKGpF",
  ),
  ("data", "b2xkAAAAAACWptwv8gS5VQEAAAAAAAAA"),
  (
    "log/0000000001-0000000001",
    "oQMre7W1AscAQ29sZACCauGr7VgqNTViOTA0ZjIyZmRjYTY5NiBsb2cvMDAwMDAwMDAwMS0wMDAwMDAwMDAxoQR5oIerAsf8+gEb1svilwAOQwAAAAAAAAAGqjJ4",
  ),
  (
    "log/0000000002-0000000002",
    "oQMre7W1AscBRHdlZWsAgmrhq+1YKjJkOGYwN2Y3YTI1MGVkOTIgbG9nLzAwMDAwMDAwMDItMDAwMDAwMDAwMqEEeaCHqwLH/PoCG/kYuKQAD0MAAAAAAAAAEX54kQ==",
  ),
]

test "a data file with no checksums is read, written and backed up" with scenarios {
  with_sample(second_release, () => {
    expect output("status db").contains("data     at moment 2\n")
    expect output("read db 1 --raw") == "week"
    perform("write db", "0 0 new")
    perform("backup db")
    perform("verify db")
    restore_anew()
    expect contents("db/data").starts_with("new\0week")
  })
}

test "a write to a data file with no checksums happens whole or not at all" with scenarios {
  with_sample(second_release, () => {
    perform("read db 0")
    check_all_or_nothing("write db", input: "0 0 a\n1 0 b", reads: ["read db 0", "read db 1"])
  })
}

test "a data file with no checksums doesn't replace a backup, and gains them in a restore"
    with scenarios {
  with_sample(second_release, () => {
    perform("backup db")
    write_file("db/data", contents("db/data").replace("week", "weak"))
    expect run_command("backup db")
      == refusal("the data file differs from the backup of moment 2, which is kept; try verify")

    restore_anew()
    write_file("db/data", contents("db/data").replace("week", "weak"))
    expect run_command("read db 1 --raw")
      == CommandResult { stdout: "week", stderr: repair_notice(1, 2) }
  })
}

test "a data file with no checksums can't be repaired" with scenarios {
  with_sample(second_release, () => {
    expect run_command("repair db{each("", " --check", " --page 1")}")
      == refusal("the data file has no checksums; to give it some, move it away, and restore")
  })
}

// A real database whose pages have CRCs. Its second write has committed, but hasn't reached the
// data file.
const third_release: List<(Text, Text)> = [
  (
    "control",
    "iDYDx0rYXed5PrYvzg/d5OkCwSlOgsCQ+LsCAh/W+9yB0IjRhKECK3uHqwEbxuuitINemYLgZekCAQTgogLYXcCQHxcCVF21VRAnAR8PFszJEKmNJQJggmrhq+1QcGFnZXdpc2UgY29udHJvbKEEeaCHqwLH/PoAGyAabpsAGFcpAAAAAAAAAI4abzs=",
  ),
  ("data", "b2xkAAAAAABjaGVja3N1bYg1f90AAAAALH6e3G7PR8UBAAAAAAAAAA=="),
  (
    "log/0000000001-0000000001",
    "oQMre7W1AscAQ29sZACCauGr7VgqYzU0N2NmNmVkYzllN2UyYyBsb2cvMDAwMDAwMDAwMS0wMDAwMDAwMDAxoQR5oIerAsf8+gEb1svilwAOQwAAAAAAAACAdZ8F",
  ),
  (
    "log/0000000002-0000000002",
    "oQMre7W1AscBRHdlZWsAgmrhq+1YKjYxZmM5YzgzYzg2MTBlMzkgbG9nLzAwMDAwMDAwMDItMDAwMDAwMDAwMqEEeaCHqwLH/PoCG/kYuKQAD0MAAAAAAAAAX6QBzw==",
  ),
]

test "a data file with CRCs has its killed write finished, and is written and repaired"
    with scenarios {
  with_sample(third_release, () => {
    expect output("status db").contains("data     at moment 2\n")
    expect output("read db 1 --raw") == "week"
    perform("write db", "0 0 new")
    expect output("repair db --check") == "checked 2 pages: 0 damaged, 0 repaired\n"

    sound = contents("db/data")
    write_file("db/data", sound.replace("week", "weak"))
    expect run_command("backup db") == damaged_page(1)
    perform("repair db")
    expect contents("db/data") == sound
    perform("backup db")
  })
}

test "a data file with CRCs gains hashes in a restore, and a killed write is finished in either"
    with scenarios {
  (begins_in, ends_in) = (each(0, 1), each(0, 1))
  with_sample(third_release, () => {
    perform("read db 0")
    with_crcs = contents("db/data")
    restore_anew()
    files = [with_crcs, contents("db/data")]
    expect files[0].contains("checksum") and files[1].contains("pagehash")

    write_file("db/data", files[begins_in])
    _ = fail_write("0 0 new", at: :mark)
    write_file("db/data", files[ends_in])
    expect output("read db 0 --raw") == "new\0"
  })
}
