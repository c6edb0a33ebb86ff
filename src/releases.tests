// Databases that earlier releases made, under the real main on a simulated machine.
import codec
import server/scenarios { CommandResult, check_all_or_nothing, run_command, write_file }
import ./scenes {
  contents, damaged_page, fail_write, output, perform, refusal, repair_notice, restore_anew,
  sealed_in, with_machine,
}

fn with_sample(files: [(Text, Text)], scene: fn()) {
  with_machine(() => {
    for (name, encoded) in files {
      write_file("db/{name}", codec.from_base64(encoded) else panic("the sample is base64"))
    }

    scene()
  })
}

// A real database from the first release, whose restore has sealed one of its two ranges.
const first_release: List<(Text, Text)> = [
  (
    "control",
    "hTYDx0rYXT62L84CwO5MHzdfVwAIwbW3g16ZguBl6QIBBIKIVwSNhPwav1KIiWPsDwIPAYPYaXCUKLrgAQKCauGr7VBwYWdld2lzZSBjb250cm9soQR5oIerAsf8+gAbYOB+qgAYPikAAAAAAAAA1Un02A==",
  ),
  (
    "backups/0000000001",
    "YURvbGQAYUQAAAAAgmrhq+1YI2I3YjVjMTA4MDA1NzVmMzcgYmFja3Vwcy8wMDAwMDAwMDAxogR5oIerAsf8+gAbY7uBOQAGARvrjv7kBgZEAAAAAAAAAKAXjWE=",
  ),
  (
    "log/0000000001-0000000001",
    "oQMre7W1AscAQ29sZACCauGr7VgqYjdiNWMxMDgwMDU3NWYzNyBsb2cvMDAwMDAwMDAwMS0wMDAwMDAwMDAxoQR5oIerAsf8+gEb1svilwAOQwAAAAAAAABWFsIU",
  ),
  (
    "log/0000000002-0000000002",
    "oQMre7W1AscBRHdlZWsAgmrhq+1YKmI3YjVjMTA4MDA1NzVmMzcgbG9nLzAwMDAwMDAwMDItMDAwMDAwMDAwMqEEeaCHqwLH/PoCG/kYuKQAD0MAAAAAAAAARQbxQA==",
  ),
  (
    "restored/000000-at-2",
    "YURvbGQAgk0BM/wBhPwav1KIiWPsBgIGAIJq4avtWCViN2I1YzEwODAwNTc1ZjM3IHJlc3RvcmVkLzAwMDAwMC1hdC0yogR5oIerAsf8+gAbY7uBOQAGARvtLDmPBhNGAAAAAAAAAK+mYCs=",
  ),
  (
    "runs/0000000002-0000000002",
    "oQMre7W1AscBRHdlZWsAgmrhq+1YK2I3YjVjMTA4MDA1NzVmMzcgcnVucy8wMDAwMDAwMDAyLTAwMDAwMDAwMDKhBHmgh6sCx/z6ARv5GLikAA9EAAAAAAAAAD0mah0=",
  ),
]

test "a database from the first release is restored, and goes on" with scenarios {
  with_sample(first_release, () => {
    expect sealed_in(output("restore db")) == ["1"]

    // It now has a fence and checksums, between its pages and its stamp.
    data = contents("db/data")
    expect codec.base64(concat([data[..8], data[24..]])) == "b2xkAHdlZWs3X1cACMG1twIAAAAAAAAA"
    perform("write db", "0 0 new")
    restore_anew()
    expect contents("db/data").starts_with("new\0week")
    perform("verify db")
  })
}

// A real database from before pages had checksums. Its second write has committed, but hasn't
// reached the data file.
const second_release: List<(Text, Text)> = [
  (
    "control",
    "hjYDx0rYXT62L84P3QLBKU6CwJD4uwICHwLxNVj2+OM/g16ZguBl6QIBBOCiAthdwJAfgSqSsDiLgbcBH2j1u6OEFCDxAoJq4avtUHBhZ2V3aXNlIGNvbnRyb2yhBHmgh6sCx/z6ABuCB5srABhGKQAAAAAAAACXKGpF",
  ),
  ("data", "b2xkAAAAAACWptwv8gS5VQEAAAAAAAAA"),
  (
    "log/0000000001-0000000001",
    "oQMre7W1AscAQ29sZACCauGr7VgqNTViOTA0ZjIyZmRjYTY5NiBsb2cvMDAwMDAwMDAwMS0wMDAwMDAwMDAxoQR5oIerAsf8+gEb1svilwAOQwAAAAAAAAAGqjJ4",
  ),
  (
    "log/0000000002-0000000002",
    "oQMre7W1AscBRHdlZWsAgmrhq+1YKjJkOGYwN2Y3YTI1MGVkOTIgbG9nLzAwMDAwMDAwMDItMDAwMDAwMDAwMqEEeaCHqwLH/PoCG/kYuKQAD0MAAAAAAAAAEX54kQ==",
  ),
]

test "a data file with no checksums is read, written and backed up" with scenarios {
  with_sample(second_release, () => {
    expect output("status db").contains("data     at moment 2\n")
    expect output("read db 1 --raw") == "week"
    perform("write db", "0 0 new")
    perform("backup db")
    perform("verify db")
    restore_anew()
    expect contents("db/data").starts_with("new\0week")
  })
}

test "a write to a data file with no checksums happens whole or not at all" with scenarios {
  with_sample(second_release, () => {
    perform("read db 0")
    check_all_or_nothing("write db", input: "0 0 a\n1 0 b", reads: ["read db 0", "read db 1"])
  })
}

test "a data file with no checksums doesn't replace a backup, and gains them in a restore"
    with scenarios {
  with_sample(second_release, () => {
    perform("backup db")
    write_file("db/data", contents("db/data").replace("week", "weak"))
    expect run_command("backup db")
      == refusal("the data file differs from the backup of moment 2, which is kept; try verify")

    restore_anew()
    write_file("db/data", contents("db/data").replace("week", "weak"))
    expect run_command("read db 1 --raw")
      == CommandResult { stdout: "week", stderr: repair_notice(1, 2) }
  })
}

test "a data file with no checksums can't be repaired" with scenarios {
  with_sample(second_release, () => {
    expect run_command("repair db{each("", " --check", " --page 1")}")
      == refusal("the data file has no checksums; to give it some, move it away, and restore")
  })
}

// A real database whose pages have CRCs. Its second write has committed, but hasn't reached the
// data file.
const third_release: List<(Text, Text)> = [
  (
    "control",
    "iDYDx0rYXed5PrYvzg/d5OkCwSlOgsCQ+LsCAh/W+9yB0IjRhKECK3uHqwEbxuuitINemYLgZekCAQTgogLYXcCQHxcCVF21VRAnAR8PFszJEKmNJQJggmrhq+1QcGFnZXdpc2UgY29udHJvbKEEeaCHqwLH/PoAGyAabpsAGFcpAAAAAAAAAI4abzs=",
  ),
  ("data", "b2xkAAAAAABjaGVja3N1bYg1f90AAAAALH6e3G7PR8UBAAAAAAAAAA=="),
  (
    "log/0000000001-0000000001",
    "oQMre7W1AscAQ29sZACCauGr7VgqYzU0N2NmNmVkYzllN2UyYyBsb2cvMDAwMDAwMDAwMS0wMDAwMDAwMDAxoQR5oIerAsf8+gEb1svilwAOQwAAAAAAAACAdZ8F",
  ),
  (
    "log/0000000002-0000000002",
    "oQMre7W1AscBRHdlZWsAgmrhq+1YKjYxZmM5YzgzYzg2MTBlMzkgbG9nLzAwMDAwMDAwMDItMDAwMDAwMDAwMqEEeaCHqwLH/PoCG/kYuKQAD0MAAAAAAAAAX6QBzw==",
  ),
]

test "a data file with CRCs has its killed write finished, and is written and repaired"
    with scenarios {
  with_sample(third_release, () => {
    expect output("status db").contains("data     at moment 2\n")
    expect output("read db 1 --raw") == "week"
    perform("write db", "0 0 new")
    expect output("repair db --check") == "checked 2 pages: 0 damaged, 0 repaired\n"

    sound = contents("db/data")
    write_file("db/data", sound.replace("week", "weak"))
    expect run_command("backup db") == damaged_page(1)
    perform("repair db")
    expect contents("db/data") == sound
    perform("backup db")
  })
}

test "a data file with CRCs gains hashes in a restore, and a killed write is finished in either"
    with scenarios {
  (begins_in, ends_in) = (each(0, 1), each(0, 1))
  with_sample(third_release, () => {
    perform("read db 0")
    with_crcs = contents("db/data")
    restore_anew()
    files = [with_crcs, contents("db/data")]
    expect files[0].contains("checksum") and files[1].contains("pagehash")

    write_file("db/data", files[begins_in])
    _ = fail_write("0 0 new", at: :mark)
    write_file("db/data", files[ends_in])
    expect output("read db 0 --raw") == "new\0"
  })
}
