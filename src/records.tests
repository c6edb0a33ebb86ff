// Out-of-date records that carry checksums of their own, under the real main.
import codec
import crc
import fnv
import xxh
import server/scenarios { CommandResult, remove_file, run_command, write_file }
import ./scenes {
  contents, damaged_file, damaged_page, output, perform, refusal, repair_notice, with_database,
  with_tiny_backed_up,
}

test "a page whose write was lost is found, though each version ends in its own CRC-32C"
    with scenarios {
  with_tiny_backed_up(() => {
    expect output("write db", "0 0 x'5041593142116de4'") == "wrote 1 change, up to moment 1\n"
    older = contents("db/data")
    expect output("write db", "0 0 x'50415932b6e23df7'") == "wrote 1 change, up to moment 2\n"
    expect output("repair db --check") == "checked 4 pages: 0 damaged, 0 repaired\n"
    dump = "00000000  50 41 59 32 b6 e2 3d f7                           |PAY2..=.|\n"
    expect output("read db 0") == "page 0 at moment 2, from the data file\n{dump}"
    expect output("read db 0 --at 1")
      == "page 0 at moment 1, from the history\n"
        + "00000000  50 41 59 31 42 11 6d e4                           |PAY1B.m.|\n"

    write_file("db/data", concat([older[..8], contents("db/data")[8..]]))
    expect run_command("repair db --check").stdout.starts_with("page 0 is damaged\n")
    expect run_command("backup db") == damaged_page(0)
    expect run_command("read db 0") == CommandResult {
      stdout: "page 0 at moment 2, repaired on demand\n{dump}",
      stderr: repair_notice(0, 2),
    }
  })
}

type Check = crc32c | crc32 | crc64 | modbus | mpeg | adler | sum | parity | fnv | xxh32 | xxh64

const modbus = crc.Crc.of(0xa001)
const mpeg = crc.HighCrc.of(0x04c1_1db7, 32)

fn Check.of(self, text: [u8]) -> List<u8> {
  match self {
    :crc32c => copy crc.crc32c(0, text).le_bytes()[..]
    :crc32 => copy crc.crc32(0, text).le_bytes()[..]
    :crc64 => copy crc.crc64(0, text).le_bytes()[..]
    :modbus => copy u16.wrap(modbus.update_raw(0xffff, text)).le_bytes()[..]
    :mpeg => copy mpeg.update_raw(0xffff_ffff, text).le_bytes()[..]
    :adler => {
      var low = 1, high = 0
      for byte in text {
        low = (low + byte) % 65_521
        high = (high + low) % 65_521
      }

      copy u32((high << 16) | low).le_bytes()[..]
    }
    :sum => [u8.wrap(-text.sum(byte => Int(byte)))]
    :parity => {
      var parity = u8(0)
      for byte in text { parity ^= byte }
      [parity]
    }
    :fnv => copy fnv.hash_32(text).le_bytes()[..]
    :xxh32 => copy xxh.xxh32(text).le_bytes()[..]
    :xxh64 => copy xxh.xxh64(text).le_bytes()[..]
  }
}

type Offset = Int where 0 <= it <= 40
type Padding = Int where 0 <= it <= 12

// The form of a record that fits in a page of 64 bytes.
data Form { offset: Offset, padding: Padding, is_big_endian: Bool }

fn Form.record(self, check: Check, word: Str) -> List<u8> {
  text = word + ".".repeat(@padding)
  concat([text, if @is_big_endian { check.of(text).reversed() } else { check.of(text) }])
}

// The command has to be refused once the file has any of the older records in place of the newer.
fn expect_noticed(path: Str, command: Str, versions: [(List<u8>, List<u8>)]) {
  sound = contents(path)
  for page, (older, newer) in versions {
    write_file(path, sound.replace(newer, older))
    expect run_command(command)
      == if path == "db/data" { damaged_page(page) } else { refusal(damaged_file(path)) }
  }

  write_file(path, sound)
  perform(command)
}

test "no file passes as sound with an older record in it, whatever checksum that carries" (
  form: Form,
) with scenarios {
  set_time_limit(120s)

  // There's a page for each kind of checksum.
  with_database("--pages 11 --page-size 64", () => {
    var versions = List<(List<u8>, List<u8>)>(), lines = ""
    for page, check in Check.all {
      newer = form.record(check, "NEW{page.hex(1)}")
      lines.add("{page} {form.offset} x'{codec.hex(newer)}'\n")
      versions.push((form.record(check, "OLD{page.hex(1)}"), newer))
    }

    perform("write db", lines)
    expect_noticed("db/data", "accept-loss db", versions)
    expect_noticed("db/log/0000000001-0000000011", "read db 0 --at 11", versions)
    remove_file("db/data")
    perform("read db 0")
    expect_noticed("db/runs/0000000001-0000000011", "read db 0 --at 11", versions)
    expect_noticed("db/restored/000000-at-11", "read db 0", versions)
    perform("restore db")
    expect_noticed("db/data", "backup db", versions)
    expect_noticed("db/backups/0000000011", "read db 0 --at 11", versions)
  })
}
