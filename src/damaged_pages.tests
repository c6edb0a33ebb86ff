// Damage to the data file, under the real main on a simulated machine.
import random
import server/scenarios { CommandResult, remove_file, run_command, write_file }
import ./scenes {
  beyond_repair, contents, damaged_page, flip, names_on, output, perform, repair_notice,
  restore_anew, with_small, with_tiny_backed_up,
}

fn with_payroll(scene: fn()) {
  with_tiny_backed_up(() => {
    perform("write db", "1 0 PAYROLL")
    scene()
  })
}

test "a damaged page isn't backed up or written, and a restore cures it" with scenarios {
  with_payroll(() => {
    flip(8, 'P' ^ 'X')
    for command in ["backup db", "accept-loss db", "work db --changes 200"] {
      expect run_command(command) == damaged_page(1)
    }

    expect run_command("write db", input: "0 0 sound\n1 7 !") == damaged_page(1)
    expect output("status db").contains("at moment 1\nbackups  0\nlog      1-1\n")
    perform("write db", "0 0 SOUND")
    expect output("read db 0 --raw") == "SOUND\0\0\0"

    restore_anew()
    expect output("read db 1 --raw") == "PAYROLL\0"
  })
}

test "a command that advises a repair makes none, and works after one" with scenarios {
  command =
    each("write db", "work db --days 1 --changes 200", "backup db", "accept-loss db", "verify db")
  with_payroll(() => {
    flip(44)  // This is in page 1's checksum.
    damaged = contents("db/data")
    expect run_command(command, input: "1 7 !") == damaged_page(1)
    expect contents("db/data") == damaged
    perform("repair db")
    perform(command, "1 7 !")
  })
}

// What the ten pages ought to hold. A page is damaged if the file has anything else.
data Model {
  rng: random.Rng,
  image: List<u8> = List.filled(80, u8(0)),
  moment: Int = 0,
  has_archive: Bool = true,
}

fn Model.page(self, page: Int) -> [u8] { @image[page * 8..][..8] }

// The command has to succeed, unless it uses a damaged page. Then it has to change nothing.
fn Model.run(self, command: Str, pages: [Int], input: Str = "") -> Text? {
  (data, status) = (contents("db/data"), output("status db"))
  lowest = pages.filter(page => data[page * 8..][..8] != @page(page)).min()
    else return output(command, input)
  expect run_command(command, input: input) == damaged_page(lowest)
  expect contents("db/data") == data and output("status db") == status
  none
}

fn Model.write(edit self) {
  pages = List.filled_by(@rng.between(1, 4), _ => @rng.between(0, 9))
  var image = copy @image, lines = ""
  for page in pages {
    offset = @rng.below(2) * @rng.below(8)
    text = List.filled(@rng.between(1, 8 - offset), 'a' + u8(@rng.below(26)))
    for i, byte in text { image[page * 8 + offset + i] = byte }
    lines.add("{page} {offset} {text.utf8_lossy()}\n")
  }

  if @run("write db", pages, lines) is not none {
    (@image, @moment) = (image, @moment + pages.size)
  }
}

// A damaged page is repaired, unless the log has gone.
fn Model.read(self, page: Int) {
  (data, status) = (contents("db/data"), output("status db"))
  ran = run_command("read db {page} --raw")
  if data[page * 8..][..8] == @page(page) {
    expect ran == CommandResult { stdout: @page(page).utf8_lossy() }
  } else if @has_archive or @moment == 0 {
    expect ran
      == CommandResult { stdout: @page(page).utf8_lossy(), stderr: repair_notice(page, @moment) }
    expect contents("db/data") == concat([data[..page * 8], @page(page), data[page * 8 + 8..]])
  } else {
    expect ran == beyond_repair(page, "the log has a gap at changes 1-{@moment}")
    expect contents("db/data") == data
  }

  expect output("status db") == status
}

fn Model.damage(edit self) { flip(@rng.below(80), u8(@rng.between(1, 255))) }

const all_pages: List<Int> = List.filled_by(10, page => page)

fn Model.take_step(edit self) {
  match @rng.below(8) {
    0 => @damage()
    1 => _ = @run("backup db", all_pages)
    2 | 3 | 4 => @write()
    else => @read(@rng.below(10))
  }
}

test "a command is refused exactly if it uses a damaged page, even with no log or backups" (
  seed: Int,
) with scenarios {
  set_time_limit(120s)
  with_small(() => {
    var model = Model { rng: random.new(seed) }
    for _ in 0..15 { model.take_step() }
    restore_anew()
    expect contents("db/data").starts_with(model.image)

    model.has_archive = false
    for _ in 0..15 {
      for shelf in ["log", "backups", "runs", "restored"] {
        for name in names_on(shelf) { remove_file("db/{shelf}/{name}") }
      }

      model.take_step()
    }
  })
}

test "a loss isn't accepted with a damaged page" with scenarios {
  page = each(0..3)
  with_payroll(() => {
    restore_anew("--to 0")
    for damaged in [3, page] { flip(damaged * 8) }
    expect run_command("accept-loss db") == damaged_page(page)
    expect names_on("backups").size == 1 and output("status db").contains("latest   moment 1\n")
  })
}

test "a change to any byte of the data file stops a backup, and verify finds it" with scenarios {
  with_payroll(
    () => for at in 0..contents("db/data").size {
      flip(at)
      for command in ["backup db", "verify db"] { expect run_command(command).exit_code == 1 }
      flip(at)
    }
  )
}

test "whatever stops a write, finishing it hides no damage and invents none" with scenarios {
  with_payroll(() => {
    simulate(() => { _ = run_command("write db", input: "1 0 BAN\n2 0 OTHER") })
    flip(8 + 5)
    ran = run_command("read db 1 --raw")
    expect ran == CommandResult { stdout: "BANROLL\0", stderr: repair_notice(1, 3) }
      or ran == CommandResult { stdout: "PAYROLL\0", stderr: repair_notice(1, 1) }
    expect output("read db 2 --raw") is "OTHER\0\0\0" | "\0\0\0\0\0\0\0\0"
  })
}

test "no stretch of zeros makes a page pass for a blank one" with scenarios {
  with_payroll(() => {
    remove_file("db/log/0000000001-0000000001")  // So the page can't be repaired.
    whole = contents("db/data")
    for end in 9..=whole.size {
      write_file("db/data", concat([whole[..8], List.filled(end - 8, u8(0)), whole[end..]]))
      ran = run_command("read db 1")
      expect (ran.exit_code, ran.stdout) == (1, "")
    }
  })
}

test "verify finds a page that was changed behind the log's back" with scenarios {
  with_small(() => {
    var tampered = contents("db/data")
    tampered[17] = 1
    write_file("db/data", tampered)
    ran = run_command("verify db")
    expect (ran.exit_code, ran.stderr)
      == (1, "pagewise: page 2 differs from the replay (1 in all)\n")
  })
}

test "a second backup of a moment doesn't replace the first with a damaged page" with scenarios {
  with_small(() => {
    perform("write db", "9 0 PAYROLL!")
    perform("backup db")
    expect output("backup db") == "backed up moment 1\n"

    write_file("db/data", contents("db/data").replace("PAY", "???"))
    expect run_command("backup db") == damaged_page(9)
    remove_file("db/data")
    expect output("read db 9 --raw") == "PAYROLL!"
  })
}
