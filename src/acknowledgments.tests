// What a command says of its work when the disk fails, under the real main.
import server/scenarios { power_loss, run_command }
import ./scenes { fail_write, output, perform, restore_anew, with_tiny_backed_up }

test "a write whose disk fails after the commit says that it counts" with scenarios {
  with_tiny_backed_up(() => {
    error = fail_write("0 0 ONE\n1 0 TWO", at: :mark)
    expect output("read db 1 --raw") == "TWO\0\0\0\0\0"
    expect error.contains("the write counts, up to moment 2")
  })
}

fn moments_in(text: Str) -> List<Int> {
  text.split_text("moment ").filter_map(rest => try rest.words().first()?.trim_suffix(",").to_int())
}

fn latest() -> Int { moments_in(output("status db"))[0] }

test "wherever the disk fails, the last moment that a command names is the latest" with scenarios {
  set_time_limit(120s)
  command = each("write db", "work db --days 2 --changes 2", "accept-loss db")
  with_tiny_backed_up(() => {
    perform("write db", "0 0 ONE")
    if command == "accept-loss db" { restore_anew("--to 0") }

    ran = simulate(only: [:error], () => run_command(command, input: "1 0 TWO"))
    named = [1] + moments_in(ran.stdout + ran.stderr)
    if ran.stderr.contains("may count") {
      expect named.last_items(2).has(latest())
      return
    }

    expect latest() == named.last()
    if ran.stderr.contains("power cut") { return }
    power_loss()
    expect latest() == named.last()
  })
}
