// A database's folder is moved while a command runs, and another takes its name.
import io
import server/scenarios { becomes_true, main_host, set_disk_fault, start_command }
import ./main
import ./scenes { init_tiny, names_on, output, perform }

fn make_other() {
  perform("init other --pages 4 --page-size 8 --range-pages 2")
  perform("write other", "0 0 PAYROLL")
  perform("backup other")
}

fn move(from: Path, to: Path) {
  main_host().run_function(() => io.rename(from, to) catch _ { panic("it can be moved") })
}

test "a write whose folder is swapped counts where it began, and spares the other" with scenarios {
  scenarios.run(main.main, autostart: false, () => {
    make_other()
    init_tiny()
    set_disk_fault(:slow(1s))
    writer = start_command("work db --days 1 --changes 20")
    expect becomes_true(1m, () => not names_on("log").is_empty())
    set_disk_fault(:ok)
    move("db", "was")
    move("other", "db")
    expect writer.wait_for_exit(1m) is not none

    expect output("read db 0 --raw") == "PAYROLL\0"
    perform("verify db")
    expect writer.stdout() == "day 1: wrote 20 changes, up to moment 20\n"
    expect output("status was").contains("latest   moment 20\n")
  })
}
