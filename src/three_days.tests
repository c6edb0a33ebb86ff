// A short history that the tests of several subjects begin with.
import server/scenarios { run_command }
import ./scenes { perform, small_layout, with_machine }

pub const second_day = "db/log/0000000003-0000000004"

// A backup at moment 1, and three writes after it. Page 9 tells each moment from the others.
pub fn write_three_days() {
  perform("init db {small_layout}")
  perform("write db", "9 0 ........")
  perform("backup db")
  for day in ["9 0 aaaa", "9 1 bb\n9 2 c", "9 7 d\n0 0 eeeeeeee"] { perform("write db", day) }
}

pub fn with_three_days(scene: fn()) {
  with_machine(() => {
    write_three_days()
    scene()
  })
}

pub fn page_nine() -> Text { run_command("read db 9 --raw").stdout }
