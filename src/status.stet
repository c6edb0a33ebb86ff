// Describes a database. It takes no lock, so that a running restore can be watched.
import ./aside
import ./backups
import ./database { Database }
import ./engine
import ./expected { Expected }
import ./home { Home }
import ./log
import ./restored
import ./runs
import ./timeline { Lsn }

pub fn describe(home: Home) -> List<Text> {
  var db = database.load(home)
  finding = look_at_data(edit db)
  layout = db.layout()
  var lines: List<Text> = [
    "pages    {layout.page_count} of {layout.page_size.with_noun("byte", "bytes")}, in {layout.range_count().with_noun("range", "ranges")}",
    "latest   moment {db.control.latest}",
    "data     {describe_data(db, finding)}",
    "backups  {listed(backups.moments(db))}",
    "log      {listed(log.spans(db))}",
    "runs     {listed(runs.spans(db))}",
  ]

  set_aside = aside.names(db).size
  if set_aside > 0 {
    lines.push("aside    {set_aside.with_noun("file", "files")}")
  }

  lines
}

type Finding = right | wrong | lost | unreadable

// Another command may have taken the file beyond this copy of the control file. It would have
// committed first, so a file is only wrong if the control file is still the same.
fn look_at_data(edit db: Database) -> Finding {
  loop {
    is_wrong = engine.has_wrong_file(db) catch e {
      return if e.reason is :missing { :lost } else { :unreadable }
    }

    if not is_wrong { return :right }

    now = database.load(db.home)
    if now.control == db.control { return :wrong }
    db = now
  }
}

fn describe_data(db: Database, finding: Finding) -> Text {
  Expected { moment, due } = expected.of(db)
  if due is :restore { return describe_restore(db, moment) }

  match finding {
    :right => "at moment {moment}"
    :wrong => "wrong file, expected moment {moment}"
    :lost => "lost"
    :unreadable => "can't be read, expected moment {moment}"
  }
}

fn describe_restore(db: Database, moment: Lsn) -> Text {
  sealed = restored.ranges(db, moment).size
  "being restored to moment {moment}, with {sealed} of {db.layout().range_count()} ranges sealed"
}

fn listed<T: Shown>(items: [T]) -> Text {
  if items.is_empty() { "none" } else { items.map(item => "{item}").join(" ") }
}
