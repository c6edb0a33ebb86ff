// Describes a database. It takes no lock, so that a running restore can be watched.
import ./aside
import ./backups
import ./data_file
import ./database { Database }
import ./log
import ./restored
import ./runs

pub fn describe(db: Database) -> List<Text> {
  layout = db.layout()
  var lines: List<Text> = [
    "pages    {layout.page_count} of {layout.page_size.with_noun("byte", "bytes")}, in {layout.range_count().with_noun("range", "ranges")}",
    "latest   moment {db.control.latest}",
    "data     {describe_data(db)}",
    "backups  {listed(backups.moments(db))}",
    "log      {listed(log.spans(db))}",
    "runs     {listed(runs.spans(db))}",
  ]

  set_aside = aside.names(db).size
  if set_aside > 0 {
    lines.push("aside    {set_aside.with_noun("file", "files")}")
  }

  lines
}

fn describe_data(db: Database) -> Text {
  match db.control.state {
    :restoring => describe_restore(db)
    :unmade => "at moment 0"
    :holding(_) | :writing(_) | :renumbering if data_file.is_lost(db) => "lost"
    :writing(_) | :renumbering => "at moment {db.control.latest}"
    :holding(moment) => "at moment {moment}"
  }
}

fn describe_restore(db: Database) -> Text {
  route = db.restore_in_progress() else panic("a restore has a plan")
  sealed = restored.ranges(db, route.target).size
  "being restored to moment {route.target}, with {sealed} of {db.layout().range_count()} ranges sealed"
}

fn listed<T: Shown>(items: [T]) -> Text {
  if items.is_empty() { "none" } else { items.map(item => "{item}").join(" ") }
}
