// Sets the work that the last restore did beside what an ordinary replay would have done.
import printf
import unicode
import ./database { Database }
import ./effort { Effort }
import ./replay { CachePages }
import ./restored

pub data NoRestore {}

pub NoRestore is Shown {
  fn text(self) -> LogLine { "there's been no restore to report on" }
}

data Step { name: Text, effort: Effort }

pub fn compare(db: Database, cache_pages: CachePages) -> Text {
  plan = db.control.last_restore else fail NoRestore {}
  target = plan.route.target
  ordinary = replay.measure(db, plan.route, cache_pages)
  replay_steps: List<Step> = [
    Step { name: "copy the backup", effort: ordinary.copying },
    Step { name: "replay the log in time order", effort: ordinary.replaying },
  ]

  receipts = restored.ranges(db, target).map(range => restored.receipt(db, target, range))
  var restore_steps: List<Step> = [
    Step { name: "sort the rest of the log", effort: plan.sorting },
    joining(receipts.filter(receipt => receipt.is_for_read), "for reads"),
    joining(receipts.filter(receipt => not receipt.is_for_read), "in one pass"),
  ]

  is_finished = db.restore_in_progress() is none and receipts.size == db.layout().range_count()
  if is_finished { restore_steps.push(assembling(db, receipts)) }

  replay_time = total(replay_steps).disk_time()
  var lines: List<Text> = [
    "Restoring from moment {plan.route.backup} to moment {target}\n",
    tabulate(replay_steps, restore_steps),
    "Replay fetches a page {ordinary.page_fetches.with_noun("time", "times")}, to change {ordinary.pages_changed.with_noun("page", "pages")}.",
  ]

  if receipts.map(receipt => receipt.effort.disk_time()).max() is some(slowest) {
    wait = plan.sorting.disk_time() + slowest
    lines.push(
      "A first read waits {rounded(replay_time)} for replay, or about {rounded(wait)} for its range."
    )
  }

  lines.push(
    if is_finished {
      ratio = replay_time.float_seconds() / total(restore_steps).disk_time().float_seconds()
      "Replay takes {ratio.to_fixed(1)} times as long as the sorted restore."
    } else {
      "The restore isn't finished, so its total is only the work so far."
    }
  )

  lines.push(
    "\nTimes are estimates, for {effort.seek_time} a seek, {effort.megabytes_per_second} MB/s and a replay cache of {cache_pages.with_noun("page", "pages")}."
  )
  lines.push("Sorting and merging that were done before the loss aren't counted.")
  lines.join("\n")
}

fn joining(receipts: [restored.Receipt], how: Str) -> Step {
  Step {
    name: "join {receipts.size.with_noun("range", "ranges")} {how}",
    effort: effort.total(receipts.map(receipt => receipt.effort)),
  }
}

// Each sealed range is read back, and copied to the data file.
fn assembling(db: Database, receipts: [restored.Receipt]) -> Step {
  Step {
    name: "put the data file together",
    effort: Effort {
      seeks: 2 * receipts.size,
      bytes_read: receipts.sum(receipt => receipt.effort.bytes_written),
      bytes_written: db.layout().total_bytes(),
    },
  }
}

fn total(steps: [Step]) -> Effort { effort.total(steps.map(step => step.effort)) }

fn tabulate(replay_steps: [Step], restore_steps: [Step]) -> Text {
  var rows: List<List<Text>> = [["", "changes", "seeks", "read", "written", "disk time"]]
  rows.append(section("ordinary replay", replay_steps))
  rows.append(section("sorted restore", restore_steps))
  unicode.format_table(rows, [:left, :right, :right, :right, :right, :right])
}

fn section(title: Str, steps: [Step]) -> List<List<Text>> {
  [row(title, total(steps))] + steps.map(step => row("  {step.name}", step.effort))
}

fn row(name: Str, work: Effort) -> List<Text> {
  [
    name,
    work.changes.with_commas(),
    work.seeks.with_commas(),
    printf.format_size(work.bytes_read, :decimal),
    printf.format_size(work.bytes_written, :decimal),
    rounded(work.disk_time()),
  ]
}

pub fn in_words(work: Effort) -> Text {
  seeks = work.seeks.with_noun("seek", "seeks")
  bytes_read = printf.format_size(work.bytes_read, :decimal)
  bytes_written = printf.format_size(work.bytes_written, :decimal)
  "{seeks}, {bytes_read} read and {bytes_written} written: {rounded(work.disk_time())} of disk time"
}

fn rounded(time: Duration) -> Text {
  seconds = time.float_seconds()
  if time < 1s { return "{time.ms()} ms" }
  if time < 2m { return "{seconds.to_fixed(1)} s" }
  if time < 2h {
    "{(seconds / 60.0).to_fixed(1)} min"
  } else {
    "{(seconds / 3600.0).to_fixed(1)} h"
  }
}

expect [25ms, 1500ms, 150s, 3h].map(rounded) == ["25 ms", "1.5 s", "2.5 min", "3.0 h"]
