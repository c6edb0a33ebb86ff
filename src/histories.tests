// Long, generated histories, in which files are lost and found, restores are cut short, losses are
// accepted and pages are repaired. The real main runs each step, and a model says what has to come
// of it. The model shares no code with the program: it keeps a copy of all 80 bytes for each
// moment.
import random
import server/scenarios { CommandResult, remove_file, run_command, write_file }
import ./scenes {
  all_files, contents, flip, names_on, output, perform, refusal, repair_notice, sealed_in,
  with_small,
}

const range_count = 4

data Restore { backup: Int, target: Int, is_cut_short: Bool, sealed: Set<Text> = Set() }
type DataFile = holding(moment: Int) | lost | restoring(Restore)

data Model {
  rng: random.Rng,
  images: List<List<u8>> = [List.filled(80, u8(0))],
  kept: Map<Int, Int> = Map(),  // for each accepted moment, the one that it kept
  data_file: DataFile = :holding(0),
  mislaid: List<(Text, List<u8>)> = [],
  aside: Map<Text, List<u8>> = Map(),
}

fn Model.latest(self) -> Int { @images.size - 1 }

fn number(digits: Str?) -> Int {
  digits?.to_int() else panic("a file's name is made of numbers")
}

// The moments that led to this one, from 0 to itself.
fn Model.lineage(self, moment: Int) -> List<Int> {
  if moment == 0 { [0] } else { @lineage(@kept.get(moment) else (moment - 1)) + [moment] }
}

// The moments in the shelf's files. With a lineage, it leaves out any file that ends outside that.
fn moments_on(shelf: Str, lineage: List<Int>? = none) -> Set<Int> {
  var moments = Set<Int>()
  for name in names_on(shelf) {
    (first, last) = name.cut('-')
    if lineage?.has(number(last)) == false { continue }
    for moment in number(first)..=number(last) { moments.add(moment) }
  }

  moments
}

fn Model.backup_for(self, moment: Int) -> Int {
  lineage = @lineage(moment)
  names_on("backups").map(name => number(name)).filter(backup => lineage.has(backup)).max() else 0
}

// Walks toward `wanted` one moment at a time. An accepted moment needs no file.
fn Model.walk(self, backup: Int, wanted: Int, held: Set<Int>) -> Int {
  var reached = backup
  for moment in @lineage(wanted).filter(moment => moment > backup) {
    if not (held.has(moment) or @kept.has(moment)) { break }
    reached = moment
  }

  reached
}

// A run is no use for a moment in its middle.
fn Model.reach(self, backup: Int, wanted: Int) -> Int {
  @walk(backup, wanted, moments_on("log").union(moments_on("runs", @lineage(wanted))))
}

fn Model.plan_for(self, wanted: Int) -> Restore {
  backup = @backup_for(wanted)
  target = @reach(backup, wanted)
  Restore { backup, target, is_cut_short: target < wanted }
}

fn Model.has_files_for(self, begun: Restore) -> Bool {
  @backup_for(begun.backup) == begun.backup and @reach(begun.backup, begun.target) == begun.target
}

fn Restore.files_are_gone(self) -> Text {
  "pagewise: files that lead to moment {@target} are gone; put them back, or restore --start-over\n"
}

// The log files and backups, none of which the program may delete.
fn Model.archive(self) -> Set<Text> {
  on_disk = ["log", "backups"].flat_map(shelf => names_on(shelf).map(name => "db/{shelf}/{name}"))
  Set.of(on_disk + @mislaid.map(file => file.0).filter(path => not path.starts_with("db/runs/")))
}

// These are in restored/ too, and no restore made them.
const bystanders: List<Text> = [
  "notes.txt",
  "0-at-1",
  "000004-at-1",
  "000000-at-1.old",
  "log/0000000001-0000000001",
  ".control.084e1cb596b7e53e.saving~",
  ".1999-notes.084e1cb596b7e53e.saving~",
]

// A restore is about to begin, and has to set aside each sealed range that couldn't be made again.
// Returns what it has to say of them.
fn Model.set_aside_ranges(edit self) -> Text {
  var notices = ""
  for name in names_on("restored").filter(name => not bystanders.has(name)) {
    if not @plan_for(number(name.cut_last('-').1)).is_cut_short { continue }
    copies = @aside.count((place, _) => place.cut('.').0 == name)
    place = if copies == 0 { copy name } else { "{name}.{copies + 1}" }
    notices.add("pagewise: set aside db/restored/{name} as db/aside/{place}\n")
    @aside[place] = contents("db/restored/{name}")
  }

  notices
}

fn Model.write(edit self) {
  var images = copy @images, lines = ""
  for _ in 0..@rng.between(1, 5) {
    (page, offset) = (@rng.below(10), @rng.below(8))
    text = List.filled(@rng.between(1, 8 - offset), '0' + u8(images.size % 75))
    var image = copy images[images.size - 1]
    for i, byte in text { image[page * 8 + offset + i] = byte }
    images.push(image)
    lines.add("{page} {offset} {text.utf8_lossy()}\n")
  }

  ran = run_command("write db", input: lines)
  match @data_file {
    :holding(moment) if moment == @latest() => {
      @images = images
      @data_file = :holding(@latest())
      expect ran.exit_code == 0 and ran.stdout.ends_with("up to moment {@latest()}\n")
    }
    :holding(moment) => expect ran == refusal(
      "the data file was restored only to moment {moment}; restore it anew, or accept-loss"
    )
    :lost | :restoring(_) => expect ran == refusal("the data file is lost; restore it first")
  }
}

fn Model.back_up(self) {
  if @data_file is :holding(moment) {
    expect output("backup db") == "backed up moment {moment}\n"
  } else {
    expect run_command("backup db") == refusal("the data file is lost; restore it first")
  }
}

// The runs gain all of the kept log since the last backup, and no moment that the log lacks.
fn Model.sort(edit self) {
  var expected = moments_on("runs")
  (backup, logged) = (@backup_for(@latest()), moments_on("log"))
  expected.extend(@lineage(@latest()).filter(moment => moment > backup and logged.has(moment)))
  perform("sort db --run-size {@rng.between(1, 9)}")
  expect moments_on("runs") == expected
}

fn Model.merge(self) {
  lineage = @lineage(@latest())
  before = (moments_on("runs"), moments_on("runs", lineage))
  if @data_file is :restoring(_) {
    expect run_command("merge db") == refusal("a restore is using the runs; finish it first")
  } else {
    perform("merge db")
  }

  expect (moments_on("runs"), moments_on("runs", lineage)) == before
}

fn Model.verify(self) {
  :holding(moment) = @data_file else return
  if @walk(@backup_for(moment), moment, moments_on("log")) == moment {
    perform("verify db")
  } else {
    expect run_command("verify db").stderr.starts_with("pagewise: the log has a gap")
  }
}

// It's one of the newest, since older files are seldom needed.
fn Model.lose_file(edit self, shelf: Str) {
  names = names_on(shelf)
  @mislay("db/{shelf}/{@rng.choice(names.last_items(3)) else return}")
}

fn Model.mislay(edit self, path: Str) {
  @mislaid.push((path, contents(path)))
  remove_file(path)
}

fn Model.find_file(edit self) {
  if @mislaid.is_empty() { return }
  (path, saved) = @mislaid.remove(@rng.below(@mislaid.size))
  write_file(path, saved)
}

fn Model.lose_data(edit self) {
  if @data_file is not :holding(_) { return }
  remove_file("db/data")
  @data_file = :lost
}

fn Model.read(edit self) {
  page = @rng.below(10)
  range = "{page / 3}"
  notices = if @data_file is :lost { @set_aside_ranges() } else { "" }
  if @data_file is :lost { @data_file = :restoring(@plan_for(@latest())) }
  if @data_file is :restoring(begun) and not (begun.sealed.has(range) or @has_files_for(begun)) {
    expect run_command("read db {page} --raw")
      == CommandResult { exit_code: 1, stderr: begun.files_are_gone() }
    return
  }

  if edit @data_file is :restoring(begun) { begun.sealed.add(range) }
  moment = match @data_file {
    :holding(held) => held
    :restoring(begun) => begun.target
    :lost => panic("a read begins a restore")
  }

  warning = "pagewise: this is moment {moment}, and the latest was {@latest()}\n"
  expect run_command("read db {page} --raw") == CommandResult {
    stdout: @images[moment][page * 8..][..8].utf8_lossy(),
    stderr: if moment < @latest() { notices + warning } else { notices },
  }
}

// A look works exactly if a restore would reach its moment, and changes no file.
fn Model.look(edit self) {
  (page, moment) = (@rng.below(10), @rng.between(0, @latest()))
  (before, plan) = (all_files(), @plan_for(moment))
  ran = run_command("read db {page} --at {moment} --raw")
  if plan.is_cut_short {
    expect (ran.exit_code, ran.stdout) == (1, "") and plan.has_gap_named_in(ran.stderr)
  } else {
    expect ran == CommandResult { stdout: @images[moment][page * 8..][..8].utf8_lossy() }
  }

  expect all_files() == before
}

// Restores up to `limit` more ranges, of the restore that has begun or of a new one.
fn Model.restore(edit self, limit: Int) {
  @lose_data()
  if @data_file is :restoring(begun) and @rng.below(3) > 0 {
    return @run_restore("", begun, limit, "")
  }

  start_over = if @data_file is :lost { "" } else { " --start-over" }
  if @rng.below(2) == 0 {
    notices = @set_aside_ranges()
    return @run_restore(start_over, @plan_for(@latest()), limit, notices)
  }

  wanted = @rng.between(max(@latest() - 12, 0), @latest())
  (plan, options) = (@plan_for(wanted), "{start_over} --to {wanted}")
  if not plan.is_cut_short {
    notices = @set_aside_ranges()
    return @run_restore(options, plan, limit, notices)
  }

  ran = run_command("restore db{options}")
  expect ran.exit_code == 1
    and ran.stderr.starts_with(
      "pagewise: can't reach moment {wanted}: the log has a gap at changes {plan.target + 1}-"
    )
}

fn Model.run_restore(edit self, options: Str, take plan: Restore, limit: Int, notices: Str) {
  pending = range_count - plan.sealed.size
  is_stuck = pending > 0 and not @has_files_for(plan)
  ran = run_command("restore db{options} --ranges {limit}")
  expect ran.stdout.starts_with("restoring from moment {plan.backup} to moment {plan.target}\n")
  if is_stuck {
    expect (ran.exit_code, ran.stderr) == (1, plan.files_are_gone())
    return
  }

  if plan.is_cut_short {
    expect ran.exit_code == 3 and ran.stderr.ends_with("ends at moment {plan.target}\n")
    expect ran.stderr.starts_with("{notices}pagewise: the log has a gap")
  } else {
    expect (ran.exit_code, ran.stderr) == (0, notices)
  }

  expect sealed_in(ran.stdout).size == min(limit, pending)
  for range in sealed_in(ran.stdout) {
    expect not plan.sealed.has(range)
    plan.sealed.add(range)
  }

  @data_file = if limit >= pending { :holding(plan.target) } else { :restoring(plan) }
}

// The pages stay as they are, and stand for one new moment.
fn Model.accept_loss(edit self) {
  ran = run_command("accept-loss db")
  match @data_file {
    :holding(moment) if moment < @latest() => {
      expect ran.exit_code == 0
        and ran.stdout.starts_with("gave up changes {moment + 1}-{@latest()},")
      @images.push(@images[moment])
      @kept[@latest()] = moment
      @data_file = :holding(@latest())
      if @rng.below(2) == 0 { @mislay("db/backups/{@latest().zero_pad(10)}") }
    }
    :holding(_) => expect ran == CommandResult { stdout: "nothing was lost\n" }
    :lost | :restoring(_) => expect ran == refusal("the data file is lost; restore it first")
  }
}

// Damages the bytes, the checksums or both of a few pages, and returns those pages in order.
fn Model.damage(edit self) -> List<Int> {
  pages = Set.of(List.filled_by(@rng.between(1, 6), _ => Int(@rng.below(10)))).keys().sorted()
  for page in pages {
    kind = @rng.below(3)
    if kind != 0 { flip(page * 8 + @rng.below(8), u8(@rng.between(1, 255))) }
    if kind != 1 {
      flip(88 + page * 4 + @rng.below(4), u8(@rng.between(1, 255)))
    }
  }

  pages
}

// A repair works exactly if a restore would reach the data file's moment. Then every file is as it
// was before the damage, and otherwise none has changed.
fn Model.damage_and_repair(edit self) {
  :holding(moment) = @data_file else return
  sound = all_files()
  pages = @damage()
  (damaged, plan) = (all_files(), @plan_for(moment))
  alone = pages[@rng.below(pages.size)]
  way = @rng.below(3)
  if way == 1 { @read_damaged(alone, plan) }
  if way == 2 { expect_repair(" --page {alone}", "1 page", [alone], plan) }
  is_repaired = way != 0 and not plan.is_cut_short
  expect_repair("", "10 pages", pages.filter(page => page != alone or not is_repaired), plan)

  if plan.is_cut_short {
    expect all_files() == damaged
    write_file("db/data", sound["db/data"])
  } else {
    expect all_files() == sound
  }
}

fn Model.read_damaged(self, page: Int, plan: Restore) {
  ran = run_command("read db {page} --raw")
  if plan.is_cut_short {
    expect (ran.exit_code, ran.stdout) == (1, "")
    expect ran.stderr.contains("page {page} is damaged") and plan.has_gap_named_in(ran.stderr)
  } else {
    expect ran.exit_code == 0 and ran.stdout.bytes == @images[plan.target][page * 8..][..8]
    expect ran.stderr.starts_with(repair_notice(page, plan.target))
  }
}

fn expect_repair(options: Str, checked: Str, pages: [Int], plan: Restore) {
  ran = run_command("repair db{options}")
  total = "checked {checked}: {pages.size} damaged"
  if plan.is_cut_short {
    listed = pages.map(page => "page {page} is damaged\n").join("")
    expect (ran.exit_code, ran.stdout) == (3, "{listed}{total}, 0 repaired\n")
    expect plan.has_gap_named_in(ran.stderr)
  } else {
    listed = pages.map(page => "repaired page {page} at moment {plan.target}\n").join("")
    expect (ran.exit_code, ran.stderr) == (0, "")
    expect ran.stdout.starts_with("{listed}{total}, {pages.size} repaired\n")
  }
}

fn Restore.has_gap_named_in(self, message: Str) -> Bool {
  message.contains("the log has a gap at changes {@target + 1}-")
}

// Any step may come at any time, but one that leads back to everyday work is likelier.
fn Model.take_step(edit self) {
  match @rng.below(25) {
    0 => @write()
    1 | 2 => @back_up()
    3 | 4 => @sort()
    5 | 6 => @merge()
    7 | 8 => @lose_file("log")
    9 => @lose_file("runs")
    10 => @lose_file("backups")
    11 => @find_file()
    12 => @lose_data()
    13 | 14 => @read()
    15 | 16 => @restore(limit: @rng.between(1, range_count))
    17 => @accept_loss()
    18 => @verify()
    else => match @data_file {
      :holding(moment) => if moment < @latest() { @accept_loss() } else { @write() }
      :lost | :restoring(_) => @restore(limit: range_count)
    }
  }
}

test "whatever is lost or found, each page is as it was at the moment that's claimed" (seed: Int)
    with scenarios {
  set_time_limit(120s)
  with_small(() => {
    for name in bystanders { write_file("db/restored/{name}", name) }
    var model = Model { rng: random.new(seed) }
    for _ in 0..80 {
      archived = model.archive()
      model.take_step()
      expect model.archive().has_all(archived)
      expect Map.of(names_on("aside"), name => (name, contents("db/aside/{name}"))) == model.aside
      expect names_on("restored").count(name => bystanders.has(name)) == bystanders.size
      if model.data_file is :holding(moment) {
        expect contents("db/data")[..80] == model.images[moment]
      }

      if model.rng.below(4) == 0 { model.damage_and_repair() }
      model.look()
    }
  })
}
