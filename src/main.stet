// The command that drives the engine.
import cli
import io
import ./database
import ./engine
import ./layout { Layout, PageCount, PageSize, RangePages }
import ./status

// Keeps pages in the folder DB, and restores them from a backup and a log that's sorted by page.
type Command =
  | init(db: cli.File, Init)  // make a database of blank pages
  | status(db: cli.File)      // say what the database has on disk

data Init {
  pages: PageCount = 4096,       // how many pages there are
  page_size: PageSize = 4096,    // the bytes in a page
  range_pages: RangePages = 64,  // the pages in a range, which is restored in one piece
}

Command is cli.Cli
Init is cli.Cli

fn main() -> u8 {
  command = cli.read<Command>("pagewise") catch e { return cli.report(e) }
  run(command) catch e { io.report(1, "pagewise: {e}") }
}

fn run(command: Command) -> u8 {
  match command {
    :init(db, options) => init(db.path(), options)
    :status(db) => print_status(db.path())
  }

  0
}

fn init(folder: Path, options: Init) {
  Init { pages, page_size, range_pages } = options
  engine.create(folder, Layout { page_size, page_count: pages, range_pages })
  print_status(folder)
}

fn print_status(folder: Path) {
  for line in status.describe(database.load(folder)) { Console.print(line) }
}
