# pagewise

pagewise is a small storage engine for trainee operators. It shows why recovering a lost data file
from a week of log is slow, and how sorting that log makes it quick.

A database is a folder. Its data file holds *pages*, and every change to one also goes in the *log*.
Changes are numbered from 1, and *moment* n is the state after change n.

Replaying the log in time order sends the disk to another page for nearly every change. So pagewise
sorts the log by page into *runs*, and merges them, dropping the bytes that later changes cover. A
restore joins the last backup with those runs, one *range* of pages at a time, and *seals* each
finished range in a file. If you read a page meanwhile, its range goes to the front.

## A first lesson

Run this from the project's top. It loses a data file and restores it, in about 15 seconds once the
program is built. The other lessons carry on in the same folder.

    stet build -o tmp/pagewise && cd tmp

    ./pagewise init db            # 4,096 blank pages of 4,096 bytes
    ./pagewise backup db
    ./pagewise work db            # a made-up week: 7 days of 30,000 changes
    echo "3001 16 PAYROLL" | ./pagewise write db
    ./pagewise sort db
    ./pagewise merge db

    mv db/data lost               # the disaster
    ./pagewise restore db --pause 200ms &
    sleep 1; ./pagewise read db 3001 > page   # watch range 46 jump the queue
    wait                          # or kill it, and restore again

    cmp lost db/data              # the same, byte for byte
    ./pagewise verify db          # and the same as an ordinary replay
    ./pagewise report db

The report says:

```text
                                changes    seeks      read   written  disk time
ordinary replay                 210,001  329,131  698.9 MB  690.5 MB   44.0 min
  copy the backup                     0      128   16.8 MB   16.8 MB      1.2 s
  replay the log in time order  210,001  329,003  682.1 MB  673.7 MB   44.0 min
sorted restore                   62,168      320   37.8 MB   33.6 MB      3.0 s
  sort the rest of the log            0        0       0 B       0 B       0 ms
  join 1 range for reads            982        3  329.3 kB  262.3 kB      27 ms
  join 63 ranges in one pass     61,186      189   20.7 MB   16.5 MB      1.8 s
  put the data file together          0      128   16.8 MB   16.8 MB      1.2 s

Replay fetches a page 164,473 times, to change 4,096 pages.
A first read waits 44.0 min for replay, or about 27 ms for its range.
Replay takes 870.3 times as long as the sorted restore.
```

The counts come from the real log and the real restore. The times are estimates for one spinning
disk. Try leaving out `merge`, or `sort` too, or giving replay more memory with `report --cache N`.

## A lesson about gaps

If part of the log is lost too, a restore ends at the last moment before that *gap*.

    ./pagewise init gap
    ./pagewise work gap --days 3 --changes 100
    rm gap/data gap/log/0000000101-0000000200
    ./pagewise restore gap        # ends at moment 100, and exits with 3
    ./pagewise accept-loss gap    # gives up changes 101-300, so that writes can go on

## A lesson about repair

A bad page needn't cost a whole restore. The same backup and runs can rebuild it where it lies.

    ./pagewise init fix
    ./pagewise backup fix
    ./pagewise work fix
    ./pagewise sort fix
    ./pagewise merge fix
    cp fix/data sound

    printf OOPS | dd of=fix/data bs=4096 seek=7 conv=notrunc      # two pages go bad
    printf OOPS | dd of=fix/data bs=4096 seek=3001 conv=notrunc
    ./pagewise repair fix --check # lists both, and exits with 1
    ./pagewise read fix 7 > page  # repairs page 7, and serves it
    ./pagewise repair fix         # finds the other
    cmp sound fix/data            # the same, byte for byte

The last repair says:

```text
repaired page 3001 at moment 210000
checked 4,096 pages: 1 damaged, 1 repaired
rebuilding took 3 seeks, 329.3 kB read and 4.1 kB written: 26 ms of disk time
```

That's a seek for the page's range of the backup, one for its range of the run, and one to write it.
The first lesson's restore took 3.0 s. Try leaving out `merge`, or `sort` too.

## A lesson about a bad write

To find the moment before a bad write, look at the page as it was.

    ./pagewise init past --pages 4 --page-size 8
    printf '1 0 PAYROLLS\n3 2 TAX\n1 0 OOPS\n' | ./pagewise write past
    ./pagewise read past 1 --at 3 # OOPSOLLS, so that's too late
    ./pagewise read past 1 --at 2 # PAYROLLS
    mv past/data spoiled
    ./pagewise restore past --to 2
    ./pagewise accept-loss past   # gives up change 3, so that writes can go on

The second look says:

```text
page 1 at moment 2, from the history
00000000  50 41 59 52 4f 4c 4c 53                           |PAYROLLS|
```

A look like this changes nothing, and works even while the data file is lost or being restored.

## Commands

Each command takes the database's folder, and `--help` explains its options.

| Command | What it does |
|-|-|
| `init` | Makes a database of blank pages. |
| `write` | Makes all of the changes on standard input, or none. A line is `PAGE OFFSET TEXT` or `PAGE OFFSET x'C1C2'`. |
| `work` | Makes up days of changes. |
| `read` | Shows a page, once it has restored or repaired it if need be. `--at` looks at an earlier moment. |
| `backup` | Copies the data file. |
| `sort`, `merge` | Sort the log since the last backup into runs, and merge those. |
| `restore` | Restores a lost data file, or goes on doing so. `--to` picks an earlier moment. |
| `repair` | Rebuilds damaged pages where they lie. `--check` only lists them. |
| `accept-loss` | Gives up the changes that a restore stopped short of. |
| `verify` | Compares the pages with an ordinary replay. |
| `report` | Compares the last restore's work with an ordinary replay's. |
| `status` | Lists what's on disk, and how far a restore has got. |

The exit code is 1 for a failure, 2 for a wrong command line, and 3 if a gap stopped a restore or a
repair.

Beside `data`, the folder has a small `control` file, which says what has been committed. The files
in `log/`, `backups/`, `runs/` and `restored/` never change. A file that's in the way, but may be
the only copy of something, is moved to `aside/` for you to judge.

## What's proved, and what's only tested

The proofs can't see inside files. So each step is proved right *if* what it read was right, and
which moments can be reached goes by the files' names. These things are proved:

- A write is logged, then committed, and only then reaches the data file or succeeds. The log is
  given its changes under the right moments, and reading the log gives each one once, in order.
- Sorting and merging don't alter what the changes do to any page. A merge removes a run only once
  it has saved or checked a longer one that holds all of its moments.
- Each range that a restore sends to be sealed matches replaying the log over the backup, byte for
  byte. So does each page that `repair` or `read --at` rebuilds.
- A restore never claims a moment beyond a gap. It uses no change that the control file records as
  given up on the way to its moment.
- A restore that's taken up again keeps its moment, unless it's told to start over, and never
  restores a range that it found sealed. A new one deletes an earlier one's ranges only if their
  moment can still be reached.
- A restore looks for waiting reads before each range, and takes a wanted range first.
- A repair writes a page only if it has just found it damaged. A look changes no file.

Everything else is only tested, mostly by running the real program on a simulated disk:

- Tests check what each command prints, and that bytes are saved and read back in the right places.
  That includes putting the sealed ranges together, so a whole restore is tested and not proved.
- Long random histories lose, find and damage files, and each answer is compared with a simple
  model. They show that commands succeed when they should, that a restore goes as far as it could,
  and that `accept-loss` gives up the right changes.
- Simulated kills, power cuts and disk failures show that a write is all or nothing, and that
  sealed ranges and repaired pages stay so.
- Other tests show that damage and wrong files are noticed, that no log file or backup is destroyed,
  that commands can run side by side, and that earlier releases' databases still work.

As it runs, the program checks the checksum of each page or block that it reads, and that each file
is the one that its name says. `stet prove --list-claims` lists all that's proved, and
`stet test --scripts` runs the tests. NOTES.md has the finer rules.

## Limits

Some losses can't be undone, or are easy to miss:

- Losing the control file loses the database. One that's a write behind hides that write, and
  `status` never warns of an old one.
- With the log lost, `merge` can remove the only way to a moment that was restored with `--to`.
- After a gap, a second `restore` says "nothing to restore", and exits with 0.
- A page that the disk can't read isn't repaired.
- A damaged page passes if its checksum matches, as when both are zeroed or put back from an old
  copy. Some disks can zero both after a failed sync and a power cut. About one random change in
  four billion passes too. Only `verify` finds such damage, and only until it has been backed up.
- A database is known by its folder, so don't swap the files inside one while a command runs.

Some answers can mislead:

- If a killed write's log file is lost, `status` calls the data file right, while `read` and
  `restore` only report a gap. Move the data file away, and restore.
- If `data` is a link whose target is lost, `restore` fails until you remove the link.
- If you remove `restored/`, `report` says that the restore isn't finished.
- `read --at` doesn't say if its moment was given up. It fails at moment 0 if that backup is
  damaged.

Time and space have their limits:

- Piping a long `repair --check` list into other commands on that database hangs. Go through a file.
- Commands take turns in no fixed order, so a read can wait half a minute beside busy ones.
- Thousands of tiny writes or runs are slow. So is a look inside a run, which has to read the log.
- A page has up to 65,536 bytes, a range up to 4,096 pages, and a database up to 2^32 pages. A
  write, a run that's being sorted and a range each have to fit in memory. With tiny pages, `verify`
  can take several times the data file's size.

Releases differ:

- Earlier releases can't read what this one saves, including the control file.
- An earlier release's data file keeps its format until it's restored. It may have no checksums, and
  then can't be repaired. Otherwise it has CRC-32Cs, as that release's other files do, and those
  take an old version of a record that ends in its own CRC-32C for the new.
- A data file in which an earlier release was killed can pass for the moment before that write. Only
  `verify` tells, and only before any `backup` or `accept-loss`.
