# pagewise

A teaching storage engine that restores a lost data file while it serves reads.

Replaying a week of log in time order is slow because nearly every change sends the disk to another
page. pagewise sorts the log by page into immutable *runs*, and merges them, dropping the bytes that
later changes cover. A restore joins the last backup with those runs, one *range* of pages at a
time, and seals each range in a file. A read of an unrestored page moves its range to the front.

Changes are numbered from 1, and *moment* n is the state after change n.

## A first lesson

    stet build -o tmp/pagewise && cd tmp

    ./pagewise init db            # 4,096 blank pages of 4,096 bytes
    ./pagewise backup db
    ./pagewise work db            # a made-up week: 7 days of 30,000 changes
    echo "3001 16 PAYROLL" | ./pagewise write db
    ./pagewise sort db
    ./pagewise merge db

    mv db/data lost               # the disaster
    ./pagewise restore db --pause 200ms &
    sleep 1; ./pagewise read db 3001 > page   # watch range 46 jump the queue
    wait                          # or kill it, and restore again

    cmp lost db/data              # the same, byte for byte
    ./pagewise verify db          # and the same as an ordinary replay
    ./pagewise report db

The report says:

```text
                                changes    seeks      read   written  disk time
ordinary replay                 210,001  329,131  698.9 MB  690.5 MB   44.0 min
  copy the backup                     0      128   16.8 MB   16.8 MB      1.2 s
  replay the log in time order  210,001  329,003  682.1 MB  673.7 MB   44.0 min
sorted restore                   62,168      320   37.8 MB   33.6 MB      3.0 s
  sort the rest of the log            0        0       0 B       0 B       0 ms
  join 1 range for reads            982        3  329.3 kB  262.3 kB      27 ms
  join 63 ranges in one pass     61,186      189   20.7 MB   16.5 MB      1.8 s
  put the data file together          0      128   16.8 MB   16.8 MB      1.2 s

Replay fetches a page 164,473 times, to change 4,096 pages.
A first read waits 44.0 min for replay, or about 27 ms for its range.
Replay takes 870.3 times as long as the sorted restore.
```

The counts come from the real log and the real restore. The times are estimates for one spinning
disk. Try leaving out `merge`, or `sort` too, or giving replay more memory with `report --cache N`.

## A lesson about gaps

    ./pagewise init gap
    ./pagewise work gap --days 3 --changes 100
    rm gap/data gap/log/0000000101-0000000200
    ./pagewise restore gap        # ends at moment 100, and exits with 3
    ./pagewise accept-loss gap    # gives up changes 101-300, so that writes can go on

## A lesson about repair

A bad page needn't cost a whole restore. The same backup and runs can rebuild it where it lies.

    ./pagewise init fix
    ./pagewise backup fix
    ./pagewise work fix
    ./pagewise sort fix
    ./pagewise merge fix
    cp fix/data sound

    printf OOPS | dd of=fix/data bs=4096 seek=7 conv=notrunc      # two pages go bad
    printf OOPS | dd of=fix/data bs=4096 seek=3001 conv=notrunc
    ./pagewise repair fix --check # lists both, and exits with 1
    ./pagewise read fix 7 > page  # repairs page 7, and serves it
    ./pagewise repair fix         # finds the other
    cmp sound fix/data            # the same, byte for byte

The last repair says:

```text
repaired page 3001 at moment 210000
checked 4,096 pages: 1 damaged, 1 repaired
rebuilding took 3 seeks, 329.3 kB read and 4.1 kB written: 26 ms of disk time
```

That's a seek for the page's range of the backup, one for its range of the run, and one to write it.
The first lesson's restore took 3.0 s. Try leaving out `merge`, or `sort` too.

## A lesson about a bad write

To find the moment before a bad write, look at the page as it was.

    ./pagewise init past --pages 4 --page-size 8
    printf '1 0 PAYROLLS\n3 2 TAX\n1 0 OOPS\n' | ./pagewise write past
    ./pagewise read past 1 --at 3 # OOPSOLLS, so that's too late
    ./pagewise read past 1 --at 2 # PAYROLLS
    mv past/data spoiled
    ./pagewise restore past --to 2
    ./pagewise accept-loss past   # gives up change 3, so that writes can go on

The second look says:

```text
page 1 at moment 2, from the history
00000000  50 41 59 52 4f 4c 4c 53                           |PAYROLLS|
```

A look changes nothing, and works while the data file is lost or being restored. It rebuilds one
page as a repair to that moment would, so a gap or a damaged file stops it. A moment inside a run
takes longer, since it has to come from the log.

## Commands

Each takes the database's folder, and has `--help`. The exit code is 1 for a failure, 2 for a wrong
command line, and 3 for a restore that a gap cut short or a repair that one prevented.

| Command | What it does |
|-|-|
| `init` | Makes a database, with `--pages`, `--page-size` and `--range-pages` |
| `write` | Makes all of the changes on standard input, or none. A line is `PAGE OFFSET TEXT` or `PAGE OFFSET x'C1C2'` |
| `work` | Makes up `--days` of `--changes` each, from a `--seed` |
| `read` | Shows a page, or with `--raw` its bytes. If the data file is lost, that page's range is restored first. If the page is damaged, it's repaired first. `--at` shows it as it was at any moment from 0 to the latest, and restores and repairs nothing |
| `backup` | Copies the data file |
| `sort`, `merge` | Sort the log since the last backup into runs of `--run-size` changes, and merge those |
| `restore` | Restores the ranges that aren't sealed yet, and puts the data file together. `--to` picks an earlier moment, `--ranges` stops early, `--pause` slows it down, and `--start-over` gives up a restore that has begun |
| `repair` | Checks every page, or one with `--page`, and rebuilds the damaged ones in the data file. `--check` only lists them, and exits with 1 if there are any |
| `accept-loss` | Goes on from a restore that ended before the latest moment |
| `verify` | Compares every page, or every restored one, with an ordinary replay |
| `report` | Compares the last restore's work with an ordinary replay's |
| `status` | Lists what's on disk, and how far a restore has got. It says `wrong file` of a data file that a read would refuse for its size or its moment |

The folder has the `data` file, a small `control` file, and checksummed files that never change in
`log/`, `backups/`, `runs/` and `restored/`. A waiting read leaves a note in `wanted/`.

A command opens the folder as it starts, and carries on there even if the folder is moved, or a link
to it is repointed. Its messages still use the name that it was given. A database is known by its
folder, so don't swap the files inside one while a command runs.

## When files go wrong

**A damaged page.** The data file has its pages in order, and then a checksum for each. A `write`,
day of `work`, `backup` or `accept-loss` that uses a damaged page fails, names the lowest one and
saves nothing. Other pages can still be read and written. To cure it, run `repair`, or just read the
page. A write commits its pages' new checksums, so damage that comes while a killed write waits to
be finished is noticed too, unless that write covers it and so mends it. The checksum is 32 bits of
XXH64, so it doesn't matter what checksums the page's own records carry. The limits are:
- A data file from an earlier release keeps its format until it's restored. It has either no
  checksums, or CRC-32Cs, which take an old version of a record that ends in its own CRC-32C for the
  new. Only `verify` finds such damage, and only until it has been backed up. The log files,
  backups, runs and sealed ranges that an earlier release saved have CRC-32Cs too.
- A page passes if its checksum is changed to match, as when just those two are zeroed, or both are
  put back from an old copy. So does about one random change in four billion. Some disks can zero
  both, if their first sync fails and the power is cut later.

**A killed write's data file.** A write marks the file before it changes any page, and stamps it
with the new moment last. Left in place, the file has its write finished. If it's put back after a
restore, it's refused as the wrong file, and `status` says so. Move it away and restore again. The
limit is that earlier releases made no mark. So a file in which one of them was killed can pass for
the moment before that write, and only `verify` tells, before any `backup` or `accept-loss`.

**A repair.** It goes by the files that a restore to the data file's own moment would use, and
changes none of them. It holds about 64 MiB of damaged pages at a time, rounded up to whole ranges,
and reads any unsorted log once for each such batch. If a gap keeps it from that moment, it repairs
nothing. A damaged file that it needs stops it, and is named. In either case, a `read` of the page
fails and says why. A data file that's lost, wrong, being restored or without checksums can't be
repaired, and needs a restore.

**An accepted loss.** `accept-loss` backs up the pages as a new moment, and records in the control
file which moment that kept. So if its backup is lost too, restores, reads, `verify` and `report` go
from an older one, and pass over what was given up. A real gap ends the restore at the last moment
of the kept history that it can reach. `--to` can still name a given-up moment. A loss that an
earlier release accepted has no such record, so without its backup the given-up changes are
restored.

**A file beyond the latest moment.** A command that's killed before it commits can leave a log file
or a backup there. So does putting back an old control file, and then it may be the only copy of a
write. `restore` names each such file, and doesn't use it. The next `write`, `work` or `accept-loss`
moves it to `aside/` and says so. Nothing there is used or removed, and `status` counts the files.

**Sealed ranges that are the last copy.** A restore that begins, even for a `read`, clears away the
ranges that earlier ones sealed. It deletes them only if their moment can still be reached, going by
the names of the backups, runs and log. Otherwise it moves them to `aside/` and says so. Anything
else in `restored/` stays, apart from a restore's own half-written files.

**A disk that fails during a write.** If that's after the commit, the write exits with 1, but says
that it counts, and up to which moment. So do a day of `work` and `accept-loss`. If the commit was
made but not synced, it adds that a power cut could still undo it. If the control file can't be read
back either, it says that it may count, and `status` will tell.

## What's proved, and what's only tested

The proofs follow a change from the log to a page that's sealed, repaired or looked at. They can't
see inside files, so each step is proved right *if* what it read was right (src/history.stet). A
backup is right if it agrees with the log up to its moment. A change is *kept* unless `accept-loss`
gave it up on the way to the moment that's wanted.

Proved:
- A write gives the log its own changes, under the right moments. Reading the log gives exactly the
  wanted changes, each once and in order (src/log.stet).
- Sorting changes by page and dropping covered bytes doesn't alter their effect on any page, and
  leaves no byte written twice (src/changes.stet).
- A new run, sorted or merged, gets the last write to every byte that its moments changed. No sorted
  run reaches across a gap. A merge removes a run only once it has saved or checked a longer one
  that holds all of its moments. That the check finds damage is only tested (src/runs.stet).
- Reading a range from several runs has the same effect as replaying their log, even where they
  overlap (src/chains.stet).
- Each range that's sent to be sealed matches replaying the log over the backup, byte for byte, up
  to the restore's moment (src/restore.stet). Nothing else seals a range (src/main.stet).
- A restore never claims a moment beyond a gap: going by the files' names, the log or a run holds
  every kept change since its backup. Once the rest of the log is sorted, runs that lead to exactly
  that moment are always found. That it picks the best backup and goes as far as it could is only
  tested (src/timeline.stet, src/losses.stet).
- A restore begins and ends at kept moments, reads only runs of kept changes, and never takes an
  accepted loss for a gap. That goes by the losses in the control file. `accept-loss` records its
  loss and its new moment together, but that it records the right changes is only tested
  (src/losses.stet, src/restore.stet, src/engine.stet).
- A `read` or a `restore` that takes up an unfinished restore keeps its moment and its sealed
  ranges, unless it's given `--start-over`. It never restores a range that it found sealed, nor any
  range twice (src/restore.stet, src/reads.stet, src/main.stet).
- A restore that begins deletes an earlier one's ranges only if, going by the files' names, a
  restore would reach their moment. That it removes just those files, and sets the other ranges
  aside, is only tested (src/restore.stet, src/main.stet).
- A restore looks for waiting reads before each range, and after any pause. If any wants an
  unrestored range, a wanted range goes next. Its pass over the ranges only counts as complete once
  every range is sealed (src/restore.stet, src/schedule.stet).
- A write is logged first, then committed, and only then reaches the data file or succeeds. It
  changes no page until its mark has been written and synced, unless the file already has the new
  stamp. Its pages are synced before the data file is stamped with the new moment. If updating the
  data file fails, the error says that the write counts, with the right moment. That a marked file
  is refused is only tested (src/engine.stet, src/data_file.stet).
- Each page that `repair` rebuilds matches replaying the kept log over the backup, byte for byte, to
  exactly the moment that the control file gives for the data file. It replays only kept changes. A
  read's repair is the same, but its choice of moment is only tested (src/rebuild.stet,
  src/repair.stet).
- A repair writes a page or a checksum only if it has just found that page damaged. It syncs the
  checksums before it writes the pages, and syncs those before their batch succeeds
  (src/data_file.stet). The repair itself changes nothing else, and with `--check` nothing at all
  (src/repair.stet). But first, even with `--check`, it finishes or clears up after a killed
  command.
- Each byte that `read --at` rebuilds is what that page held at exactly the moment that was asked
  for, which isn't beyond the latest. Looking makes, alters and removes no file (src/reads.stet,
  src/rebuild.stet, src/main.stet).

Only tested:
- How input is read, and what each command prints and exits with, including a page's bytes and the
  news that a restore is done.
- That a write puts the right bytes in the data file, and that an ordinary read gets them back.
- The files themselves: that what's saved is listed and read back under the same name and key, that
  a log file has all of its blocks, that a backup is a true copy, and that the sealed ranges are put
  together, and pages read from them, in the right places.
- That commands succeed when they should, and so that a whole restore matches the original log.
  That's compared with a model, on generated histories that lose and find log files, runs and
  backups, restore earlier moments and accept losses. Others put writes, backups, runs and restores
  at the edges of the log's blocks.
- That writes are all or nothing, and sealed ranges stay sealed, through simulated kills, power
  cuts and disk failures, and one real `kill -9`.
- That no command destroys a sound log file, backup or run when other files are damaged, that a file
  which is set aside is kept whatever fails, that a data file which is put back during a restore is
  kept, and that a file from an abandoned command or a copy of the folder never becomes a page.
- That a command stays with its database and spares the other, wherever its folder is swapped.
- That an old version of a record is noticed in each kind of file, for eleven kinds of checksum that
  the record may carry.
- That a write, a backup or `accept-loss` is refused exactly if it uses a damaged page, and that
  finishing a killed write hides no damage.
- That a repair or a read finds exactly the damaged pages, writes them in the right places, and
  works exactly if a restore would reach the data file's moment. That after a kill, power cut or
  disk failure, each page is right or known to be damaged, and one that was reported stays repaired.
  And how much a repair reads.
- That a look prints the whole page, works exactly if a restore would reach its moment, and shows no
  moment that a power cut could still undo.
- That `status` calls a data file wrong exactly if a read refuses it, and what a write says when its
  commit itself fails.
- That commands can run side by side, and that a read's request reaches a running restore.
- The rest of `accept-loss`, and `verify` and the report's numbers.

Checked at run time:
- The checksum of every page that's read or changed, if the data file has checksums.
- The checksum of every block that's read from the control file, a log file, a backup, a run or a
  sealed range, and that each of those is the file that its name says.
- That the log files being read don't overlap.
- That the control file is at most one write behind the log. Only `status` doesn't check that.
- That the data file is this database's, at the right moment. That goes by its size and its stamp.
