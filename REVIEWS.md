# Reviews

## 2027-01-08, of 25c5d2f

### Bugs, worst first

**1. A killed write's data file passes for the moment before it, and a given-up change comes back.**

    ./pagewise init db --pages 4 --page-size 8
    echo '0 0 GOOD' | ./pagewise write db
    echo '0 0 BAD!' |             # killed while it syncs the data file
      strace -f -o /dev/null -P "$PWD/db/data" -e inject=fsync:signal=KILL ./pagewise write db
    mv db/data spoiled
    ./pagewise restore db --to 1
    cp spoiled db/data            # the wrong file is put back
    ./pagewise read db 0
    ./pagewise accept-loss db
    ./pagewise verify db
    rm db/data; ./pagewise restore db; ./pagewise read db 0

- Right: the file is refused, or the page is `GOOD`, which is what moment 1 held. NOTES.md says that
  a file of the wrong moment is refused, and that a given-up change never comes back (rule 10).
- Seen: the read shows `BAD!` as `page 0 at moment 1`, with exit 0. `accept-loss` says `gave up
  changes 2-2`, but backs up `BAD!` as moment 3. `verify` then says that every byte matches, and the
  next restore and `read --at 3` give `BAD!`. Only a `verify` before `accept-loss` notices.
- The kill needn't be aimed: 11 of 60 `kill -9`s at random times in a default `work` left such a file.

**2. With an old control file, `read` can serve an out-of-date page as the latest, with no warning.**

    ./pagewise init old --pages 4 --page-size 8 --range-pages 2
    echo '1 0 OLD' | ./pagewise write old
    rm old/data; ./pagewise read old 1
    cp old/control copy           # taken during the restore
    ./pagewise restore old
    echo '1 0 NEW' | ./pagewise write old
    echo '1 0 NEWEST' | ./pagewise write old
    cp copy old/control
    ./pagewise read old 1 --raw

- Right: exit 1 and `the control file ends at moment 1, but there's a log file or a backup of moment
  3`, as `restore`, `verify` and `read --at` say. NOTES.md says that an old copy "is refused if a log
  file or a backup begins beyond its next moment".
- Seen: `OLD`, with exit 0 and nothing on standard error, while a sound data file holds `NEWEST`.

**3. Piping a long list of damaged pages back into the program hangs, and locks the database.**

    ./pagewise init big; ./pagewise work big; ./pagewise sort big
    dd if=/dev/urandom of=big/data bs=4096 count=3500 conv=notrunc
    ./pagewise repair big --check |
      while read word n _; do [ "$word" = page ] && ./pagewise repair big --page "$n"; done

- Right: the pages are repaired in seconds. That takes 9 s with `count=3000`, and 7 s for all 4,096
  if the list goes through a file. Commands take turns, but each should get one.
- Seen: no page was reported repaired in 40 s, nor in 100 s with `count=4096`, when it was killed.
  It only says that it's `waiting for the lock`.

### For the owner to decide

Each of these was seen. README.md or NOTES.md allows all but the last two.
- **Unnoticed damage gets into backups.** If a page and its checksum are both zeroed, or the data file
  has no checksums, `read` and `backup` take the bad page. `verify` then says that every byte matches,
  though the log still has the right ones.
- **A lost control file loses the database.** With the data file, the backup and the whole log there,
  `read` and `restore` say `there's no database`. No command saves a copy of it.
- **A control file that's one write behind hides that write.** If the data file is lost too, `read`
  gives the older page with no warning. `status` doesn't warn even if it's two writes behind.
- **`merge` can remove the only way to the data file's own moment.** With runs 1-1, 2-2 and 3-3 and no
  log, run `restore --to 2` and `merge`. A damaged page then can't be repaired, and nothing warned.
- **A look inside a merged run is slower than the ticket asks.** After `work --days 365`, `sort` and
  `merge`, a look at the last moment but one takes 370 ms. One page's repair takes 3 ms, and a whole
  restore 80 ms, though one to that same moment takes 4.4 s.
- `read --at` shows a given-up moment with no sign that it was given up (NOTES.md's open question).
- `read --at 0` fails if the backup of moment 0 is damaged, though that moment is always blank.
- If `data` is a link within the folder and its target is lost, `status` says `lost`, but `restore`
  fails with `"db/data": no such file or folder`, and doesn't say to remove the link.
- Many small files are slow: `work --days 5000 --changes 2` takes 33 s, and `sort --run-size 1` then
  takes 23 s.

### What else was tried, and found right

- 1,500 random histories of 90 steps through the built program, against a separate model. They mixed
  every command with real kills, disk errors, damaged pages, losses within losses, and files that
  were cut short, removed and put back. No page was wrong, and no write was lost or half made.
- Three writers beside sorts, merges and looks, and two restores beside 40 reads.
- CRLF, bytes that aren't UTF-8, bad hex, odd and huge numbers, a full standard output, a database
  reached by a link or inside another, and a folder in place of the data file.
- Restores of 2.1 million changes with the largest range and with 30,000 ranges, and a write, a read
  and a look at the last of 2^32 pages. Power cuts weren't tried.

### What's called proved

In a scratch copy, `stet prove` still passed with all of these slips, so README.md now calls those
parts only tested:
- a restore that ignores the whole log, or an accepted loss's backup, when it chooses its moment
- a restore that goes on to put the data file together before every range is sealed
- an `accept-loss` that records the wrong changes as given up
- a merge that checks only the first block of a longer run before it removes the shorter ones
- a write that puts its bytes at the wrong place in the data file
- a read or a look that prints its page backwards

README.md also said that `repair --check` changes no file once it has its turn. It does finish a
killed write then, as NOTES.md says.

With the merge's slip alone, the 150 tests of `stet test` pass too. The committed code checks every
block, but a test that damages a later block of the longer run would keep it so.

## 2027-01-08, of 1fd623e

A second look at the same code, so the three bugs above are still there.

### Bugs, worst first

**4. If the folder is replaced during a write, the database that took its place is lost.**

    ./pagewise init other --pages 4 --page-size 8
    echo '0 0 PAYROLL' | ./pagewise write other
    ./pagewise backup other
    ./pagewise init db
    ./pagewise work db --days 1 --changes 2000000 &
    until ls -A db/log 2>/dev/null | grep -q .; do :; done   # it's saving its log file
    mv db was; mv other db; wait
    ./pagewise read db 0

- Right: the write goes to the database that it began in, or fails. The other one, which no command
  was writing, still gives `PAYROLL`. Rule 6 has its acknowledged write survive.
- Seen: the other database's control file is written over with the first one's, and NOTES.md says
  that it can't be made again. `read` refuses its data file, and `restore` and `read --at 1` call its
  sound backup damaged. `work` says that `the write counts, up to moment 2000000`, but `was` is
  still at moment 0.
- The swap needn't be aimed: 13 of 40 at random times in a default `work` wrote over the control
  file. So did 21 of 40 where `db` was a link, and `ln -sfn other db` pointed it at the other one.

**5. An out-of-date page passes as sound if what changed was a record with its own CRC-32C.**

    ./pagewise init crc --pages 4 --page-size 8
    echo "0 0 x'5041593142116de4'" | ./pagewise write crc    # PAY1, and its CRC-32C
    cp crc/data before
    echo "0 0 x'50415932b6e23df7'" | ./pagewise write crc    # PAY2, and its CRC-32C
    dd if=before of=crc/data bs=8 count=1 conv=notrunc       # the disk loses the page's write
    ./pagewise read crc 0
    ./pagewise repair crc --check
    ./pagewise backup crc; ./pagewise verify crc
    rm crc/data; ./pagewise restore crc; ./pagewise read crc 0

- Right: the page is found damaged, and repaired to `PAY2` (rule 9). It's found if the records have
  no CRC. README.md's limits don't cover this, since only the page was put back, not its checksum,
  and it's no chance of one in four billion. Records that end in a CRC-32C are ordinary in storage.
- Seen: `PAY1` as `page 0 at moment 2`, with exit 0, and `0 damaged`. The backup takes it, `verify`
  then says that every byte matches, and the restore gives `PAY1`. Only a `verify` before the backup
  notices. `repair --check` also misses such a record in the middle of a 4,096-byte page.

### For the owner to decide

Each of these was seen.
- **A read can delete the last copy of the pages.** After a finished restore, `restored/` holds every
  page. If the data file, log, runs and backups are then lost, a plain `read` begins a restore to
  moment 0, deletes those ranges, and serves a blank page with a warning. `--start-over`, which a
  stuck restore advises, also deletes ranges that nothing can make again.
- **Anything else in `restored/` is deleted too,** unannounced, even a whole database that was made
  at `db/restored`, with its log and backups (rule 8).
- **A read can wait half a minute for its turn.** Beside three loops of `verify` one waited 31 s, and
  beside two loops of `work --days 1`, 19 s. None of those commands took more than 0.4 s.
- **A second `restore` hides a gap.** The first exits with 3. The next says `nothing to restore` and
  exits with 0, with no word that the data file is behind. So a script that retries sees success.
- **A page that the disk can't read isn't repaired.** With EIO on that page alone, as from a bad
  sector, `repair --page` stops with `the system reported an error`.
- If a killed write's log file is lost, `status` calls the data file right, while `read` and `restore`
  say only `the log has a gap`. The cure, to move the data file away, is only in NOTES.md.
- If `restored/` is removed to save space, `report` says that a finished restore `isn't finished`.
- `verify` took 1.9 GB of memory for a 400 MB data file of 4-byte pages.

### What else was tried, and found right

- 79,000 simulated power cuts in 761 random histories, some after a real kill. The built program's
  system calls were replayed with unsynced writes and names dropped or torn. No acknowledged write,
  sealed range or repair was lost, and no page was wrong. Leaving out the syncs of the data file,
  `log/` or `restored/` made this check fail, as it should.
- EIO, EINTR and ENOSPC at each system call of twelve command lines (8,790 runs), and each file
  with each byte changed, or cut at each length (24,316 runs). None gave a wrong page or a panic.
- 86,000 reads and looks beside restores, `--start-over`, merges and a data file that kept vanishing.
- Databases made by three earlier releases, with a killed write, a half-done restore or a loss.
- At 1 GB, a repair of 1,000 pages took 0.5 s and a restore 6 s. With every page damaged it took
  74 MB. Also 65,536-byte pages in the largest range, 50 million pages, and 100,000 ranges.
- README.md's four lessons, Ctrl-C, closed standard streams, odd folder names, files that look like
  temporary ones, and links in place of `log/`, `backups/`, `restored/` and `control`.

## Since those reviews

Bugs 1, 2, 4 and 5 are fixed. So are the last review's first two points for the owner, and the owner
has settled that `read --at` may show a given-up moment. The rest stand.
