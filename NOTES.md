# Notes

## Rules that must always hold
1. A page is what its moment held, byte for byte: the replay of the log's kept changes over the
   backup. That goes for every page that's restored, repaired to the data file's moment or shown by
   `read --at`, and within README.md's limits, for every one that's served or backed up.
2. Sorting and merging drop only the bytes that a later change covers.
3. A restore never claims a moment beyond a gap in the log.
4. A range that was finished before a kill is never restored again.
5. A read of an unrestored page gets its range restored before any range that nobody asked for.
6. A write happens whole or not at all, and one that was acknowledged survives a power cut.
7. Damage never passes as sound. A damaged backup, log, run or sealed range is reported, and never
   becomes a page. A damaged page is never served, backed up, or hidden by a later write.
8. No command destroys a log file or a backup, committed or not. No restore replaces a data file,
   and beginning one destroys nothing that can't be made again.
9. A given-up change never comes back, unless `--to` or `read --at` asks for a moment that has it.
10. A repair alters only damaged pages, and a look with `read --at` alters nothing. Neither uses up
    a moment, begins a restore or keeps a database from taking writes.
11. After a kill, power cut or disk failure in a repair, each page is right or still known to be
    damaged, and one that was reported repaired stays repaired.
12. No command changes a database other than the one that it began in.

## Other rules that a user would notice

### Commands
- Commands take turns, apart from `status`, `read --at` and the reads that a running restore serves.
  While an unfinished restore isn't running, `write`, `work`, `backup`, `merge` and `repair` are
  refused. Whichever takes a turn first finishes or clears up after a killed one, even
  `repair --check`.
- A command carries on in its folder even if that's moved, or a link to it is repointed, and its
  messages keep the name that it was given. A link inside the folder can't lead out of it. One that
  stays inside is followed, unless the folder has moved, and then the command fails.
- If the disk fails after the commit of a write, a day of `work` or `accept-loss`, it exits with 1,
  but says that it counts, and up to which moment. It adds if a power cut could still undo it. If
  the control file can't be read back, it says that it may count.
- An `init` whose data file is too large for the disk exits with 1, but still counts, and its folder
  then has to be removed.
- A second backup of a moment only compares the data file with the first, and is refused if they
  differ.
- `status` says `wrong file` if a read would refuse the data file for its size or its stamp, and
  `can't be read` if it can't tell. It checks neither during a restore, doesn't look for damaged
  pages, and goes by the names of the other files.
- `verify` and `report` need the original log. During a restore, `verify` checks the sealed ranges.
  `report` counts only the sorting that the last restore did as it began.

### The data file
- It's lost when it's missing. One of the wrong size or moment is refused, and never written over.
  So is one that a killed write left half changed, if it's put back after a restore.
- If the latest one turns up again, the next command that takes a turn takes it back. That includes
  a killed write's file that holds the whole write, stamp and all, unless a loss has been accepted.
  Until then, `status` and the sealed ranges still give the restore's moment.
- A write that was killed after it committed is finished from its log file. That's only done in a
  data file that has the stamp of the moment before or after it, or that write's mark, or a torn mix
  of those, and the same goes for `accept-loss`. Finishing it hides no damage that came meanwhile.
- A `write`, day of `work`, `backup` or `accept-loss` that uses a damaged page names the lowest one
  and saves nothing, even if it would cover all of that page. Other pages can still be used.
  `accept-loss` reads every page, even if nothing was lost.
- `verify` counts a damaged page as one that differs. If only its checksum is wrong, it calls it
  damaged, and advises `repair`.

### Restores
- A restore uses the last backup in its moment's history, or blank pages if there's none. A gap is a
  stretch of kept changes after that which neither the log nor a run holds. A run only serves
  moments from its end on. A moment beyond a gap is refused only if `--to` asks for it.
- Without `--at`, a read of a lost data file begins a restore, to the latest moment that can be
  reached. Only `restore` puts the data file together, even if reads have sealed every range.
- A restore's moment is fixed when it begins. To use a log file that's found later, start over, or
  if the restore has finished, move the data file away and restore again.
- A waiting read leaves a note in `wanted/`. The lowest wanted range goes first, after any
  `--pause`.
- A restore that begins clears away earlier ones' ranges. It sets them aside if their moment can't
  be reached, or if they lack the right label or a sound index. Anything else in `restored/` stays,
  including a file that's named for a range beyond the last.
- A data file that was restored to an earlier moment takes no writes until `accept-loss`, and each
  read of it warns.
- `accept-loss` backs up the pages as one new moment, so no number is given out twice. If that
  backup is lost, commands go from an older one and pass over what was given up, unless an earlier
  release accepted the loss. `sort` and `merge` leave given-up changes and their runs alone.

### Repairs and looks
- Both go by the backup, runs and log that a restore to their moment would use, and never by a
  sealed range. So a gap or a damaged file stops them, and a `read` of a damaged page then says why.
  A look exits with 1 then, even at the data file's own moment.
- A look doesn't finish a killed write, but makes its commit durable.
- A data file that's lost, wrong or being restored can't be repaired. That includes the file that a
  restore to an earlier moment left if it was killed at its last step.
- A repair takes about 64 MiB of damaged pages at a time, rounded up to whole ranges, and reads any
  unsorted log once for each such batch. A gap keeps it from repairing any. If a damaged file or the
  disk stops it, it prints no total, and the pages that it has listed are repaired.
- A repair's counts have commas. Its last line leaves out the search for damage, and like `report`,
  checksums and indexes. Pages that lie side by side take one seek to write.

### The other files
- A damaged file stops the command that reads it. Once it's removed, a run or a sealed range is made
  again, a backup gives way to an older one, and a log file may leave a gap.
- The control file grows by about 12 bytes with each write. An old copy of it is refused if a log
  file or a backup begins beyond its next moment.
- A log file or a backup that's beyond the latest moment isn't used. Only `restore` names it, and
  the next `write`, `work` or `accept-loss` sets it aside.
- Setting a file aside is announced. It keeps its name, with `.2`, `.3` and so on added if that's
  taken. Nothing in `aside/` is used or removed, and `status` counts the files.
- A file that's put back once its moments have been reused is refused like a damaged one. So is one
  that a copy of the folder made after the two parted. Moments that the first release wrote have no
  ids of their own, so for them only log files that overlap are noticed.
- A merge deletes the runs that it replaces. A half-written file is only tidied away if it's named
  like one of the database's own, though outside `restored/` its numbers needn't be padded.
