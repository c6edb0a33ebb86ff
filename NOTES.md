# Notes

## Rules that must always hold
1. A page is what its moment held, byte for byte: the replay of the log's kept changes over the
   backup. That goes for every page that's restored, repaired to the data file's moment or shown by
   `read --at`, and within README.md's limits, for every one that's served or backed up.
2. Sorting and merging drop only the bytes that a later change covers.
3. A restore never claims a moment beyond a gap in the log.
4. A range that was finished before a kill is never restored again.
5. A read of an unrestored page gets its range restored before any range that nobody asked for.
6. A write happens whole or not at all, and one that was acknowledged survives a power cut.
7. Damage never passes as sound. A damaged backup, log, run or sealed range is reported, and never
   becomes a page. A damaged page is never served, backed up, or hidden by a later write.
8. No command destroys a log file or a backup, committed or not. No restore replaces a data file, or
   begins by destroying anything that can't be made again.
9. A given-up change never comes back, unless `--to` or `read --at` asks for a moment that has it.
10. A repair alters only damaged pages, and a look with `read --at` alters nothing. Neither uses up
    a moment, begins a restore or keeps a database from taking writes.
11. After a kill, power cut or disk failure in a repair, each page is right or still known to be
    damaged, and one that was reported repaired stays repaired.
12. No command changes a database other than the one that it began in.

## Other rules that a user would notice
- A data file is lost when it's missing. One of the wrong size or the wrong moment is refused, and
  never written over. If the latest one turns up again, it's taken back by the next command that
  takes a turn. Until then, a sealed range is still served, at the restore's moment.
- A killed write's file that holds the whole write, stamp and all, is the latest one. So unless a
  loss has been accepted, it's taken back as the later moment. Until then, `status` gives the
  restored moment.
- A write is refused for a damaged page even if it would cover all of that page. `verify` counts
  such a page as one that differs, or calls it damaged if only its checksum is wrong, and then
  advises `repair` too.
- `accept-loss` reads every page before it says that nothing was lost, and fails for a damaged one.
- A repair's counts have commas, as in `checked 4,096 pages: 1,000 damaged`. Its last line leaves
  out the search for damage, and like `report`, checksums and indexes. Pages that lie side by side
  take one seek to write.
- A repair that's stopped by a damaged file or a failing disk prints no total. The pages that it has
  listed by then are repaired.
- If a restore to an earlier moment was killed at its last step, and the file that it left is then
  damaged, that file is still being restored. So it can't be repaired, and has to be moved away.
- Without `--at`, a read of a lost data file begins a restore, to the latest moment that can be
  reached. Only `restore` puts the data file together, even if reads have sealed every range.
- A look goes by the backup, runs and log that a restore to its moment would, and never by the data
  file or a sealed range. So a gap or a damaged file stops it, with exit code 1, even for the data
  file's own moment. It doesn't finish a killed write, but makes its commit durable.
- A gap is a stretch of kept changes after the backup that neither the log nor a run holds. A
  restore ends at the last moment before it, and says so. Only a moment that's asked for with `--to`
  is refused.
- A restore's moment is fixed when it begins. To use a log file that's found later, start over, or
  if the restore has finished, move the data file away and restore again.
- A restore uses the last backup in its moment's history, or blank pages if there's none. `sort` and
  `merge` go by the latest moment's history, so they leave given-up changes and their runs alone.
- If reads wait for several ranges, the lowest goes first. They wait out a `--pause` too.
- A data file that was restored to an earlier moment takes no writes until `accept-loss`, and each
  read of it warns. `accept-loss` uses up one new moment, so no number is ever given out twice.
- A run only serves moments from its end on. So if the log is lost too, a moment inside a merged run
  can't be restored or looked at.
- Commands take turns, apart from `status`, `read --at` and the reads that a running restore serves.
  So no write is served during a restore. While an unfinished restore isn't running, `write`,
  `work`, `backup`, `merge` and `repair` are refused.
- A damaged file stops the command that reads it. Once it's removed, a run or a sealed range is made
  again, a backup gives way to an older one, and a log file may leave a gap. The control file can't
  be made again. An old copy of it is refused if a log file or a backup begins beyond its next
  moment.
- A write that was killed after it committed is finished from its log file by the next command that
  takes a turn. If that file is gone too, move the data file away and restore. It's only finished in
  a data file that has the stamp of the moment before or after it, or that write's mark, or a torn
  mix of those, and the same goes for `accept-loss`.
- Only `restore` names the files that are beyond the latest moment, and not a read that begins one.
- A file that's set aside keeps its name, with `.2`, `.3` and so on added if that's taken. If it's
  put back once its moments have been reused, it's refused like a damaged file. So is a file that a
  copy of the folder made after the two parted. Moments that the first release wrote have no ids of
  their own, so for them only log files that overlap are noticed.
- The control file grows by about 12 bytes with each write. No earlier release can read a file that
  this one has made, and that includes the control file once this one has saved it.
- Log files and backups are never deleted. A merge deletes the runs that it replaces, and sealed
  ranges stay until the next restore begins. `verify` and `report` need the original log.
- A file that has a sealed range's name, but not its label or a sound index, is set aside when a
  restore begins, even if its moment can be reached. A range beyond the last isn't such a name.
- Half-written files are only tidied away if they're named for one of the database's own.
- A second backup of the same moment only compares the data file with the first, and is refused if
  they differ.
- `status` checks the data file's size and stamp, except during a restore, and says `can't be read`
  if it can't. It doesn't look for damaged pages, and goes by the names of the other files.
- `report` leaves out sorting that was done by `sort`, by a restore that was given up, or by one
  that was killed before it had finished sorting.
- An `init` whose data file is too large for the disk exits with 1, but still counts, and its folder
  then has to be removed.
- A link inside the database's folder can't lead out of it, so `log/` can't be a link to another
  disk. One that stays inside is followed, but a command fails if it needs to do so after the folder
  has moved.
- A page has up to 65,536 bytes, a range up to 4,096 pages, and a database up to 2^32 pages. One
  write or day of work, one run that's being sorted, and one range each have to fit in memory.
