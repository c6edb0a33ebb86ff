# Notes

## Open questions about the spec
- **Is a lost log file a gap if a run still holds its changes?** Taken as no. A gap is a stretch of
  moments after the backup that neither the log nor a run holds.
- **Does a gap refuse the restore, or shorten it?** It shortens it. The restore ends at the last
  moment before the gap, and says so.

## Rules that must always hold
1. Every restored page matches replaying the original log over the backup, byte for byte.
2. Sorting and merging drop only the bytes that a later change covers.
3. A restore never claims a moment beyond a gap in the log.
4. A range that was finished before a kill is never restored again.
5. A read of an unrestored page gets its range restored before any range that nobody asked for.
6. A write happens whole or not at all, and one that was acknowledged survives a power cut.
7. A damaged backup, log, run or sealed range is reported, and never becomes a page.
