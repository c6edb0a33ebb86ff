#!/bin/sh
# README.md's lesson about a bad write, and then looks into the middle of a busy week. It runs the
# built program, $PROGRAM, in an empty folder.
set -eu

"$PROGRAM" init past --pages 4 --page-size 8
printf '1 0 PAYROLLS\n3 2 TAX\n1 0 OOPS\n' | "$PROGRAM" write past
{
  "$PROGRAM" read past 1 --at 3
  "$PROGRAM" read past 1 --at 2
  mv past/data spoiled
  "$PROGRAM" restore past --to 2
  "$PROGRAM" accept-loss past
} > printed
diff - printed << 'END'
page 1 at moment 3, from the history
00000000  4f 4f 50 53 4f 4c 4c 53                           |OOPSOLLS|
page 1 at moment 2, from the history
00000000  50 41 59 52 4f 4c 4c 53                           |PAYROLLS|
restoring from moment 0 to moment 2
sealed range 0 (pages 0-3)
the data file is back, at moment 2
gave up changes 3-3, and backed up the rest as moment 4
END

"$PROGRAM" init db --pages 16384
"$PROGRAM" work db --days 1 --seed 2
"$PROGRAM" backup db
"$PROGRAM" work db --days 4 --changes 110000 --seed 3
cp db/data midweek
"$PROGRAM" work db --days 3 --changes 110000 --seed 4
rm db/data

# The moment is in unsorted log, then inside one of many runs, and then inside the only one.
for step in status sort merge; do
  "$PROGRAM" $step db
  for page in 0 3001 16383; do
    "$PROGRAM" read db $page --at 470000 --raw > seen
    dd if=midweek bs=4096 skip=$page count=1 2> /dev/null | cmp - seen
  done
done
