#!/bin/sh
# README.md's first lesson, and its lesson about gaps. It runs the built program, $PROGRAM, in an
# empty folder.
set -eu

"$PROGRAM" init db
"$PROGRAM" backup db
"$PROGRAM" work db
echo "3001 16 PAYROLL" | "$PROGRAM" write db
"$PROGRAM" sort db
"$PROGRAM" merge db

mv db/data lost
"$PROGRAM" restore db --pause 200ms &
sleep 1
"$PROGRAM" read db 3001 > page
wait $!

grep -q PAYROLL page
cmp lost db/data
"$PROGRAM" verify db
"$PROGRAM" report db > report
grep -qx 'Replay fetches a page 164,473 times, to change 4,096 pages.' report
grep -qx 'Replay takes 870.3 times as long as the sorted restore.' report

"$PROGRAM" init gap
"$PROGRAM" work gap --days 3 --changes 100
rm gap/data gap/log/0000000101-0000000200
{
  "$PROGRAM" restore gap > progress 2>&1 || echo "exit $?"
  "$PROGRAM" restore gap
  "$PROGRAM" accept-loss gap
} > printed
diff - printed << 'END'
exit 3
nothing to restore: the data file is at moment 100
gave up changes 101-300, and backed up the rest as moment 301
END
