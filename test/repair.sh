#!/bin/sh
# README.md's lesson about repair, and then more damage than one batch holds. It runs the built
# program, $PROGRAM, in an empty folder.
set -eu

"$PROGRAM" init fix
"$PROGRAM" backup fix
"$PROGRAM" work fix
"$PROGRAM" sort fix
"$PROGRAM" merge fix
cp fix/data sound
printf OOPS | dd of=fix/data bs=4096 seek=7 conv=notrunc 2> /dev/null
printf OOPS | dd of=fix/data bs=4096 seek=3001 conv=notrunc 2> /dev/null
{
  "$PROGRAM" repair fix --check || echo "exit $?"
  "$PROGRAM" read fix 7 2>&1 > page
  head -n 1 page
  "$PROGRAM" repair fix
} > printed
diff - printed << 'END'
page 7 is damaged
page 3001 is damaged
checked 4,096 pages: 2 damaged, 0 repaired
exit 1
pagewise: repaired page 7 at moment 210000
page 7 at moment 210000, repaired on demand
repaired page 3001 at moment 210000
checked 4,096 pages: 1 damaged, 1 repaired
rebuilding took 3 seeks, 329.3 kB read and 4.1 kB written: 26 ms of disk time
END
cmp sound fix/data

# Every page of 164 MB goes bad, and has to come from a backup, runs and unsorted log.
"$PROGRAM" init db --pages 40000
"$PROGRAM" work db --days 1 --seed 2
"$PROGRAM" backup db
"$PROGRAM" work db --days 3 --seed 3
"$PROGRAM" sort db
"$PROGRAM" work db --days 3 --seed 4
cp db/data sound
head -c $((40000 * 4096)) /dev/zero | tr '\0' X | dd of=db/data bs=65536 conv=notrunc 2> /dev/null
"$PROGRAM" repair db > printed
seq 0 39999 | sed 's/.*/repaired page & at moment 210000/' > expected
echo 'checked 40,000 pages: 40,000 damaged, 40,000 repaired' >> expected
sed '$d' printed | cmp expected -
cmp sound db/data
