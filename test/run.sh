#!/bin/sh
# A week of changes to a 64 MB data file, which is then lost. The restore serves a read, is killed
# and goes on. It runs the built program, $PROGRAM, in an empty folder.
set -eu

expect_text() {
  grep -qF -- "$2" "$1" || { echo "expected '$2' in $1, but got: $(cat "$1")"; exit 1; }
}

"$PROGRAM" init db --pages 16384
"$PROGRAM" work db --days 1 --seed 2
"$PROGRAM" backup db
"$PROGRAM" work db --days 7 --changes 100000
"$PROGRAM" sort db
"$PROGRAM" merge db
echo '16000 0 LAST PAYROLL' | "$PROGRAM" write db
mv db/data lost

# At this pace, the pass would take over four minutes to come to page 16000.
"$PROGRAM" restore db --pause 1s > progress &
restorer=$!
trap 'kill -9 $restorer' EXIT
until grep -q 'sealed range 0' progress; do
  kill -0 $restorer
  sleep 0.1
done

"$PROGRAM" read db 16000 > page
kill -9 $restorer
trap - EXIT
wait $restorer || true
expect_text page 'page 16000 at moment 730001, restored on demand'
expect_text page 'LAST PAYROLL'
test ! -e db/restored/000249-at-730001

# A file that was sealed again would no longer be the one that's linked here.
mkdir finished
ln db/restored/* finished
"$PROGRAM" restore db > progress
for file in finished/*; do
  test "$file" -ef "db/restored/${file#finished/}"
done

cmp lost db/data
"$PROGRAM" verify db > verdict
expect_text verdict 'checked 16,384 pages, and every byte matches'
"$PROGRAM" report db > report
grep -qE 'Replay takes [0-9]{3}\.[0-9] times as long' report

# One byte goes bad, far into the file.
printf X | dd of=db/data bs=1 seek=$((16000 * 4096)) conv=notrunc 2> /dev/null
if "$PROGRAM" backup db 2> refusal; then exit 1; fi
expect_text refusal 'page 16000 is damaged'

# A sound page is still written, and the write says so even if its output is lost.
if echo '0 0 SOUND' | "$PROGRAM" write db > /dev/full 2> failure; then exit 1; fi
expect_text failure 'the write counts, up to moment 730002'
