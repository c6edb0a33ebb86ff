#!/bin/sh
# Another database takes the folder's name during a large write, by a move and then by a link. It
# runs the built program, $PROGRAM, in an empty folder.
set -eu

for way in move link; do
  mkdir $way
  cd $way
  "$PROGRAM" init other --pages 4 --page-size 8 --range-pages 2
  echo '0 0 PAYROLL' | "$PROGRAM" write other
  "$PROGRAM" backup other
  cp -R other untouched
  "$PROGRAM" init own
  if [ $way = move ]; then mv own db; else ln -s own db; fi

  "$PROGRAM" work db --days 1 --changes 2000000 > printed &
  writer=$!
  until ls -A db/log 2> /dev/null | grep -q .; do kill -0 $writer; done
  if [ $way = move ]; then mv db own; mv other db; else ln -sfn other db; fi
  wait $writer

  diff -r untouched db/
  grep -qx 'day 1: wrote 2,000,000 changes, up to moment 2000000' printed
  "$PROGRAM" verify own > verdict
  grep -qx 'replayed the log from moment 0 to moment 2000000' verdict
  cd ..
done
