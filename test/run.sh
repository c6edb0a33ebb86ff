#!/bin/sh
# Runs the built program, $PROGRAM, in an empty folder.
set -eu

"$PROGRAM" init db
"$PROGRAM" status db | grep -q 'data     at moment 0'
