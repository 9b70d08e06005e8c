#!/bin/sh
# Runs the built program, $PROGRAM, in an empty folder.
set -eu

# A seed gives the same report on any number of cores.
STET_CORES=1 "$PROGRAM" -g 1 -g 0.15 > one_core
STET_CORES=3 "$PROGRAM" -g 1 -g 0.15 > three_cores
diff one_core three_cores
grep -q '^Best: 0.15% ' one_core

# A report that can't be written is a failure.
if [ -e /dev/full ]; then
  code=0
  "$PROGRAM" -g 1 > /dev/full 2> err || code=$?
  [ "$code" = 1 ]
  grep -q 'the output is incomplete' err
fi
