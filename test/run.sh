#!/bin/sh
# Runs the built program, $PROGRAM, in an empty folder.
set -eu
. "$(dirname "$0")/helpers.sh"

# A seed gives the same report on any number of cores.
STET_CORES=1 "$PROGRAM" -g 1 -g 0.15 > one_core
STET_CORES=3 "$PROGRAM" -g 1 -g 0.15 > three_cores
diff one_core three_cores
expect_line one_core '^Best: 0.15% '

# A report that can't be written is a failure.
if [ -e /dev/full ]; then
  code=0
  "$PROGRAM" -g 1 > /dev/full 2> err || code=$?
  [ "$code" = 1 ] || fail "A failed write gave exit code $code, and not 1."
  expect_line err 'the output is incomplete'
fi
