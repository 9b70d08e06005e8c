#!/bin/sh
# With the built program, $PROGRAM, `--within 1` takes at most five times as long as its ordinary
# report.
set -eu
. "$(dirname "$0")/helpers.sh"

# A plan runs four trials where the report runs one. A busy machine can slow either run by more
# than the margin, so this takes the best of five pairs. A search would fail them all.
for _ in 1 2 3 4 5; do
  start=$(date +%s%N)
  "$PROGRAM" --growth 0.00222 --flash 721 > ordinary
  middle=$(date +%s%N)
  "$PROGRAM" --within 1 > plan
  end=$(date +%s%N)

  head -n "$(wc -l < ordinary)" plan | diff - ordinary
  expect_line plan '^Needs  721 bytes$'
  echo "the report took $((middle - start)) ns, and the plan $((end - middle)) ns"
  if [ $((end - middle)) -le $((5 * (middle - start))) ]; then exit 0; fi
done

fail "The plan always took more than five times as long as its report."
