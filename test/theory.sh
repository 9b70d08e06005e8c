#!/bin/sh
# Over whole millennia, the errors that the built program, $PROGRAM, reports agree with theory.
set -eu
. "$(dirname "$0")/helpers.sh"

# agrees_with_theory REPORT RATES LIFETIMES SLACK
# So many rates lasted. At each, the typical error is within the fraction SLACK of theory's, and the
# mean error is within four standard errors of zero.
agrees_with_theory() {
  awk -v rates="$2" -v lifetimes="$3" -v slack="$4" '$NF == "none" {
    rows++
    theory = 100 * sqrt($1 / 200)
    ratio = $4 / theory
    mean = $5 + 0
    if (ratio < 1 - slack || ratio > 1 + slack) { print "typical error: " $0; bad = 1 }
    if (mean * mean > 16 * theory * theory / lifetimes) { print "mean error: " $0; bad = 1 }
  } END {
    if (rows != rates) { print rows + 0 " rates lasted, and not " rates; bad = 1 }
    exit bad
  }' "$1" || fail "The report '$1' doesn't agree with theory."
}

"$PROGRAM" > default
agrees_with_theory default 8 1000 0.1

# At the fastest pace, the last steps have chances below a float's last place. Fast growth has rare,
# huge errors, so its typical error is noisier.
"$PROGRAM" --flash 2 --pace 17000000 --lifetimes 20000 > fastest
agrees_with_theory fastest 8 20000 0.25

# The most flash is typically off by just 0.13%, so this notices a mean error of 0.04%.
"$PROGRAM" --flash 4096 --lifetimes 200 --growth 0.00034 > finest
agrees_with_theory finest 1 200 0.25
