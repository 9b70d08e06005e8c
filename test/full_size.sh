#!/bin/sh
# Runs whole millennia through the built program, $PROGRAM.
set -eu

# The default run has 10,000 lifetimes of 15.8 billion turns each. The spec asks for hundreds in
# seconds, so this limit is generous even on a slow machine.
start=$(date +%s)
"$PROGRAM" > default
[ $(($(date +%s) - start)) -le 20 ]
grep -q '^Best: 0.143% ' default
grep -q '^0.125% .* 1,000, from year ' default

# At each rate that lasted, the typical error is within 10% of theory's, and the mean error is
# within four standard errors of zero.
awk '$NF == "none" {
  rows++
  theory = 100 * sqrt($1 / 200)
  typical = $4 + 0
  mean = $5 + 0
  if (typical < 0.9 * theory || typical > 1.1 * theory) { print "typical error: " $0; bad = 1 }
  if (mean * mean > 16 * theory * theory / 1000) { print "mean error: " $0; bad = 1 }
} END { exit bad || rows != 8 }' default

# The most flash, at the fastest pace.
"$PROGRAM" --flash 4096 --pace 17000000 --lifetimes 8 > largest
grep -q '8,941,320,000,000,000 turns' largest
grep -q '^Best: ' largest
grep -q ' 8, from year ' largest

# The extremes of growth, on the least flash.
"$PROGRAM" --flash 2 --pace 1 --lifetimes 1 -g 1e308 -g 5e-324 > extremes
grep -q '^Best: 1e+308% ' extremes
grep -q ' 1, from year 1$' extremes
