#!/bin/sh
# Runs the largest and most extreme inputs through the built program, $PROGRAM.
set -eu
. "$(dirname "$0")/helpers.sh"

# The default run has 10,000 lifetimes of 15.8 billion turns each. The spec asks for hundreds in
# seconds, so this limit is generous even on a slow machine.
start=$(date +%s)
"$PROGRAM" > default
seconds=$(($(date +%s) - start))
[ "$seconds" -le 20 ] || fail "The default run took $seconds seconds, which is more than 20."
expect_line default '^Best: 0.143% '
expect_line default '^0.125% .* 1,000, from year '

# The most flash, at the fastest pace.
"$PROGRAM" --flash 4096 --pace 17000000 --lifetimes 8 > largest
expect_line largest '8,941,320,000,000,000 turns'
expect_line largest '^Best: '
expect_line largest ' 8, from year '

# The extremes of growth, on the least flash.
"$PROGRAM" --flash 2 --pace 1 --lifetimes 1 -g 1000 -g 5e-324 > extremes
expect_line extremes '^Best: 1000% '
expect_line extremes ' 1, from year 1$'

# The tightest goal, at the fastest pace, takes every lifetime to the end of the most flash.
"$PROGRAM" --within 0.1 --pace 17000000 --lifetimes 8 > tightest
expect_line tightest '^Needs  more than 4096 bytes$'
expect_line tightest '^Lasts  at no pace, on 4096 bytes$'

# A tight goal that lasts on the most flash has no margin at its pace, as an ordinary run shows.
"$PROGRAM" --within 0.5 --flash 4096 --lifetimes 8 > tight
pace=$(awk '$1 == "Lasts" { print $5 }' tight | tr -d ,)
"$PROGRAM" --growth 0.000555 --flash 4096 --lifetimes 8 --pace "$pace" > at_pace
expect_last_line tight '^Caution: at that pace '
expect_last_line at_pace '^Caution: '

# The most flash, at the slowest pace, has the largest shift. The nearest, 19, wears out. The one
# that's given lasts in an ordinary run, with the same error.
"$PROGRAM" --flash 4096 --pace 1 --lifetimes 8 --shift > slowest
"$PROGRAM" --flash 4096 --pace 1 --lifetimes 8 --growth 0.0003814697265625 > ordinary
error=$(awk '$NF == "none" { print $4 }' ordinary | sed 's/\./\\./')
expect_line slowest "^Shift  18: use a growth rate of 1/262144, typically off by $error\$"
