#!/bin/sh
# Runs whole millennia through the built program, $PROGRAM.
set -eu

# agrees_with_theory REPORT RATES LIFETIMES SLACK
# So many rates lasted. At each, the typical error is within the fraction SLACK of theory's, and the
# mean error is within four standard errors of zero.
agrees_with_theory() {
  awk -v rates="$2" -v lifetimes="$3" -v slack="$4" '$NF == "none" {
    rows++
    theory = 100 * sqrt($1 / 200)
    ratio = $4 / theory
    mean = $5 + 0
    if (ratio < 1 - slack || ratio > 1 + slack) { print "typical error: " $0; bad = 1 }
    if (mean * mean > 16 * theory * theory / lifetimes) { print "mean error: " $0; bad = 1 }
  } END { exit bad || rows != rates }' "$1"
}

# readme_samples WORD
# Prints README.md's indented samples that begin with this word.
readme_samples() {
  sed -n "/^    $1  /,/^\$/s/^    //p" "$(dirname "$0")/../README.md"
}

# The default run has 10,000 lifetimes of 15.8 billion turns each. The spec asks for hundreds in
# seconds, so this limit is generous even on a slow machine.
start=$(date +%s)
"$PROGRAM" > default
[ $(($(date +%s) - start)) -le 20 ]
grep -q '^Best: 0.143% ' default
grep -q '^0.125% .* 1,000, from year ' default
agrees_with_theory default 8 1000 0.1

# The default seed gives the very report that README.md shows.
awk '/^```/ { inside = !inside; next } inside' "$(dirname "$0")/../README.md" | diff - default

# It gives the plan that README.md shows, too.
"$PROGRAM" --within 5 | tail -n 5 > plan
readme_samples Goal | diff - plan

# And the shift, after that same report and a blank line, and then the one that has a caution.
"$PROGRAM" --shift > shifted
"$PROGRAM" --pace 20000 --shift | tail -n 2 >> shifted
{ cat default; echo; readme_samples Shift; } | diff - shifted

# At the fastest pace, the last steps have chances below a float's last place. Fast growth has rare,
# huge errors, so its typical error is noisier.
"$PROGRAM" --flash 2 --pace 17000000 --lifetimes 20000 > fastest
agrees_with_theory fastest 8 20000 0.25

# The most flash is typically off by just 0.13%, so this notices a mean error of 0.04%.
"$PROGRAM" --flash 4096 --lifetimes 200 --growth 0.00034 > finest
agrees_with_theory finest 1 200 0.25

# The most flash, at the fastest pace.
"$PROGRAM" --flash 4096 --pace 17000000 --lifetimes 8 > largest
grep -q '8,941,320,000,000,000 turns' largest
grep -q '^Best: ' largest
grep -q ' 8, from year ' largest

# The extremes of growth, on the least flash.
"$PROGRAM" --flash 2 --pace 1 --lifetimes 1 -g 1000 -g 5e-324 > extremes
grep -q '^Best: 1000% ' extremes
grep -q ' 1, from year 1$' extremes

# The tightest goal, at the fastest pace, takes every lifetime to the end of the most flash.
"$PROGRAM" --within 0.1 --pace 17000000 --lifetimes 8 > tightest
grep -q '^Needs  more than 4096 bytes$' tightest
grep -q '^Lasts  at no pace, on 4096 bytes$' tightest

# A tight goal that lasts on the most flash has no margin at its pace, as an ordinary run shows.
"$PROGRAM" --within 0.5 --flash 4096 --lifetimes 8 > tight
pace=$(awk '$1 == "Lasts" { print $5 }' tight | tr -d ,)
"$PROGRAM" --growth 0.000555 --flash 4096 --lifetimes 8 --pace "$pace" > at_pace
tail -n 1 tight | grep -q '^Caution: at that pace '
tail -n 1 at_pace | grep -q '^Caution: '

# The most flash, at the slowest pace, has the largest shift. The nearest, 19, wears out. The one
# that's given lasts in an ordinary run, with the same error.
"$PROGRAM" --flash 4096 --pace 1 --lifetimes 8 --shift > slowest
"$PROGRAM" --flash 4096 --pace 1 --lifetimes 8 --growth 0.0003814697265625 > ordinary
error=$(awk '$NF == "none" { print $4 }' ordinary)
grep -qxF "Shift  18: use a growth rate of 1/262144, typically off by $error" slowest
