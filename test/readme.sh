#!/bin/sh
# README.md's samples are what the built program, $PROGRAM, prints.
set -eu
. "$(dirname "$0")/helpers.sh"
readme=$(dirname "$0")/../README.md

# indented_samples WORD
# Prints the indented samples that begin with this word.
indented_samples() {
  sed -n "/^    $1  /,/^\$/s/^    //p" "$readme"
}

"$PROGRAM" > default
awk '/^```/ { inside = !inside; next } inside' "$readme" | diff - default ||
  fail "README.md's report isn't the default one."

"$PROGRAM" --within 5 | tail -n 5 > plan
indented_samples Goal | diff - plan || fail "README.md's plan isn't the one for --within 5."

# The first shift follows the default report and a blank line. The second has a caution.
"$PROGRAM" --shift > shifted
"$PROGRAM" --pace 20000 --shift | tail -n 2 >> shifted
{ cat default; echo; indented_samples Shift; } | diff - shifted ||
  fail "README.md's shifts aren't the ones that are printed."
