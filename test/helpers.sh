# Checks that say what was wrong. The scripts here source this file, which isn't a test itself.

fail() {
  echo "$*" >&2
  exit 1
}

# expect_line FILE PATTERN
# Some line of the file matches the pattern.
expect_line() {
  grep -q -- "$2" "$1" && return
  cat "$1" >&2
  fail "No line of '$1', shown above, matches '$2'."
}

# expect_last_line FILE PATTERN
expect_last_line() {
  tail -n 1 "$1" > "$1.last_line"
  expect_line "$1.last_line" "$2"
}
