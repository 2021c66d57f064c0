#!/bin/sh
# The built program, $PROGRAM, reads a tall scroll as written. Far from the middle slices, letters
# are a few columns from where they're expected, and these have no neighbor to show where.
set -eu
. "$(dirname "$0")/helpers.sh"

# Takes a text, and then options.
expect_read_with_no_warning() {
  expect_read_back "$@" --slices 200
  [ ! -s err ] || fail "$*: said: $(cat err)"
}

# Puts this letter alone on every other line.
alone() { yes "$1 NEVERTHELESS" | head -n 20 | paste -s -d ' ' -; }

expect_read_with_no_warning "$(alone Y)" --seed 76
expect_read_with_no_warning "$(alone I)" --seed 50 --try 2.1.1=I --try 2.1.1=J
grep -qxF "try 2.1.1=I: sure" out
grep -qxF "try 2.1.1=J: doesn't fit at 2.1.1" out
expect_read_with_no_warning "$(alone L)" --seed 10
expect_read_with_no_warning "$(yes J | head -n 390 | tr -d '\n')" --size 77 --seed 575
