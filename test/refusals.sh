#!/bin/sh
# The built program, $PROGRAM, refuses a bad demo at once, though its scan would take a minute.
set -eu
. "$(dirname "$0")/helpers.sh"

# Takes a message, and then options for the largest scroll. The command is killed after 2 s of work.
expect_refused_at_once() (
  ulimit -t 2
  message=$1
  shift
  expect_refused "$message" demo --size 1024 --slices 1024 --angles 1024 "$@"
)

expect_refused_at_once "--every has to divide the scan's angles (1024)" --every 3
expect_refused_at_once "--text can only have the letters A to Z, and spaces" --every 3 --text 79AD

# Nothing that's wrong with its files needs the scan, either.
: > earlier
expect_refused_at_once "$same_file" --volume earlier --page ./earlier
expect_refused_at_once "$same_file" --volume new --page ./new
expect_refused_at_once "$words_file" --page out > out
