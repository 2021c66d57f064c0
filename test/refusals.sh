#!/bin/sh
# The built program, $PROGRAM, refuses a bad demo at once, though its scan would take a minute.
set -eu

# Takes a message, and then options for the largest scroll.
expect_refused_at_once() {
  message=$1
  shift
  code=0
  (ulimit -t 2 && exec "$PROGRAM" demo --size 1024 --slices 1024 --angles 1024 "$@") 2> err || code=$?
  [ $code = 2 ] && [ "$(cat err)" = "scroll: $message" ] \
    || { echo "$*: gave exit code $code within 2 s of work, and said: $(cat err)" >&2; exit 1; }
}

expect_refused_at_once "--every has to divide the scan's angles (1024)" --every 3
expect_refused_at_once "--text can only have the letters A to Z, and spaces" --every 3 --text 79AD

# Nothing that's wrong with its files needs the scan, either.
different="the scan, --volume and --page have to be different files"
: > earlier
expect_refused_at_once "$different" --volume earlier --page ./earlier
expect_refused_at_once "$different" --volume new --page ./new
expect_refused_at_once "--volume and --page can't replace the file that the words go to" \
  --page out > out
