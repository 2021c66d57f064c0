#!/bin/sh
# The built program, $PROGRAM, sends the same bytes down a pipe as it saves in a file.
set -eu

small="--size 64 --slices 30 --angles 48"
"$PROGRAM" scan scan $small
"$PROGRAM" read scan --volume volume --page page > printed
mkfifo pipe

# Takes the file to compare with, and then a command that saves to the named pipe.
expect_piped() {
  expected=$1
  shift
  timeout 60 cat pipe > piped &
  "$PROGRAM" "$@" > out || { kill $!; exit 1; }
  wait $!
  cmp piped "$expected"
}

for picture in volume page; do
  cat $picture printed > both
  "$PROGRAM" read scan --$picture /dev/stdout | cmp - both
  expect_piped $picture read scan --$picture pipe
done

expect_piped scan scan pipe $small
