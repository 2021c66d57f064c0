#!/bin/sh
# The built program, $PROGRAM, sends the same bytes down a pipe or standard output as it saves in a file.
set -eu
. "$(dirname "$0")/helpers.sh"

"$PROGRAM" scan scan $small
"$PROGRAM" read scan --volume volume --page page > printed
mkfifo pipe
mkdir work
ln -s /dev/stdout stream_link
ln -s work/words link
ln -s ../link work/link_to_link

# Takes the file to compare with, and then a command that saves to the named pipe.
expect_piped() {
  expected=$1
  shift
  timeout 60 cat pipe > piped &
  "$PROGRAM" "$@" > out || { kill $!; exit 1; }
  wait $!
  cmp piped "$expected"
}

for picture in volume page; do
  expect_piped $picture read scan --$picture pipe

  # By the stream's own name or a symbolic link, a picture replaces nothing, and the words follow it.
  cat $picture printed > both
  "$PROGRAM" read scan --$picture /dev/stdout | cmp - both
  for name in /dev/stdout /dev/fd/1 /proc/self/fd/1 stream_link link work/link_to_link; do
    "$PROGRAM" read scan --$picture $name > work/words
    cmp work/words both
    "$PROGRAM" read scan --$picture $name >> work/words
    cat both both | cmp - work/words
  done

  # Nor does one that goes to the same pipe or device as the words.
  timeout 60 cat pipe > piped &
  "$PROGRAM" read scan --$picture pipe > pipe
  wait $!
  cmp piped both
  "$PROGRAM" read scan --$picture /dev/null > /dev/null
done

expect_piped scan scan pipe $small
