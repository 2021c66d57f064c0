#!/bin/sh
# The built program, $PROGRAM, refuses a damaged scan and warns of a bare one, from a file or a pipe.
set -eu
. "$(dirname "$0")/helpers.sh"

"$PROGRAM" scan sound $small --text HERCULANEUM
size=$(wc -c < sound)

# Takes a description of what was done to the file named bad.
expect_damage_seen() {
  for source in bad /dev/stdin; do
    cat bad | expect_refused "that file isn't a scan, or it's damaged" \
      read $source --volume volume --page page > out || fail "$1: it wasn't refused"
    [ ! -s out ] && [ ! -e volume ] && [ ! -e page ] || fail "$1: reading $source gave a result"
  done
}

# Takes an offset and a count, and puts that many bytes of its input there in a copy of the scan.
overwrite() { { head -c "$1" sound; head -c "$2"; tail -c +$(($1 + $2 + 1)) sound; } > bad; }

for at in $(seq 0 24) 65535 65536 220153 $(seq $((size - 16)) $((size - 1))); do
  tail -c +$((at + 1)) sound | LC_ALL=C tr '\000-\377' '\001-\377\000' | overwrite "$at" 1
  expect_damage_seen "byte $at changed"
  head -c "$at" sound > bad
  expect_damage_seen "cut at $at"
  { head -c "$at" sound; printf x; tail -c +$((at + 1)) sound; } > bad
  expect_damage_seen "a byte added at $at"
done

for stretch in "0 9" "0 4096" "1000 8" "300000 4096" "$((size - 8)) 8" "0 $size"; do
  overwrite $stretch < /dev/zero
  expect_damage_seen "$stretch zeroed"
done

cat sound sound > bad
expect_damage_seen "saved twice over"

without_envelope sound > bare
"$PROGRAM" read sound > printed
for source in bare /dev/stdin; do
  cat bare | "$PROGRAM" read $source > out 2> err
  cmp out printed
  echo "scroll: warning: this scan has no checksum, so damage to it may go unseen" | cmp - err
done
