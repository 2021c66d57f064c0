#!/bin/sh
# The built program, $PROGRAM, refuses a damaged scan and warns of an old one, from a file or a pipe.
set -eu

"$PROGRAM" scan sound --size 64 --slices 30 --angles 48 --text HERCULANEUM
size=$(wc -c < sound)
echo "scroll: that file isn't a scan, or it's damaged" > refusal

# Takes a description of what was done to the file named bad.
expect_refused() {
  for source in bad /dev/stdin; do
    code=0
    cat bad | "$PROGRAM" read $source --volume volume --page page > out 2> err || code=$?
    [ $code = 2 ] && cmp -s err refusal && [ ! -s out ] && [ ! -e volume ] && [ ! -e page ] \
      || { echo "$1: reading $source wasn't just refused, and gave exit code $code"; exit 1; }
  done
}

# Takes an offset and a count, and puts that many bytes of its input there in a copy of the scan.
overwrite() { { head -c "$1" sound; head -c "$2"; tail -c +$(($1 + $2 + 1)) sound; } > bad; }

for at in $(seq 0 24) 65535 65536 220153 $(seq $((size - 16)) $((size - 1))); do
  tail -c +$((at + 1)) sound | LC_ALL=C tr '\000-\377' '\001-\377\000' | overwrite "$at" 1
  expect_refused "byte $at changed"
  head -c "$at" sound > bad
  expect_refused "cut at $at"
  { head -c "$at" sound; printf x; tail -c +$((at + 1)) sound; } > bad
  expect_refused "a byte added at $at"
done

for stretch in "0 9" "0 4096" "1000 8" "300000 4096" "$((size - 8)) 8" "0 $size"; do
  overwrite $stretch < /dev/zero
  expect_refused "$stretch zeroed"
done

cat sound sound > bad
expect_refused "saved twice over"

# An old scan is what's between the mark and the checksum.
tail -c +10 sound | head -c $((size - 17)) > old
"$PROGRAM" read sound > printed
for source in old /dev/stdin; do
  cat old | "$PROGRAM" read $source > out 2> err
  cmp out printed
  echo "scroll: warning: this scan has no checksum, so damage to it may go unseen" | cmp - err
done
