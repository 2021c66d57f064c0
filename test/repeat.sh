#!/bin/sh
# The built program, $PROGRAM, repeats what its first version printed and saved, for scrolls of
# awkward shapes and scans of every quality.
set -eu
. "$(dirname "$0")/helpers.sh"

# The first version saved its scans bare, and didn't warn.
fingerprint() {
  sed '/^scroll: warning: /d' printed | cat bare volume page - | sha256sum | cut -c 1-16
}

# Takes the start of a SHA-256 of all of the results, and then the options of `scan`.
expect_results() {
  expected=$1
  shift
  rm -f scan volume page
  "$PROGRAM" scan scan "$@"
  "$PROGRAM" read scan --rounds 3 --volume volume --page page > printed 2>&1 || : > page
  "$PROGRAM" demo --rounds 3 "$@" 2>&1 | cmp - printed
  without_envelope scan > bare
  found=$(fingerprint)
  [ "$found" = "$expected" ] || fail "$*: the results have changed, to $found"

  rm volume page
  "$PROGRAM" read bare --rounds 3 --volume volume --page page > printed 2>&1 || : > page
  [ "$(fingerprint)" = "$expected" ] || fail "$*: the bare scan's results have changed"
}

expect_results 4e4e8775457c7830 --size 64 --slices 30 --angles 1
expect_results 2905d361b841d974 --size 65 --slices 33 --angles 47 --seed 0
expect_results 641536b5dc55ce05 --size 77 --slices 35 --angles 53 --photons 20000 --seed 5
expect_results ecbce4106e59b3e5 --size 70 --slices 161 --angles 62 --seed 18446744073709551615
expect_results bda97378f0d04768 --size 90 --slices 49 --angles 70 --photons 1
expect_results 21d5182927b7c7de --size 90 --slices 49 --angles 70 --photons 30
expect_results d870e5259483de1a --size 131 --slices 64 --angles 101 --photons 9223372036854775807
expect_results c0dae5596aa8a5c5 --size 270 --slices 31 --angles 210 --seed 3
expect_results 0be922c5da6b6030 --size 600 --slices 30 --angles 6 --seed 4

# A scan can go through a pipe, too.
"$PROGRAM" demo --rounds 2 > printed 2>&1
"$PROGRAM" scan /dev/stdout | "$PROGRAM" read /dev/stdin --rounds 2 2>&1 | cmp - printed
