#!/bin/sh
# Times the built program, $PROGRAM, on a scholar's batch of scrolls that are written from end to
# end: twenty of the usual shape, and a larger one that's saved. Everything that it prints or saves
# has to be just what the first version of the program gave.
set -eu
. "$(dirname "$0")/../test/helpers.sh"

work=$(mktemp -d)
trap 'rm -r "$work"' EXIT
larger="--size 256 --slices 96 --angles 200"

# A text that fills every line of this scroll. The refusal of a longer one says how many there are.
full_text() {
  cells=$("$PROGRAM" demo "$@" --text "$(yes A | head -n 9999)" 2>&1 | sed 's/.* //')
  yes "BLACK QUARTZ,VEXED SPHINX,JUMBO WIZARD,FIFTY GROANS" | tr , '\n' | head -n $((cells / 13))
}

for seed in $(seq 20); do full_text --seed "$seed" > "$work/$seed.text"; done
full_text $larger > "$work/larger.text"

milliseconds() { echo $(($(date +%s%N) / 1000000)); }

for threads in "$(nproc)" 1; do
  start=$(milliseconds)
  for seed in $(seq 20); do
    "$PROGRAM" --threads "$threads" demo --seed "$seed" --text "$(cat "$work/$seed.text")"
  done > "$work/printed"

  middle=$(milliseconds)
  "$PROGRAM" --threads "$threads" scan "$work/scan" $larger --text "$(cat "$work/larger.text")"
  "$PROGRAM" --threads "$threads" read "$work/scan" --volume "$work/volume" --page "$work/page" \
    >> "$work/printed"

  echo "--threads $threads: twenty in $((middle - start)) ms," \
    "and the larger in $(($(milliseconds) - middle)) ms"

  # The first version saved its scans bare.
  without_envelope "$work/scan" > "$work/bare"
  fingerprint=$(cd "$work" && cat printed bare volume page | sha256sum | cut -c 1-64)
  [ "$fingerprint" = 5062420e5b6f7929af9d1812af372f348f58b61325319dbc90d5b523728a1f7a ] \
    || fail "the results have changed, to $fingerprint"
done
