#!/bin/sh
# The built program, $PROGRAM, saves the same bytes on every run, with any number of threads.
set -eu

# Scans and reads a scroll, with everything that's saved or printed going into a folder.
run_into() {
  folder=$1
  threads=$2
  shift 2
  mkdir "$folder"
  "$PROGRAM" --threads "$threads" scan "$folder/scan" "$@"
  "$PROGRAM" --threads "$threads" read "$folder/scan" \
    --volume "$folder/volume" --page "$folder/page" > "$folder/printed"
}

expect_same() {
  run_into first 1 "$@"
  for threads in 1 2 3 64; do
    run_into again $threads "$@"
    for file in scan volume page printed; do cmp first/$file again/$file; done
    rm -r again
  done

  rm -r first
}

expect_same

# Nothing here divides evenly into blocks, chunks or subsets.
expect_same --size 77 --slices 35 --angles 53 --photons 20000 --seed 5
