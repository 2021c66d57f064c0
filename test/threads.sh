#!/bin/sh
# The built program, $PROGRAM, saves the same bytes on every run, with any number of threads.
set -eu

# --threads can only lower the count of cores. STET_CORES sets it, so that the work is scheduled as
# on a larger machine, though no more threads run than this one has cores.
on_threads() { STET_CORES=$threads "$PROGRAM" --threads "$threads" "$@"; }

scholarly="--edition --try 1.1.1=THE_GODS --try 1.1.10=ARE_NOT --try 2.1.1=A"

# Scans and reads a scroll, with everything that's saved or printed going into a folder. The demo
# keeps its scan in other pieces than a file's, so it's run too.
run_into() {
  folder=$1
  threads=$2
  shift 2
  mkdir "$folder"
  on_threads scan "$folder/scan" "$@"
  on_threads read "$folder/scan" --rounds "$rounds" $scholarly \
    --volume "$folder/volume" --page "$folder/page" > "$folder/printed"
  on_threads demo --rounds "$rounds" $scholarly "$@" | cmp - "$folder/printed"
}

# Takes the counts of threads to try, the rounds, and then the options of `scan`.
expect_same() {
  counts=$1
  rounds=$2
  shift 2
  run_into first 1 "$@"
  for count in $counts; do
    run_into again "$count" "$@"
    for file in scan volume page printed; do
      cmp first/$file again/$file || { echo "$*: $count threads differ from one"; exit 1; }
    done

    rm -r again
  done

  rm -r first
}

expect_same "1 2 3 64" 15

# Nothing here divides evenly into blocks, chunks or subsets.
expect_same "1 2 3 64" 15 --size 77 --slices 35 --angles 53 --photons 20000 --seed 5

# About half of these cells are doubtful.
expect_same "2 3 64" 15 --photons 8000

# Six slabs of two tiles are shared evenly by 2, 3 or 6 threads, and take turns on 4 or 5.
expect_same "2 3 4 5 6 7" 3 --size 131 --slices 83 --angles 101 --seed 2

# Five slabs of six tiles.
expect_same "2 3 4 5" 2 --size 259 --slices 65 --angles 195 --seed 3

# The most slabs that a scroll can have, which is 64.
expect_same "2 3 7 16 63 64 65" 3 --size 64 --slices 1024 --angles 48 --seed 4

# Every third angle gives the same too, whether the scan is in a file, in a pipe or the demo's own.
setup="--size 77 --slices 83 --angles 159 --photons 20000 --seed 5"
"$PROGRAM" scan scan $setup
"$PROGRAM" --threads 1 read scan --every 3 $scholarly > printed
grep -qxF "angles: 53 of 159" printed
for threads in 2 4 5 64; do
  on_threads read scan --every 3 $scholarly | cmp - printed
  cat scan | on_threads read /dev/stdin --every 3 $scholarly | cmp - printed
  on_threads demo $setup --every 3 $scholarly | cmp - printed
done
