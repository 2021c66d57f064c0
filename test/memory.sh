#!/bin/sh
# The built program, $PROGRAM, never stores the projection matrix, or a scan's whole file unless
# it comes through a pipe.
#
# The matrix has up to two weights for each voxel of a slice in each view. Each limit here leaves
# less room than half of those would take at a byte each, with no indexes.
set -eu

if ! env time -f %M -o peak true 2> /dev/null; then
  echo "measuring memory takes GNU time" > "$SKIP_FILE"
  exit 0
fi

# Takes a limit in MiB, and then a command. Each thread has its own buffers, so their count is fixed.
expect_peak_under() {
  limit=$1
  shift
  env STET_CORES=2 time -f %M -o peak "$PROGRAM" "$@" > out
  peak=$(($(cat peak) / 1024))
  [ "$peak" -lt "$limit" ] || { echo "$*: took $peak MiB, and the limit is $limit"; exit 1; }
}

# The weights would take 128 MiB. The readings take 49, and so does their file.
many_angles="--size 256 --slices 32 --angles 1024"
expect_peak_under 32 scan saved $many_angles
expect_peak_under 85 read saved --rounds 2
expect_peak_under 100 demo --rounds 2 $many_angles

# The angles that --every keeps are copied a slab at a time, so the same limits hold.
expect_peak_under 85 read saved --rounds 2 --every 2
expect_peak_under 100 demo --rounds 2 --every 2 $many_angles

# A piped file is dropped once it's decoded, so the readings are held twice at most.
cat saved | expect_peak_under 130 read /dev/stdin --rounds 2
