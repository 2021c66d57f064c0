#!/bin/sh
# The built program, $PROGRAM, warns of a noisy reading of the tallest scroll.
set -eu

# Noise puts a sure J on this blank sheet, so it has to come with the warning.
"$PROGRAM" demo --slices 1024 --photons 8000 --text "" --seed 22 > out 2> err
grep -q "^scroll: warning: too many doubtful cells (2104 of 6819), " err
