#!/bin/sh
# Reads the widest scroll, written nearly to its core, with the built program, $PROGRAM.
set -eu

text=$(yes "SPHINX OF BLACK QUARTZ JUDGE MY VOW" | head -n 170 | tr '\n' ' ' | sed 's/ $//')
"$PROGRAM" demo --size 1024 --slices 32 --angles 1024 --photons 20000000 --rounds 6 --text "$text" \
  | grep -xF "text: $text" > /dev/null
echo "every word was read"
