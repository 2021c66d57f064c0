#!/bin/sh
# Runs the built program, $PROGRAM, with each extent at its limit, and times the usual size.
set -eu
. "$(dirname "$0")/helpers.sh"

start=$(date +%s)
"$PROGRAM" --threads 1 > out
seconds=$(($(date +%s) - start))
[ $seconds -le 20 ] || fail "the usual scroll took $seconds s on one thread"

# Prints a sentence this many times.
sentences() { yes "SPHINX OF BLACK QUARTZ JUDGE MY VOW" | head -n "$1" | tr '\n' ' ' | sed 's/ $//'; }

expect_read_back "$(sentences 14)" --size 64 --slices 1024
expect_read_back "$(sentences 4)" --angles 1024 --rounds 2
expect_read_back "$(sentences 14)" --size 64 --slices 1024 --angles 1024 --every 8
expect_read_back "$(sentences 20)" --size 256 --angles 200

# One word runs on through two columns of the most lines, which is 56, and is proposed whole.
word=$(yes ABCDEFGHIJKLMNOPQRSTUVWXYZ | head -n 56 | tr -d '\n')
"$PROGRAM" demo --size 88 --slices 1024 --text "$word" --edition --try "1.1.1=$word" > out
[ "$(sed -n 's/^line .*: //p' out | tr -d '\n')" = "$word" ]
[ "$(tail -n 2 out)" = "line 2.56: NOPQRSTUVWXYZ
try 1.1.1=$word: sure" ]

# The widest scroll takes too long to read here, so slow/widest.sh does that.
"$PROGRAM" scan saved --size 1024 --slices 30 --angles 4
code=0
"$PROGRAM" read saved --rounds 1 --volume volume 2> err || code=$?
[ $code = 1 ] || fail "four angles shouldn't be readable, but the exit code was $code"
[ "$(wc -c < volume)" -gt $((2 * 1024 * 1024 * 30)) ]
