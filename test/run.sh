#!/bin/sh
# Reads scrolls of the usual size with the built program, $PROGRAM.
set -eu

expect_words() {
  expected=$1
  shift
  "$PROGRAM" "$@" > out
  grep -qxF "text: $expected" out || { echo "$*: expected '$expected'"; grep text: out; exit 1; }
}

expect_words "THE GODS ARE NOT TO BE FEARED AND DEATH IS NOT TO BE DREADED \
WHAT IS GOOD IS EASY TO GET AND WHAT IS TERRIBLE IS EASY TO BEAR \
NOTHING IS ENOUGH FOR ONE TO WHOM ENOUGH IS LITTLE"

pangrams="THE QUICK BROWN FOX JUMPS OVER THE LAZY DOG PACK MY BOX WITH FIVE DOZEN LIQUOR JUGS \
SPHINX OF BLACK QUARTZ JUDGE MY VOW HOW VEXINGLY QUICK DAFT ZEBRAS JUMP"
for seed in 1 2 3 4 5 6 7 8; do
  expect_words "$pangrams" demo --seed $seed --text "$pangrams"
done

# A blank sheet isn't given words.
expect_words "" demo --text ""
