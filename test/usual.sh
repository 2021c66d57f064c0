#!/bin/sh
# Reads scrolls of the usual size with the built program, $PROGRAM.
set -eu
. "$(dirname "$0")/helpers.sh"

expect_words "THE GODS ARE NOT TO BE FEARED AND DEATH IS NOT TO BE DREADED \
WHAT IS GOOD IS EASY TO GET AND WHAT IS TERRIBLE IS EASY TO BEAR \
NOTHING IS ENOUGH FOR ONE TO WHOM ENOUGH IS LITTLE"

# These have to be the same on every machine. If an edit changes them, say so in its commit, since
# earlier reconstructions can then no longer be repeated.
grep -xF "volume: 0be7eb2833236fa7077f8c9ef6b221b517d91c654af7b63f3949a0254cbe3ed0" out
grep -xF "page: 53c16472199bebe1eadca042bd00f09846285f4d48fd84c8d8c5483042f6ac86" out

pangrams="THE QUICK BROWN FOX JUMPS OVER THE LAZY DOG PACK MY BOX WITH FIVE DOZEN LIQUOR JUGS \
SPHINX OF BLACK QUARTZ JUDGE MY VOW HOW VEXINGLY QUICK DAFT ZEBRAS JUMP"
for seed in 1 2 3 4 5 6 7 8; do
  expect_read_back "$pangrams" --seed $seed
done

# A blank sheet isn't given words.
expect_read_back ""
