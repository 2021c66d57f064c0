#!/bin/sh
# Reads 900 tall scrolls with the built program, $PROGRAM. Each has a letter alone on every other
# line, and every cell has to be the written sign, or a ? that has it as a candidate.
set -eu

for letter in Y I L; do
  text=$(yes "$letter NEVERTHELESS" | head -n 20)
  cells=$(yes "${letter}____________NEVERTHELESS_" | head -n 20 | tr -d '\n')
  for seed in $(seq 300); do
    printed=$("$PROGRAM" demo --slices 200 --seed "$seed" --text "$text" --edition --try "1.1.1=$cells")
    case $printed in
      *": sure" | *": best fit" | *": possible") ;;
      *) echo "$letter, seed $seed: ${printed##*: }"; exit 1 ;;
    esac

    # The text fills four columns, and the rest of the sheet is blank.
    if echo "$printed" | grep -E '^(line ([5-9]|[0-9]{2})\..*: .*[A-Z]|doubt ([5-9]|[0-9]{2})\.[^_]*$)'; then
      echo "$letter, seed $seed: a blank was ruled out"
      exit 1
    fi
  done
done

echo "every cell was read"
