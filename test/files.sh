#!/bin/sh
# The built program, $PROGRAM, refuses to use one file for two things, and then changes nothing.
set -eu
. "$(dirname "$0")/helpers.sh"

"$PROGRAM" scan scan $small
mkdir work work/below
ln -s work folder_link
ln -s work/n link
ln -s ../link work/link_to_link

# Takes the same as `expect_refused`.
expect_nothing_changed() {
  before=$(ls -liR --full-time work)
  expect_refused "$@"
  [ "$(ls -liR --full-time work)" = "$before" ] || fail "$*: changed a file"
}

names="work/n ./work//n $PWD/work/n work/below/../n folder_link/n"
links="link work/link_to_link"
for volume in $names $links; do
  for page in $names $links; do
    for source in "read scan" "demo $small"; do
      expect_nothing_changed "$same_file" $source --volume "$volume" --page "$page"
    done
  done
done

expect_nothing_changed "$words_file" read scan --page work/n > work/n

echo "earlier words" > work/n
ln work/n hard_link
for name in $names hard_link; do
  for source in "read scan" "demo $small"; do
    expect_nothing_changed "$words_file" $source --volume "$name" --page work/other >> work/n
    expect_nothing_changed "$words_file" $source --volume work/other --page "$name" >> work/n
  done
done

# A bad --every is refused before that.
expect_nothing_changed "--every has to divide the scan's angles (48)" \
  read scan --every 5 --page work/n >> work/n
