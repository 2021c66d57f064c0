#!/bin/sh
# The built program, $PROGRAM, refuses to use one file for two things, and then changes nothing.
set -eu

small="--size 64 --slices 30 --angles 48"
"$PROGRAM" scan scan $small
mkdir work work/below
ln -s work folder_link
ln -s work/n link
ln -s ../link work/link_to_link

# Takes a message, and then a command whose standard output is as the caller set it.
expect_refused() {
  message=$1
  shift
  before=$(ls -liR --full-time work)
  code=0
  "$PROGRAM" "$@" 2> err || code=$?
  [ $code = 2 ] && [ "$(cat err)" = "scroll: $message" ] \
    || { echo "$*: gave exit code $code, and said: $(cat err)" >&2; exit 1; }
  [ "$(ls -liR --full-time work)" = "$before" ] || { echo "$*: changed a file" >&2; exit 1; }
}

names="work/n ./work//n $PWD/work/n work/below/../n folder_link/n link work/link_to_link"
for volume in $names; do
  for page in $names; do
    for source in "read scan" "demo $small"; do
      expect_refused "the scan, --volume and --page have to be different files" \
        $source --volume "$volume" --page "$page"
    done
  done
done

words="--volume and --page can't replace the file that the words go to"
expect_refused "$words" read scan --page work/n > work/n
