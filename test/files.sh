#!/bin/sh
# The built program, $PROGRAM, refuses to use one file for two things, and then changes nothing.
set -eu

small="--size 64 --slices 30 --angles 48"
"$PROGRAM" scan scan $small
mkdir work work/below
ln -s work folder_link
ln -s work/n link
ln -s ../link work/link_to_link

# Takes a message, and then a command whose standard output is as the caller set it.
expect_refused() {
  message=$1
  shift
  before=$(ls -liR --full-time work)
  code=0
  "$PROGRAM" "$@" 2> err || code=$?
  [ $code = 2 ] && [ "$(cat err)" = "scroll: $message" ] \
    || { echo "$*: gave exit code $code, and said: $(cat err)" >&2; exit 1; }
  [ "$(ls -liR --full-time work)" = "$before" ] || { echo "$*: changed a file" >&2; exit 1; }
}

names="work/n ./work//n $PWD/work/n work/below/../n folder_link/n"
links="link work/link_to_link"
for volume in $names $links; do
  for page in $names $links; do
    for source in "read scan" "demo $small"; do
      expect_refused "the scan, --volume and --page have to be different files" \
        $source --volume "$volume" --page "$page"
    done
  done
done

words="--volume and --page can't replace the file that the words go to"
expect_refused "$words" read scan --page work/n > work/n

echo "earlier words" > work/n
ln work/n hard_link
for name in $names hard_link; do
  for source in "read scan" "demo $small"; do
    expect_refused "$words" $source --volume "$name" --page work/other >> work/n
    expect_refused "$words" $source --volume work/other --page "$name" >> work/n
  done
done

# That's the last fault to be looked for.
expect_refused "--every has to divide the scan's angles (48)" \
  read scan --every 5 --page work/n >> work/n

# By the stream's own name or a symbolic link, a picture replaces nothing, and the words follow it.
"$PROGRAM" read scan --volume volume --page page > printed
ln -s /dev/stdout stream_link
mkfifo pipe
for picture in volume page; do
  cat $picture printed > both
  for name in /dev/stdout /dev/fd/1 /proc/self/fd/1 stream_link $links; do
    "$PROGRAM" read scan --$picture $name > work/n
    cmp work/n both
    "$PROGRAM" read scan --$picture $name >> work/n
    cat both both | cmp - work/n
  done

  # Nor does one that goes to the same pipe or device as the words.
  timeout 60 cat pipe > out &
  "$PROGRAM" read scan --$picture pipe > pipe
  wait $!
  cmp out both
  "$PROGRAM" read scan --$picture /dev/null > /dev/null
done
