# What the scripts share. The built program is $PROGRAM. This file has no #! line, so that it isn't
# run as a test.

small="--size 64 --slices 30 --angles 48"

same_file="the scan, --volume and --page have to be different files"
words_file="--volume and --page can't replace the file that the words go to"

fail() {
  echo "$*" >&2
  exit 1
}

# Takes the words, and then a command that has to read them. What it printed is left in `out`, and
# its warnings in `err`.
expect_words() {
  words=$1
  shift
  "$PROGRAM" "$@" > out 2> err || fail "$*: failed, and said: $(cat err)"
  grep -qxF "text: $words" out || fail "$*: the words differ: $(grep text: out)"
}

# Takes a text to write, and then other options of `demo`.
expect_read_back() { expect_words "$1" demo --text "$@"; }

# Takes a message, and then a command that has to be refused with just that. Its standard input and
# output are as the caller set them.
expect_refused() {
  message=$1
  shift
  code=0
  "$PROGRAM" "$@" 2> err || code=$?
  [ $code = 2 ] && echo "scroll: $message" | cmp -s - err \
    || fail "$*: gave exit code $code, and said: $(cat err)"
}

# A saved scan's envelope is a mark before it, "SCROLL 2" and a newline, and a checksum after it.
mark_bytes=9
checksum_bytes=8

# Prints the scan in this file bare, as earlier versions saved it.
without_envelope() {
  head -c $(($(wc -c < "$1") - checksum_bytes)) "$1" | tail -c +$((mark_bytes + 1))
}
