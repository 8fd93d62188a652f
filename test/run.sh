#!/bin/sh
# Tests the output and exit codes of the built program, $PROGRAM. It runs in an empty folder.
set -eu

# Runs a command, saves what it prints in the files out and err, and checks its exit code.
expect_exit() {
  expected_code=$1
  shift
  code=0
  "$@" > out 2> err || code=$?
  if [ "$code" != "$expected_code" ]; then
    echo "$*: expected exit code $expected_code, but got $code: $(cat err)"
    exit 1
  fi
}

expect_text() {
  grep -qF -- "$2" "$1" || { echo "expected '$2' in $1, but got: $(cat "$1")"; exit 1; }
}

mkdir photos finds
{ printf 'P5\n64 64\n255\n'; head -c 4096 /dev/zero | tr '\0' 'Z'; } > photos/dig.pgm
printf 'SF 1042\n\377\000' > note

expect_exit 0 "$PROGRAM" embed --note-file note photos/dig.pgm finds/marked.pgm
expect_text out 'embedded 10 bytes at threshold 1'
expect_exit 1 cmp photos/dig.pgm finds/marked.pgm
expect_exit 0 "$PROGRAM" extract finds/marked.pgm --restore back.pgm
cmp note out
cmp photos/dig.pgm back.pgm

# A note that's typed in Latin-1 isn't UTF-8, and still has to come back as it was.
printf 'tess\351ra' > typed
expect_exit 0 "$PROGRAM" embed photos/dig.pgm typed.pgm --note "$(cat typed)"
expect_exit 0 "$PROGRAM" extract typed.pgm
cmp typed out

expect_exit 1 "$PROGRAM" embed photos/dig.pgm full.pgm --note-file photos/dig.pgm
expect_text err 'room for 232'
test ! -e full.pgm

expect_exit 1 "$PROGRAM" extract photos/dig.pgm
expect_text err 'it holds no note'

expect_exit 2 "$PROGRAM" extract missing
expect_text err 'no such file or folder'

expect_exit 3 "$PROGRAM" embed photos/dig.pgm photos/dig.pgm --note x
expect_text err 'already exists'
cmp photos/dig.pgm back.pgm

# Marked pictures are kept for decades, so the format mustn't drift. This one was marked by a
# separate implementation, and has both kinds of flag. Don't regenerate it.
samples=$(dirname "$0")/samples
expect_exit 0 "$PROGRAM" extract "$samples/sherd-marked.pgm" --restore sherd.pgm
cmp "$samples/sherd.txt" out
cmp "$samples/sherd.pgm" sherd.pgm

# This is the same in today's format, with its signature and checksum worked out separately too.
expect_exit 0 "$PROGRAM" extract "$samples/sherd-marked-pn2.pgm" --restore sherd-pn2.pgm
cmp "$samples/sherd.txt" out
cmp "$samples/sherd.pgm" sherd-pn2.pgm
expect_exit 0 "$PROGRAM" embed sherd.pgm sherd-marked.pgm --note-file "$samples/sherd.txt"
cmp "$samples/sherd-marked-pn2.pgm" sherd-marked.pgm

# A separate implementation marked this 16-bit TIFF too. It's big-endian, with zero as white, and
# has both kinds of flag. Don't regenerate it.
expect_exit 0 "$PROGRAM" extract "$samples/deep-marked.tif" --restore deep.tif
test "$(cat out)" = 'SF 1042'
cmp "$samples/deep.tif" deep.tif
expect_exit 0 "$PROGRAM" embed deep.tif deep-marked.tif --note 'SF 1042'
cmp "$samples/deep-marked.tif" deep-marked.tif

# Replacing a note gives what marking the original would. The limits have to find the two files
# wherever the flag stands.
expect_exit 0 "$PROGRAM" embed --replace "$samples/sherd-marked.pgm" finds/renewed.pgm \
  --note-file "$samples/sherd.txt"
expect_text out 'removed a note of 78 bytes'
cmp "$samples/sherd-marked-pn2.pgm" finds/renewed.pgm
expect_exit 0 "$PROGRAM" embed "$samples/deep-marked.tif" --replace finds/renewed.tif \
  --note 'SF 1042'
cmp "$samples/deep-marked.tif" finds/renewed.tif
expect_exit 2 "$PROGRAM" embed --replace --replace sherd.pgm twice.pgm --note x
expect_text err '--replace was given twice'

# A picture's shape is part of the evidence, so the same pixels in other rows are an edit.
expect_exit 0 "$PROGRAM" embed "$samples/sherd.pgm" upright.pgm --note 'SF 1042'
{ printf 'P5\n48 72\n255\n'; tail -c 3456 upright.pgm; } > turned.pgm
expect_exit 1 "$PROGRAM" extract turned.pgm --restore scrambled.pgm
expect_text err 'it has been altered since it was marked'
test ! -s out
test ! -e scrambled.pgm

# A picture can come through a pipe, however its first bytes are split.
trickle() {
  for at in 0 1 2 3 4 5 6 7 8 9 10 11 12 13 14 15; do
    dd if="$1" bs=1 skip="$at" count=1 2> /dev/null
    sleep 0.02
  done
  tail -c +17 "$1"
}
trickle sherd.pgm | expect_exit 0 "$PROGRAM" embed /dev/stdin piped.pgm --note 'SF 1042'
cmp upright.pgm piped.pgm
trickle deep-marked.tif | expect_exit 0 "$PROGRAM" extract /dev/stdin --restore piped.tif
cmp deep.tif piped.tif
{ printf 'P5\n0 72\n255\n'; tail -c 3456 upright.pgm; } > flat.pgm
trickle flat.pgm | expect_exit 1 "$PROGRAM" extract /dev/stdin
expect_text err 'it has been altered since it was marked'

# A copy is made to be passed on, so it doesn't take its source's permissions.
umask 022
chmod 600 sherd.pgm upright.pgm
expect_exit 0 "$PROGRAM" embed sherd.pgm shared-marked.pgm --note x
expect_exit 0 "$PROGRAM" extract upright.pgm --restore shared-original.pgm
test "$(ls -l shared-marked.pgm shared-original.pgm | grep -c '^-rw-r--r--')" = 2

expect_exit 0 "$PROGRAM" --help
expect_text out usage
