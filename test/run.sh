#!/bin/sh
# Tries the built program, $PROGRAM, on real files. It runs in an empty folder.
set -eu

# Runs the program, saves what it prints in the files out and err, and checks its exit code.
expect_exit() {
  expected_code=$1
  shift
  code=0
  "$PROGRAM" "$@" > out 2> err || code=$?
  if [ "$code" != "$expected_code" ]; then
    echo "$*: expected exit code $expected_code, but got $code: $(cat err)"
    exit 1
  fi
}

mkdir art
printf 'P5 5 1 255\nAA_AA' > original
printf 'P5 5 1 255\nAKKKA' > blurred

# A canvas in another folder is filtered, and keeps its permissions.
cp original art/c.pgm
chmod 640 art/c.pgm
expect_exit 0 apply art/c.pgm blur:1 --tile 2
cmp blurred art/c.pgm
[ -n "$(find art/c.pgm -perm 640)" ]

# A link is refused, and stays a link.
ln -s art/c.pgm link.pgm
expect_exit 1 apply link.pgm invert
[ -L link.pgm ]
cmp blurred art/c.pgm

# So is a work folder that's a link, and the folder that it leads to is left alone.
mkdir letters
echo 'Dear Ann' > letters/draft
cp original sent.pgm
ln -s letters sent.pgm.tilejob
expect_exit 1 undo sent.pgm
expect_exit 1 apply sent.pgm invert
[ "$(ls letters)" = draft ]
grep -q Ann letters/draft

# The record of the old pixels is as private as the canvas, and brings them back.
[ -n "$(find art/c.pgm.tilejob/undo-1 -perm 640)" ]
expect_exit 0 undo art/c.pgm
cmp original art/c.pgm
[ -z "$(ls art/c.pgm.tilejob)" ]

expect_exit 2 apply art/c.pgm smudge
expect_exit 0 --help
