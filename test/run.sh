#!/bin/sh
# Tests the output and exit codes of the built program, $PROGRAM. It runs in an empty folder.
set -eu

# Runs a command, saves what it prints in the files out and err, and checks its exit code.
expect_exit() {
  expected_code=$1
  shift
  code=0
  "$@" > out 2> err || code=$?
  if [ "$code" != "$expected_code" ]; then
    echo "$*: expected exit code $expected_code, but got $code: $(cat err)"
    exit 1
  fi
}

expect_text() {
  grep -qF -- "$2" "$1" || { echo "expected '$2' in $1, but got: $(cat "$1")"; exit 1; }
}

# A test can't mount disks, so its drives are folders on one.
survey() { "$PROGRAM" --pretend-separate --drive red truck --drive blue tent "$@"; }

mkdir -p red/rex blue/rex
echo skull > red/rex/skull.jpg
ln -s ../../red/rex/skull.jpg blue/rex/skull.jpg
ln red/rex/skull.jpg blue/rex/hard.jpg
ln -s . blue/loop
mkfifo blue/rex/pipe
expect_exit 1 survey
expect_text out 'At risk: 1 of 1 record'
expect_text out 'only a link to ../../red/rex/skull.jpg'
expect_text out 'only a hard link to red/rex/skull.jpg'
expect_text out 'not a regular file'

cp red/rex/skull.jpg blue/rex/IMG_1.jpg
expect_exit 0 survey

expect_exit 2 "$PROGRAM" --drive red truck --drive blue tent
expect_text err 'are on one disk'

expect_exit 2 "$PROGRAM" --drive missing truck
expect_text err 'no such file or folder'

expect_exit 0 "$PROGRAM" --help
expect_text out usage
