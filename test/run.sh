#!/bin/sh
# Tests the output and exit codes of the built program.
. "$(dirname "$0")/harness.sh"

mkdir -p red/rex blue/rex
echo skull > red/rex/skull.jpg
ln -s ../../red/rex/skull.jpg blue/rex/skull.jpg
ln red/rex/skull.jpg blue/rex/hard.jpg
ln -s . blue/loop
mkfifo blue/rex/pipe
expect_exit 1 survey
expect_text out 'At risk: 1 of 1 record'
expect_text out 'only a link to ../../red/rex/skull.jpg'
expect_text out 'only a hard link to red/rex/skull.jpg'
expect_text out 'not a regular file'

cp red/rex/skull.jpg blue/rex/IMG_1.jpg
expect_exit 0 survey

# The limits in package.stet let a link cross to another drive, even by way of a folder outside.
mkdir laptop
ln -s red alias
ln -s ../alias/rex laptop/rex
odd_name=$(printf 'bad\377\\..')
cp red/rex/skull.jpg "red/$odd_name"
ln -s "../red/$odd_name" "blue/$odd_name"
ln -s "$PWD/red/rex/skull.jpg" blue/best.jpg
ln -s best.jpg blue/again.jpg
ln -s ../red blue/all
ln -s ../laptop/rex/skull.jpg blue/round.jpg
expect_exit 0 survey
[ ! -s errors ]
expect_exit 0 "$PROGRAM" --pretend-separate -d alias truck -d blue/ tent

# These are stray, though two end at other names for the file that was surveyed.
mkdir red/.Trash-1000
ln red/rex/skull.jpg red/.Trash-1000/skull.jpg
ln red/rex/skull.jpg laptop/skull.jpg
ln -s ../red/.Trash-1000/skull.jpg blue/trash.jpg
ln -s ../laptop/skull.jpg blue/laptop.jpg
ln -s ../red/gone/../rex/skull.jpg blue/gone.jpg
ln -s ../red/rex/skull.jpg/ blue/slash.jpg
ln -s self blue/self
ln -s rex/pipe blue/pipe
expect_exit 1 survey
expect_text out 'At risk: 0 of 1 record'
expect_text out 'Unaccounted for: 6 links lead to nothing that was surveyed.'
expect_text out 'only a link to ../laptop/skull.jpg, which leads to nothing that was surveyed'
expect_exit 1 survey --script
expect_text out '# Unaccounted for: 6 links'
expect_exit 1 survey --drive laptop jeep
expect_text out 'Unaccounted for: 5 links'

expect_exit 2 "$PROGRAM" --drive red truck --drive blue tent
expect_text errors 'are on one disk'

mkdir bare
expect_exit 2 "$PROGRAM" --drive bare truck
expect_text errors 'bare is empty. Is the drive plugged in?'

expect_exit 2 "$PROGRAM" --drive missing truck
expect_text errors 'no such file or folder'

expect_exit 0 "$PROGRAM" --help
expect_text out usage
