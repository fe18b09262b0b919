#!/bin/sh
# Runs the script that --same-paths --script prints, on a real file system.
set -eu

survey() { "$PROGRAM" --pretend-separate -d red truck -d blue tent --same-paths "$@"; }
files() { find red blue ! -type d ! -name skull.jpg | LC_ALL=C sort | xargs; }
here=$(pwd -P)

# Starts afresh, with a skull on both drives and a different photograph at each of these paths.
prepare() {
  rm -rf red blue
  mkdir -p red/rex blue/rex
  echo skull | tee red/rex/skull.jpg > blue/rex/skull.jpg
  number=0
  for path in "$@"; do
    number=$((number + 1))
    mkdir -p "${path%/*}"
    echo "pic $number" > "$path"
    touch -d 2026-06-01 "$path"
  done

  survey --script > copy.sh || [ $? = 1 ]
}

expect_exit() {
  code=0
  sh copy.sh 2> errors || code=$?
  [ "$code" = "$1" ] || { echo "expected exit code $1, but got $code: $(cat errors)"; exit 1; }
}

prepare red/rex/tooth.jpg
expect_exit 0
[ "$(files) $(ls -A blue)" = 'blue/rex/tooth.jpg red/rex/tooth.jpg rex' ]
cmp red/rex/tooth.jpg blue/rex/tooth.jpg
[ "$(stat -c %y red/rex/tooth.jpg)" = "$(stat -c %y blue/rex/tooth.jpg)" ]
before=$(ls -lR --full-time red blue)
survey --script > copy.sh
grep -q '^# Safe: 2 records' copy.sh
expect_exit 0
[ "$before" = "$(ls -lR --full-time red blue)" ]

# Missing folders are made, even with names that a shell might misread.
prepare red/map.jpg red/trike/june/day2/horn.jpg blue/rex/femur.jpg \
  "red/it's \$(touch hacked) */-rf" "$(printf 'red/two\nlines/bad\377')"
expect_exit 0
diff -r red blue
[ ! -e hacked ]
survey | grep -q '^Safe: 6 records'

prepare red/rex/jaw.jpg red/rex/tooth.jpg
echo >> red/rex/jaw.jpg
expect_exit 1
[ "$(cat errors)" = "not copied, since its size has changed: $here/red/rex/jaw.jpg" ]
[ "$(files)" = 'blue/rex/tooth.jpg red/rex/jaw.jpg red/rex/tooth.jpg' ]

prepare red/rex/tooth.jpg
rm -r blue
ln -s /proc blue
expect_exit 1
[ "$(cat errors)" = "$here/blue is not on the disk that was surveyed" ]
