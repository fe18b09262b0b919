#!/bin/sh
# Runs the script that --script prints, on files whose sizes change after the survey.
set -eu

fails() { if "$@"; then echo "should have failed: $*"; exit 1; fi; }
copies() { find blue/real-copies-1 -type f | sed 's|.*/rex/||' | sort | xargs; }
changed="not copied, since its size has changed: $(pwd -P)/red/rex"

mkdir -p red/rex blue/rex
echo skull | tee red/rex/skull.jpg > blue/rex/skull.jpg
for name in a b c; do echo "pic $name" > "red/rex/$name.jpg"; done
fails "$PROGRAM" --pretend-separate -d red truck -d blue tent --script > copy.sh

# Runs the script afresh, and checks its exit code.
expect_exit() {
  rm -rf blue/real-copies-1
  code=0
  sh copy.sh 2> errors || code=$?
  [ "$code" = "$1" ] || { echo "expected exit code $1, but got $code: $(cat errors)"; exit 1; }
}

truncate -s 3 red/rex/a.jpg
truncate -s 7 red/rex/b.jpg
expect_exit 1
[ "$(cat errors)" = "$(printf '%s\n' "$changed/a.jpg" "$changed/b.jpg")" ]
[ "$(copies)" = c.jpg ]
