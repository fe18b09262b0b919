#!/bin/sh
# A script that's stopped partway through a copy leaves no stump, and keeps the finished ones.
. "$(dirname "$0")/harness.sh"

# The signal comes when half of b.jpg has been written.
each_call='case "$program $3" in "cp "*/b.jpg)
  cp "$@" && truncate -s 3 "$3" && kill -s "$SIGNAL" "$SCRIPT"
  exit
esac'

for stop in HUP:129 INT:130 QUIT:131 TERM:143; do
  export SIGNAL="${stop%:*}"
  prepare red/rex/a.jpg red/rex/b.jpg red/rex/c.jpg
  run_wrapped
  expect "$SIGNAL:$code $(new_copies)" "$stop a.jpg"
done
