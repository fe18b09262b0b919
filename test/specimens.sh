#!/bin/sh
# Surveys 5,000 specimens whose folders all hold the same file.
. "$(dirname "$0")/harness.sh"

for drive in red blue; do
  seq 1 5000 | sed "s|^|$drive/MOR-|" | xargs mkdir -p
  for folder in "$drive"/*; do echo 'scale bar' > "$folder/scale.txt"; done
done

expect_exit 0 survey --all
grep -q '^Safe: 1 record found' out
[ "$(grep -c '/scale.txt  10 B  2 copies  in truck and tent$' out)" = 5000 ]
