#!/bin/sh
# Surveys 5,000 specimens whose folders all hold the same file.
set -eu

for drive in red blue; do
  seq 1 5000 | sed "s|^|$drive/MOR-|" | xargs mkdir -p
  for folder in "$drive"/*; do echo 'scale bar' > "$folder/scale.txt"; done
done

"$PROGRAM" --pretend-separate -d red truck -d blue tent --all > report
grep -q '^Safe: 1 record found' report
[ "$(grep -c '/scale.txt  10 B  2 copies  in truck and tent$' report)" = 5000 ]
