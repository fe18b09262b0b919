#!/bin/sh
# Surveys a season's worth of files, and one that's over 4 GiB.
. "$(dirname "$0")/harness.sh"

# 20,000 records that begin alike, as one camera's photographs do. Half have a backup, and a tenth
# of the rest have a shortened one.
mkdir red blue
for specimen in $(seq 1 200); do mkdir "red/MOR-$specimen" "blue/MOR-$specimen"; done
awk 'BEGIN {
  header = sprintf("%600s", "")
  for (n = 0; n < 20000; n++) {
    name = "MOR-" (n % 200 + 1) "/" n ".jpg"
    photo = header n " of the season"
    printf "%s", photo > ("red/" name)
    close("red/" name)
    if (n % 2 == 0) printf "%s", photo > ("blue/" name)
    if (n % 20 == 1) printf "%s", header n " of" > ("blue/" name)
    close("blue/" name)
  }
}'

truncate -s 4294967300 red/MOR-1/scan.raw
truncate -s 1000000 blue/MOR-1/scan.raw

# Each specimen has an empty photograph, a marker, and a deleted photograph in a trash of its own.
for folder in blue/MOR-*; do
  : > "$folder/empty.jpg"
  : > "$folder/.nomedia"
  mkdir -p "$folder/.local/share/Trash"
  echo deleted > "$folder/.local/share/Trash/old.jpg"
done

# A link to each of ten specimens' photographs, and to each one's backup. Four have none.
mkdir blue/best red/backups
for specimen in $(seq 1 10); do
  (cd blue/best && ln -s ../../red/MOR-"$specimen"/*.jpg .)
  for photo in red/MOR-"$specimen"/*.jpg; do echo "../../blue/${photo#red/}"; done |
    xargs ln -s -t red/backups
done

expect_exit 1 survey
grep -q '^At risk: 10,001 of 20,001 records' out
grep -q '^Unaccounted for: 400 links lead' out
grep -q '^Unaccounted for: 200 files are empty' out
[ "$(grep -c '/Trash/  *trash, or' out)" = 200 ]
[ "$(grep -c ' only a link to ' out)" = 2000 ]
grep -q 'shortened: 1,000,000 of the 4,294,967,300 bytes' out
[ "$(grep -c ' shortened: ' out)" = 1001 ]

# With --same-paths, just the copies whose paths hold shortened files go into a new folder.
expect_exit 1 survey --same-paths --script
expect "$(grep -c '^copy_in_place ' out) $(grep -c '^copy ' out)" '9000 1001'
