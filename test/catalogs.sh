#!/bin/sh
# Makes and uses catalogs on a real file system, with odd names and a season's worth of files.
. "$(dirname "$0")/harness.sh"

# Prints one section of a report, with blue for [blue], however its columns are padded.
section() { sed -n "/^$2\$/,/^\$/p" "$1" | sed 's/\[blue\]/blue/' | tr -s ' '; }

mkdir -p red/rex blue/rex
touch red/.drive-red blue/.drive-blue
awk 'BEGIN {
  for (n = 0; n < 40000; n++) {
    name = (n % 2 ? "red" : "blue") "/rex/" int(n / 2) ".jpg"
    print int(n / 2) > name
    close(name)
  }
}'

for name in 'new\nline' 'a\ttab' '"double"' "it's" 'é' 'bad\377'; do
  printf '%s\n' "$name" > "blue/rex/$(printf "$name")"
done

before=$(date -u '+%F %R')
"$PROGRAM" --make-catalog blue > blue.cat
after=$(date -u '+%F %R')
iconv -f UTF-8 -t UTF-8 blue.cat > /dev/null

expect_exit 1 survey
mv out plugged
mv blue elsewhere
expect_exit 1 "$PROGRAM" --drive red truck --catalog blue.cat tent
mv out away
grep -q '^At risk: 6 of 20,006 records' plugged
grep -q '^At risk: 6 of 20,006 records' away
grep -q '^Waiting: 6 records are' away
[ "$(grep -c '^Only a trial' away)" = 0 ]
made=$(sed -n 's/^Away: \[blue\], cataloged \(.*\) UTC\.$/\1/p' away)
printf '%s\n' "$before" "$made" "$after" | sort -c
for title in 'If one place is lost' 'Records at risk'; do
  [ -n "$(section away "$title")" ]
  [ "$(section away "$title")" = "$(section plugged "$title")" ]
done

# Of the photographs whose numbers end in 0 or 1, the first are deleted and the others grow.
rm elsewhere/rex/*0.jpg
for photo in elsewhere/rex/*1.jpg; do echo more >> "$photo"; done
expect_exit 1 "$PROGRAM" --drive elsewhere tent --catalog blue.cat tent
grep -q '^Unaccounted for: 2,000 records are gone' out

# The limits in package.stet let links be followed within a drive that's being cataloged, and let a
# catalog be kept on a drive.
mkdir green
touch green/.drive-green
echo skull > green/skull.jpg
ln -s "$PWD/green/skull.jpg" green/best.jpg
ln -s ../red/rex/1.jpg green/stray.jpg
"$PROGRAM" --make-catalog green > red/green.cat 2> /dev/null
ln -s green.cat red/latest.cat
expect_exit 1 "$PROGRAM" --drive red truck --catalog red/latest.cat jeep
grep -q '^Unaccounted for: 1 link leads' out
grep -q '\[green\]/stray.jpg .* leads to nothing' out

# The README's command keeps the old catalog if the drive is away.
renew_catalog() { "$PROGRAM" --make-catalog red > red.new && mv red.new red.cat; }
renew_catalog
cp red.cat saved.cat
mv red unplugged
expect_exit 2 renew_catalog
cmp red.cat saved.cat
expect_exit 1 "$PROGRAM" --catalog red.cat truck

# Something else is refused without being read to its end.
truncate -s 100G scan.raw
expect_exit 2 "$PROGRAM" --catalog scan.raw tent
[ ! -s out ]
grep -q "scan.raw isn't a whole catalog" errors
