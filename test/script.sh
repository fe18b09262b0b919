#!/bin/sh
# Runs the script that --script prints, on a real file system, and surveys the result.
set -eu

survey() { "$PROGRAM" --pretend-separate -d red truck -d "blue drive" tent -d green truck "$@"; }
fails() { if "$@"; then echo "should have failed: $*"; exit 1; fi; }

# Names that a shell might misread, and one that isn't UTF-8.
mkdir -p red/rex "blue drive/trike" green/rex elsewhere
number=0
for name in 'plain.jpg' "it's \$(touch hacked) *" '-rf' "$(printf 'two\nlines')" "$(printf 'bad\377')"; do
  number=$((number + 1))
  echo "photo $number" > "red/rex/$name"
done
echo horn > "blue drive/trike/horn.jpg"
echo 'another photo, with the same name' > green/rex/plain.jpg
ln -s ../red/rex "blue drive/rex"

before=$(ls -lR red green "blue drive")
fails survey --script > elsewhere/copy.sh
[ "$before" = "$(ls -lR red green "blue drive")" ]
grep -q '^# At risk: 7 of 7 records' elsewhere/copy.sh

(cd elsewhere && sh copy.sh)
[ ! -e elsewhere/hacked ]
diff -r red/rex "blue drive/real-copies-1/rex"
survey > report
grep -q '^Safe: ' report
grep -Eq '^  rex +6 +0 +6 ' report

# A second run replaces nothing.
echo edited > "blue drive/real-copies-1/rex/plain.jpg"
fails sh elsewhere/copy.sh 2> errors
grep -qx edited "blue drive/real-copies-1/rex/plain.jpg"

# One copy that fails doesn't stop the others, and leaves no file.
echo gone > red/rex/a.jpg
echo kept > red/rex/b.jpg
fails survey --script > copy.sh
rm red/rex/a.jpg
fails sh copy.sh 2> errors
grep -q 'not copied: .*a.jpg' errors
[ ! -e "blue drive/real-copies-3/rex/a.jpg" ]
grep -qx kept "blue drive/real-copies-3/rex/b.jpg"

# Nothing is copied to a folder that's no longer on its disk.
echo new > red/rex/c.jpg
fails survey --script > copy.sh
mv "blue drive" unplugged
ln -s /proc "blue drive"
fails sh copy.sh 2> errors
grep -q 'is not on the disk that was surveyed' errors
