#!/bin/sh
# Runs the script that --script prints, on a real file system, and surveys the result.
. "$(dirname "$0")/harness.sh"

survey_three() {
  "$PROGRAM" --pretend-separate -d red truck -d "blue drive" tent -d green truck "$@"
}

# Names that a shell might misread, and one that isn't UTF-8.
mkdir -p red/rex "blue drive/trike" green/rex elsewhere
number=0
for name in 'plain.jpg' "it's \$(touch hacked) *" '-rf' "$(printf 'two\nlines')" "$(printf 'bad\377')"; do
  number=$((number + 1))
  echo "photo $number" > "red/rex/$name"
done
echo horn > "blue drive/trike/horn.jpg"
echo 'another photo, with the same name' > green/rex/plain.jpg
ln -s ../red/rex "blue drive/rex"

before=$(ls -lR red green "blue drive")
expect_exit 1 survey_three --script
mv out elsewhere/copy.sh
[ "$before" = "$(ls -lR red green "blue drive")" ]
grep -q '^# At risk: 7 of 7 records' elsewhere/copy.sh

(cd elsewhere && sh copy.sh)
[ ! -e elsewhere/hacked ]
diff -r red/rex "blue drive/real-copies-1/rex"
expect_exit 0 survey_three
grep -q '^Safe: ' out
grep -Eq '^  rex +6 +0 +6 ' out

# A second run replaces nothing.
echo edited > "blue drive/real-copies-1/rex/plain.jpg"
expect_exit 1 sh elsewhere/copy.sh
grep -qx edited "blue drive/real-copies-1/rex/plain.jpg"

# One copy that fails doesn't stop the others, and leaves no file.
echo gone > red/rex/a.jpg
echo kept > red/rex/b.jpg
expect_exit 1 survey_three --script
mv out copy.sh
rm red/rex/a.jpg
expect_exit 1 sh copy.sh
grep -q 'not copied: .*a.jpg' errors
[ ! -e "blue drive/real-copies-3/rex/a.jpg" ]
grep -qx kept "blue drive/real-copies-3/rex/b.jpg"

# Nothing is copied to a folder that's no longer on its disk.
echo new > red/rex/c.jpg
expect_exit 1 survey_three --script
mv out copy.sh
mv "blue drive" unplugged
ln -s /proc "blue drive"
expect_exit 1 sh copy.sh
grep -q 'is not on the disk that was surveyed' errors
