#!/bin/sh
# Runs the script that --same-paths --script prints, on a real file system.
. "$(dirname "$0")/harness.sh"

option=--same-paths
files() { find red blue ! -type d ! -name skull.jpg | LC_ALL=C sort | xargs; }

prepare red/rex/tooth.jpg
expect_exit 0 sh copy.sh
[ "$(files) $(ls -A blue)" = 'blue/rex/tooth.jpg red/rex/tooth.jpg rex' ]
cmp red/rex/tooth.jpg blue/rex/tooth.jpg
[ "$(stat -c %y red/rex/tooth.jpg)" = "$(stat -c %y blue/rex/tooth.jpg)" ]
before=$(ls -lR --full-time red blue)
survey --script > copy.sh
grep -q '^# Safe: 2 records' copy.sh
expect_exit 0 sh copy.sh
[ "$before" = "$(ls -lR --full-time red blue)" ]

# Missing folders are made, even with names that a shell might misread.
prepare red/map.jpg red/trike/june/day2/horn.jpg blue/rex/femur.jpg \
  "red/it's \$(touch hacked) */-rf" "$(printf 'red/two\nlines/bad\377')"
expect_exit 0 sh copy.sh
diff -r red blue
[ ! -e hacked ]
survey | grep -q '^Safe: 6 records'

prepare red/rex/jaw.jpg red/rex/tooth.jpg
echo >> red/rex/jaw.jpg
expect_exit 1 sh copy.sh
[ "$(cat errors)" = "not copied, since its size has changed: $here/red/rex/jaw.jpg" ]
[ "$(files)" = 'blue/rex/tooth.jpg red/rex/jaw.jpg red/rex/tooth.jpg' ]

prepare red/rex/tooth.jpg
rm -r blue
ln -s /proc blue
expect_exit 1 sh copy.sh
[ "$(cat errors)" = "$here/blue is not on the disk that was surveyed" ]

# A copy whose path holds another photograph goes into a new folder.
prepare red/rex/jaw.jpg red/rex/tooth.jpg blue/rex/tooth.jpg
expect_exit 0 sh copy.sh
[ "$(cat blue/rex/jaw.jpg red/rex/tooth.jpg blue/rex/tooth.jpg | xargs)" = 'pic 1 pic 2 pic 3' ]
cmp red/rex/tooth.jpg blue/real-copies-1/rex/tooth.jpg
cmp blue/rex/tooth.jpg red/real-copies-1/rex/tooth.jpg
survey | grep -q '^Safe: 4 records'

# Whatever has taken a path since the survey is left alone, and the other copies are made.
for take in 'cp red/rex/skull.jpg' touch mkdir mkfifo 'ln -s nowhere' 'ln -s skull.jpg'; do
  prepare red/rex/jaw.jpg red/trike/horn.jpg
  $take blue/rex/jaw.jpg
  before=$(ls -lR --full-time blue/rex)
  expect_exit 1 sh copy.sh
  [ "$(cat errors)" = "not copied, since its name is taken: $here/blue/rex/jaw.jpg" ]
  [ "$before" = "$(ls -lR --full-time blue/rex)" ]
  cmp red/trike/horn.jpg blue/trike/horn.jpg
done

# Nothing is copied through a link that's been made since.
for link in blue/ana blue/ana/june; do
  prepare red/ana/june/jaw.jpg red/rex/tooth.jpg
  mkdir -p red/elsewhere "${link%/*}"
  ln -s "$here/red/elsewhere" "$link"
  expect_exit 1 sh copy.sh
  grep -q 'a link or another disk is in its way: .*/blue/ana/june/jaw.jpg' errors
  rmdir red/elsewhere
  cmp red/rex/tooth.jpg blue/rex/tooth.jpg
done

# Nor is anything copied onto a disk that's been mounted since. A test can't mount one, so `stat` is
# made to put any folder named stick on another.
each_call='case $* in *%d*/stick) exec stat -c %d /proc ;; esac'
prepare red/stick/june/jaw.jpg
mkdir blue/stick
run_wrapped
[ "$code" = 1 ]
rmdir blue/stick
each_call=

prepare red/trike/horn.jpg
run_wrapped
[ "$code" = 0 ]
every_moment=$(moments)

# Whenever another photograph takes the path first, it's neither replaced nor removed.
for moment in $(seq 1 "$(first_call_of mv)"); do
  prepare red/trike/horn.jpg
  run_with "$moment" 'mkdir -p blue/trike; echo other > blue/trike/horn.jpg'
  [ "$code $(ls -A blue/trike) $(cat blue/trike/horn.jpg)" = '1 horn.jpg other' ]
  grep -q 'not copied, since its name is taken' errors
done

# A .part file that an earlier run with the same process id left is neither used nor removed.
prepare red/rex/jaw.jpg
run_with 1 'echo other > blue/rex/real-copies-$SCRIPT.part'
expect "$code $(cat errors)" "1 not copied: $here/red/rex/jaw.jpg"
expect "$(cat blue/rex/*.part)" other
[ ! -e blue/rex/jaw.jpg ]

for moment in $every_moment; do
  # Whenever the file changes size, it's either copied as it was surveyed, or reported and left out.
  for size in 0 5 7; do
    prepare red/trike/horn.jpg
    run_with "$moment" "truncate -s $size red/trike/horn.jpg"
    if [ "$code" = 0 ]; then
      echo 'pic 1' | cmp - blue/trike/horn.jpg
    else
      [ "$code $(files)" = '1 red/trike/horn.jpg' ]
      grep -q 'not copied, since its size has changed' errors
    fi
  done

  # Whenever the script is stopped, it leaves a whole copy or nothing.
  prepare red/trike/horn.jpg
  run_with "$moment" 'kill -s TERM $SCRIPT'
  if cmp -s red/trike/horn.jpg blue/trike/horn.jpg; then rm blue/trike/horn.jpg; fi
  [ "$code $(files)" = '143 red/trike/horn.jpg' ]
done

# Of three runs at once, just one makes each copy.
prepare $(seq -f red/trike/%g.jpg 1 40)
for run in 1 2 3; do sh copy.sh 2> "errors$run" & done
wait
diff -r red blue
[ "$(cat errors1 errors2 errors3 | grep -c 'since its name is taken')" = 80 ]
