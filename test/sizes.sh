#!/bin/sh
# Runs the script that --script prints, on files whose sizes change after the survey.
. "$(dirname "$0")/harness.sh"

photos='red/rex/a.jpg red/rex/b.jpg red/rex/c.jpg'
changed="not copied, since its size has changed: $here/red/rex"

prepare $photos
truncate -s 3 red/rex/a.jpg
truncate -s 7 red/rex/b.jpg
expect_exit 1 sh copy.sh
expect "$(cat errors)" "$(printf '%s\n' "$changed/a.jpg" "$changed/b.jpg")"
expect "$(new_copies)" c.jpg

# This notes any copy that's larger than it should be, even for a moment.
each_call="find '$here/blue' -type f -size +6c >> '$here/oversized'"

prepare $photos
run_wrapped
expect "$code $(new_copies)" '0 a.jpg b.jpg c.jpg'
every_moment=$(moments)

# Whenever b.jpg changes, it's either copied as it was surveyed, or reported and left out.
for size in 0 5 7 60; do
  for moment in $every_moment; do
    prepare $photos
    rm oversized
    run_with "$moment" "truncate -s $size red/rex/b.jpg"
    if [ "$code" = 0 ]; then
      expect "$(new_copies)" 'a.jpg b.jpg c.jpg'
      echo 'pic 2' | cmp - blue/real-copies-1/rex/b.jpg
      [ ! -s errors ]
    else
      expect "$code $(new_copies)" '1 a.jpg c.jpg'
      grep -qxF "$changed/b.jpg" errors
    fi

    # One that grew before the script began takes no room at all.
    if [ "$moment" = 1 ]; then [ ! -s oversized ]; fi
  done
done
