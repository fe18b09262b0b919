#!/bin/sh
# Runs the script that --script prints, while a drive's path comes to lead to another disk.
. "$(dirname "$0")/harness.sh"

# A test can't mount a disk, so a drive is renamed, and a link to shared memory takes its place.
if [ ! -w /dev/shm ] || [ "$(stat -L -c %d /dev/shm)" = "$(stat -c %d .)" ]; then
  echo 'it needs /dev/shm, as a second disk' > "$SKIP_FILE"
  exit 0
fi

other=$(mktemp -d -p /dev/shm)
trap 'rm -rf "$other"' EXIT

unplug() { echo "mv $1 unplugged && ln -s '$other' $1"; }

expect_stop_at() {
  expect "$code $(tail -n 1 errors)" "1 $here/$1 is not on the disk that was surveyed"
}

# Blue goes away partway through many copies, or during the last.
for option in '' --same-paths; do
  for photo in 50 300; do
    prepare $(seq -f red/rex/%03g.jpg 1 300)
    run_with "$photo" "$(unplug blue)" cp
    expect "$(ls -A "$other")" ''
    expect_stop_at blue
    expect "$(files_on unplugged)" "$(seq -f %03g.jpg 1 "$photo" | xargs)"
  done
done

# Whenever blue goes away, nothing is written or removed on the other disk, even if it has the same
# folders, and blue keeps each copy that was begun.
for option in '' --same-paths; do
  prepare red/rex/a red/trike/b
  run_wrapped
  expect "$code $(files_on blue)" '0 a b'
  for moment in $(moments); do
    for folders in . 'rex trike real-copies-1/rex real-copies-1/trike'; do
      prepare red/rex/a red/trike/b
      rm -rf "${other:?}"/*
      (cd "$other" && mkdir -p $folders)
      before=$(ls -lR --full-time "$other")
      run_with "$moment" "$(unplug blue)"
      expect "$(ls -lR --full-time "$other")" "$before"
      expect_stop_at blue
      expect "$(files_on unplugged)" "$(printf 'a\nb\n' | head -n "$(grep -cx cp calls)" | xargs)"
    done
  done
done

# Nothing is copied from another card that's at red's path when the script begins.
for option in '' --same-paths; do
  prepare_card
  before=$(ls -lR --full-time blue)
  run_with 1 "$(swap_red_for "$other")"
  expect_stop_at red
  expect "$(ls -lR --full-time blue)" "$before"
done

# Whenever that card comes, the script stops, and each copy that's left has what was surveyed.
for option in '' --same-paths; do
  prepare_card
  run_wrapped
  for moment in $(moments); do
    prepare_card
    run_with "$moment" "$(swap_red_for "$other")"
    expect_surveyed_copies
    expect_stop_at red
  done
done
