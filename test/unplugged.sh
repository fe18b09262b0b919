#!/bin/sh
# Runs the script that --script prints, while a drive's path comes to lead to another disk.
. "$(dirname "$0")/harness.sh"

# A test can't mount a disk, so a drive is renamed, and a link to shared memory takes its place.
if [ ! -w /dev/shm ] || [ "$(stat -L -c %d /dev/shm)" = "$(stat -c %d .)" ]; then
  echo 'it needs /dev/shm, as a second disk' > "$SKIP_FILE"
  exit 0
fi

other=$(mktemp -d -p /dev/shm)
trap 'rm -rf "$other"' EXIT

unplug() { echo "mv $1 unplugged && ln -s '$other' $1"; }
empty_other() { rm -rf "${other:?}"/*; }

expect_stop_at() {
  expect "$code $(tail -n 1 errors)" "1 $here/$1 is not on the disk that was surveyed"
}

for option in '' --same-paths; do
  for photo in 50 300; do
    prepare $(seq -f red/rex/%03g.jpg 1 300)
    run_with "$photo" "$(unplug blue)" cp
    expect "$(ls -A "$other")" ''
    expect_stop_at blue
    expect "$(files_on unplugged)" "$(seq -f %03g.jpg 1 "$photo" | xargs)"
  done
done

# Whenever blue goes away, nothing is written or removed on the other disk, even if it has the same
# folders, and blue keeps each copy that was begun.
for option in '' --same-paths; do
  prepare red/rex/a red/trike/b
  run_wrapped
  expect "$code $(files_on blue)" '0 a b'
  for moment in $(moments); do
    for folders in . 'rex trike real-copies-1/rex real-copies-1/trike'; do
      prepare red/rex/a red/trike/b
      empty_other
      (cd "$other" && mkdir -p $folders)
      before=$(ls -lR --full-time "$other")
      run_with "$moment" "$(unplug blue)"
      expect "$(ls -lR --full-time "$other")" "$before"
      expect_stop_at blue
      expect "$(files_on unplugged)" "$(printf 'a\nb\n' | head -n "$(grep -cx cp calls)" | xargs)"
    done
  done
done

# Makes a card in this folder, with the same tooth.jpg as red and another jaw.jpg of the same size.
# It prints the command that puts the card at red's path.
swap_red_for() {
  mkdir -p "$1/rex"
  cp red/rex/tooth.jpg "$1/rex"
  tr a-z A-Z < red/rex/jaw.jpg > "$1/rex/jaw.jpg"
  echo "mv red unplugged && ln -s '$1' red"
}

changed="not copied, since its contents have changed: $here/red/rex/jaw.jpg"
for option in '' --same-paths; do
  prepare red/rex/jaw.jpg red/rex/tooth.jpg
  before=$(ls -lR --full-time blue)
  run_with 1 "$(swap_red_for "$other")"
  expect_stop_at red
  expect "$(ls -lR --full-time blue)" "$before"

  prepare red/rex/jaw.jpg red/rex/tooth.jpg
  run_with 1 "$(swap_red_for card)"
  expect "$code $(files_on blue) $(cat errors)" "1 tooth.jpg $changed"
done

# Whenever the card is swapped or the file is rewritten, each copy that's left has what was
# surveyed, and the script says why any is missing.
for option in '' --same-paths; do
  prepare red/rex/jaw.jpg red/rex/tooth.jpg
  run_wrapped
  jaw_is_read=$(first_call_of cp)
  for moment in $(moments); do
    for change in other_disk same_disk rewritten; do
      prepare red/rex/jaw.jpg red/rex/tooth.jpg
      case $change in
        other_disk) action=$(swap_red_for "$other") ;;
        same_disk) action=$(swap_red_for card) ;;
        rewritten) action='echo PIC 1 > red/rex/jaw.jpg' ;;
      esac

      run_with "$moment" "$action"
      for copy in $(find blue -type f ! -name skull.jpg); do
        case "${copy##*/}: $(cat "$copy")" in
          'jaw.jpg: pic 1' | 'tooth.jpg: pic 2') ;;
          *) fail "$copy isn't what was surveyed" ;;
        esac
      done

      if [ "$change" = other_disk ]; then
        expect_stop_at red
      elif [ "$moment" -le "$jaw_is_read" ]; then
        expect "$code $(files_on blue) $(cat errors)" "1 tooth.jpg $changed"
      else
        expect "$code $(files_on blue)$(cat errors)" '0 jaw.jpg tooth.jpg'
      fi
    done
  done

  # Nor is a copy left if it's damaged as it's written.
  prepare red/rex/jaw.jpg red/rex/tooth.jpg
  run_with $((jaw_is_read + 1)) 'echo PIC 1 > "$(find blue -type f ! -name skull.jpg)"'
  expect "$code $(files_on blue) $(tail -n 1 errors)" \
    "1 tooth.jpg not copied: $here/red/rex/jaw.jpg"
done
