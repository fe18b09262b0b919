#!/bin/sh
# Runs the script that --script prints, while a drive's path comes to lead to another disk.
set -eu

# A test can't mount a disk, so a drive is renamed, and a link to shared memory takes its place.
here=$(pwd -P)
if [ ! -w /dev/shm ] || [ "$(stat -L -c %d /dev/shm)" = "$(stat -c %d .)" ]; then
  echo 'it needs /dev/shm, as a second disk' > "$SKIP_FILE"
  exit 0
fi

other=$(mktemp -d -p /dev/shm)
trap 'rm -rf "$other"' EXIT

unplug() { echo "mv $1 unplugged && ln -s '$other' $1"; }
files_on() { find "$1" -type f ! -name skull.jpg | sed 's|.*/||' | sort | xargs; }
expect() { [ "$1" = "$2" ] || { echo "$scene: expected '$2', but got '$1'"; exit 1; }; }

# Starts afresh, with a skull on both drives and a different photograph at each of these paths.
prepare() {
  rm -rf red blue unplugged "${other:?}"/*
  mkdir -p red/rex red/trike blue/rex
  echo skull | tee red/rex/skull.jpg > blue/rex/skull.jpg
  for path in "$@"; do echo "$path" > "red/$path"; done
  "$PROGRAM" --pretend-separate -d red truck -d blue tent $option --script > copy.sh || [ $? = 1 ]
}

# The script can only run these programs. Each is wrapped, so that $ACTION is run just before the
# call numbered $MOMENT, of those whose names match $COUNTED.
mkdir wrapped
for program in stat mkdir cp sha256sum sed cmp mv rm sync; do
  cat > "wrapped/$program" <<END
#!/bin/sh
PATH='$PATH'
case $program in \$COUNTED)
  echo $program >> '$here/calls'
  if [ "\$(wc -l < '$here/calls')" = "\$MOMENT" ]; then (cd '$here' && eval "\$ACTION"); fi
esac
exec $program "\$@"
END
  chmod +x "wrapped/$program"
done

run_with() {
  scene="with '$option', before call $2 of $1"
  rm -f calls
  code=0
  COUNTED=$1 MOMENT=$2 ACTION=$3 PATH=$here/wrapped /bin/sh copy.sh 2> errors || code=$?
}

expect_stop_at() {
  expect "$code $(tail -n 1 errors)" "1 $here/$1 is not on the disk that was surveyed"
}

for option in '' --same-paths; do
  for photo in 50 300; do
    prepare $(seq -f rex/%03g.jpg 1 300)
    run_with cp "$photo" "$(unplug blue)"
    expect "$(ls -A "$other")" ''
    expect_stop_at blue
    expect "$(files_on unplugged)" "$(seq -f %03g.jpg 1 "$photo" | xargs)"
  done
done

# Whenever blue goes away, nothing is written or removed on the other disk, even if it has the same
# folders, and blue keeps each copy that was begun.
for option in '' --same-paths; do
  prepare rex/a trike/b
  run_with '*' 0 :
  expect "$code $(files_on blue)" '0 a b'
  for moment in $(seq 1 "$(wc -l < calls)"); do
    for folders in . 'rex trike real-copies-1/rex real-copies-1/trike'; do
      prepare rex/a trike/b
      (cd "$other" && mkdir -p $folders)
      before=$(ls -lR --full-time "$other")
      run_with '*' "$moment" "$(unplug blue)"
      expect "$(ls -lR --full-time "$other")" "$before"
      expect_stop_at blue
      expect "$(files_on unplugged)" "$(printf 'a\nb\n' | head -n "$(grep -cx cp calls)" | xargs)"
    done
  done
done

# Makes a card in this folder, with the same tooth.jpg as red and another jaw.jpg of the same size.
# It prints the command that puts the card at red's path.
swap_red_for() {
  mkdir -p "$1/rex"
  cp red/rex/tooth.jpg "$1/rex"
  tr a-z A-Z < red/rex/jaw.jpg > "$1/rex/jaw.jpg"
  echo "mv red unplugged && ln -s '$1' red"
}

changed="not copied, since its contents have changed: $here/red/rex/jaw.jpg"
for option in '' --same-paths; do
  prepare rex/jaw.jpg rex/tooth.jpg
  before=$(ls -lR --full-time blue)
  run_with '*' 1 "$(swap_red_for "$other")"
  expect_stop_at red
  expect "$(ls -lR --full-time blue)" "$before"

  prepare rex/jaw.jpg rex/tooth.jpg
  run_with '*' 1 "$(swap_red_for card)"
  expect "$code $(files_on blue) $(cat errors)" "1 tooth.jpg $changed"
done

# Whenever the card is swapped or the file is rewritten, each copy that's left has what was
# surveyed, and the script says why any is missing.
for option in '' --same-paths; do
  prepare rex/jaw.jpg rex/tooth.jpg
  run_with '*' 0 :
  jaw_is_read=$(sed -n '/^cp$/=' calls | head -n 1)
  for moment in $(seq 1 "$(wc -l < calls)"); do
    for change in other_disk same_disk rewritten; do
      prepare rex/jaw.jpg rex/tooth.jpg
      case $change in
        other_disk) action=$(swap_red_for "$other") ;;
        same_disk) action=$(swap_red_for card) ;;
        rewritten) action='echo REX/JAW.JPG > red/rex/jaw.jpg' ;;
      esac

      run_with '*' "$moment" "$action"
      scene="$scene, $change"
      for copy in $(find blue -type f ! -name skull.jpg); do
        expect "$(cat "$copy")" "rex/${copy##*/}"
      done

      if [ "$change" = other_disk ]; then
        expect_stop_at red
      elif [ "$moment" -le "$jaw_is_read" ]; then
        expect "$code $(files_on blue) $(cat errors)" "1 tooth.jpg $changed"
      else
        expect "$code $(files_on blue)$(cat errors)" '0 jaw.jpg tooth.jpg'
      fi
    done
  done

  # Nor is a copy left if it's damaged as it's written.
  prepare rex/jaw.jpg rex/tooth.jpg
  run_with '*' $((jaw_is_read + 1)) 'echo REX/JAW.JPG > "$(find blue -type f ! -name skull.jpg)"'
  expect "$code $(files_on blue) $(tail -n 1 errors)" \
    "1 tooth.jpg not copied: $here/red/rex/jaw.jpg"
done
