# What the scripts in this folder share. Each starts in an empty folder, with the built program at
# $PROGRAM. This file has no #! line, so that it isn't run as a test.
set -eu

here=$(pwd -P)
option=     # what `survey` adds to its command line, such as --same-paths
each_call=  # what `run_with` runs before every call, with $program and "$@" set to that call's
scene=      # the latest run, for a failure to name

fail() {
  echo "$scene: $1"
  exit 1
}

# expect ACTUAL EXPECTED
expect() { [ "$1" = "$2" ] || fail "expected '$2', but got '$1'"; }

# expect_text FILE TEXT
expect_text() { grep -qF -- "$2" "$1" || fail "expected '$2' in $1, but got: $(cat "$1")"; }

# expect_exit CODE COMMAND... saves what the command prints in the files out and errors.
expect_exit() {
  expected_code=$1
  shift
  scene=$*
  code=0
  "$@" > out 2> errors || code=$?
  [ "$code" = "$expected_code" ] ||
    fail "expected exit code $expected_code, but got $code: $(cat errors)"
}

# A test can't mount disks, so its drives are folders on one.
survey() { "$PROGRAM" --pretend-separate --drive red truck --drive blue tent $option "$@"; }

# prepare PATH... starts afresh, with a skull on both drives, "pic 1" at the first path, "pic 2" at
# the second and so on. It saves the survey's script as copy.sh.
prepare() {
  rm -rf red blue unplugged
  mkdir -p red/rex blue/rex
  echo skull | tee red/rex/skull.jpg > blue/rex/skull.jpg
  number=0
  for path in "$@"; do
    number=$((number + 1))
    [ -d "${path%/*}" ] || mkdir -p "${path%/*}"
    echo "pic $number" > "$path"
  done

  touch -d 2026-06-01 "$@"
  expect_exit 1 survey --script
  mv out copy.sh
}

# Prints the names of the files below a folder, other than the skull.
files_on() { find "$1" -type f ! -name skull.jpg | sed 's|.*/||' | sort | xargs; }

# Prints the files in blue's new folder, by their names if they're in rex, and else by their paths.
new_copies() { find blue/real-copies-1 -type f | sed 's|.*/rex/||' | sort | xargs; }

# run_with MOMENT ACTION [PROGRAM] runs copy.sh, and runs ACTION just before its call numbered
# MOMENT, counting those of PROGRAM or else of all programs. ACTION finds the script's process id in
# $SCRIPT. This sets $code, and leaves the files errors and calls, which has each counted call.
run_with() {
  [ -d wrapped ] || wrap_programs
  scene="with '$option', and '$2' before call $1 of ${3-any program}"
  rm -f calls
  code=0

  # A test that runs in the background may have been told to ignore signals.
  env --default-signal MOMENT="$1" ACTION="$2" COUNTED="${3-*}" EACH_CALL="$each_call" \
    PATH="$here/wrapped" /bin/sh -c 'SCRIPT=$$ exec /bin/sh copy.sh' 2> errors || code=$?
}

# Like `run_with`, with no action.
run_wrapped() { run_with 0 :; }

# Prints the number of each call in the latest run.
moments() { seq 1 "$(wc -l < calls)"; }

first_call_of() { sed -n "/^$1\$/=" calls | head -n 1; }

# Under `run_with`, the script can only run these programs.
wrap_programs() {
  mkdir wrapped
  for program in stat mkdir cp sha256sum sed cmp mv rm sync; do
    cat > "wrapped/$program" <<END
#!/bin/sh
PATH='$PATH'
program=$program
case $program in \$COUNTED)
  echo $program >> '$here/calls'
  if [ "\$(wc -l < '$here/calls')" = "\$MOMENT" ]; then (cd '$here' && eval "\$ACTION"); fi
esac
eval "\$EACH_CALL"
exec $program "\$@"
END
    chmod +x "wrapped/$program"
  done
}

# The rest is for tests in which red is a camera's card, and another takes its place.
prepare_card() { prepare red/rex/jaw.jpg red/rex/tooth.jpg; }

# Makes a card in this folder, with the same tooth.jpg as red and another jaw.jpg of the same size.
# It prints the command that puts the card at red's path.
swap_red_for() {
  mkdir -p "$1/rex"
  cp red/rex/tooth.jpg "$1/rex"
  tr a-z A-Z < red/rex/jaw.jpg > "$1/rex/jaw.jpg"
  echo "mv red unplugged && ln -s '$1' red"
}

expect_surveyed_copies() {
  for copy in $(find blue -type f ! -name skull.jpg); do
    case "${copy##*/}: $(cat "$copy")" in
      'jaw.jpg: pic 1' | 'tooth.jpg: pic 2') ;;
      *) fail "$copy isn't what was surveyed" ;;
    esac
  done
}
