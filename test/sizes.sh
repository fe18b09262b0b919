#!/bin/sh
# Runs the script that --script prints, on files whose sizes change after the survey.
set -eu

fails() { if "$@"; then echo "should have failed: $*"; exit 1; fi; }
copies() { find blue/real-copies-1 -type f | sed 's|.*/rex/||' | sort | xargs; }
changed="not copied, since its size has changed: $(pwd -P)/red/rex"

mkdir -p red/rex blue/rex
echo skull | tee red/rex/skull.jpg > blue/rex/skull.jpg
for name in a b c; do echo "pic $name" > "red/rex/$name.jpg"; done
fails "$PROGRAM" --pretend-separate -d red truck -d blue tent --script > copy.sh

# Runs the script afresh, and checks its exit code.
expect_exit() {
  rm -rf blue/real-copies-1
  code=0
  sh copy.sh 2> errors || code=$?
  [ "$code" = "$1" ] || { echo "expected exit code $1, but got $code: $(cat errors)"; exit 1; }
}

truncate -s 3 red/rex/a.jpg
truncate -s 7 red/rex/b.jpg
expect_exit 1
[ "$(cat errors)" = "$(printf '%s\n' "$changed/a.jpg" "$changed/b.jpg")" ]
[ "$(copies)" = c.jpg ]

# Each program that the script runs is wrapped, so that $ACTION is run just before the call numbered
# $MOMENT. The wrapper also notes any copy that's larger than it should be, even for a moment.
mkdir wrapped
for program in stat mkdir cp sha256sum; do
  cat > "wrapped/$program" <<END
#!/bin/sh
PATH='$PATH'
echo >> '$PWD/calls'
if [ "\$(wc -l < '$PWD/calls')" = "\$MOMENT" ]; then (cd '$PWD' && eval "\$ACTION"); fi
find '$PWD/blue' -type f -size +6c >> '$PWD/oversized'
exec $program "\$@"
END
  chmod +x "wrapped/$program"
done

# A test that runs in the background may have been told to ignore signals.
run_with() {
  rm -rf blue/real-copies-1 calls oversized
  code=0
  MOMENT=$1 ACTION=$2 PATH=$PWD/wrapped:$PATH env --default-signal sh copy.sh 2> errors || code=$?
}

restore() { for name in a b c; do echo "pic $name" > "red/rex/$name.jpg"; done; }

restore
run_with 0 :
[ "$code $(copies)" = '0 a.jpg b.jpg c.jpg' ]
last=$(wc -l < calls)

# Whenever b.jpg changes, it's either copied as it was surveyed, or reported and left out.
for size in 0 5 7 60; do
  for moment in $(seq 1 "$last"); do
    restore
    run_with "$moment" "truncate -s $size red/rex/b.jpg"
    if [ "$code" = 0 ]; then
      [ "$(copies)" = 'a.jpg b.jpg c.jpg' ]
      echo 'pic b' | cmp - blue/real-copies-1/rex/b.jpg
      [ ! -s errors ]
    else
      [ "$code $(copies)" = '1 a.jpg c.jpg' ]
      grep -qxF "$changed/b.jpg" errors
    fi

    # One that grew before the script began takes no room at all.
    if [ "$moment" = 1 ]; then [ ! -s oversized ]; fi
  done
done

# A script that's stopped partway through a copy leaves no stump, and keeps the finished ones.
cat > wrapped/cp <<END
#!/bin/sh
PATH='$PATH'
cp "\$@"
case \$3 in */b.jpg) truncate -s 3 "\$3" && kill -s "\$ACTION" \$PPID ;; esac
END

restore
for stop in HUP:129 INT:130 QUIT:131 TERM:143; do
  run_with 0 "${stop%:*}"
  [ "$code $(copies)" = "${stop#*:} a.jpg" ] || { echo "after $stop: $code $(copies)"; exit 1; }
done
