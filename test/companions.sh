#!/bin/sh
# Runs the script that --same-paths --script prints, beside companions that came after the survey.
. "$(dirname "$0")/harness.sh"

option=--same-paths
stranger='not copied, since it would have a companion that its original lacks'

# A journal doesn't land beside another database that has come since.
prepare red/rex/finds.db red/rex/finds.db-wal red/rex/tooth.jpg
echo other > blue/rex/finds.db
expect_exit 1 sh copy.sh
[ "$(ls blue/rex | xargs)" = 'finds.db skull.jpg tooth.jpg' ]
grep -qxF "$stranger: $here/blue/rex/finds.db-wal" errors

# Whatever its name, a copy is left out exactly when something that came since is a companion that
# its original lacks. Each case has the exit code, and what's done in blue/rex.
for stem in Img .Img 'a B' '*?[a]\b' '-[!x' 'aчерепс' "$(printf 'a\377\n\tb')"; do
  upper=$(printf %s "$stem" | LC_ALL=C tr a-z A-Z)
  while read -r expected action; do
    prepare "red/rex/$stem.xmp"
    twin=$here/red/rex/$stem.raw
    echo photo > "$twin"
    (cd blue/rex && eval "$action")
    expect_exit "$expected" sh copy.sh
    if [ "$expected" = 0 ]; then
      cmp "red/rex/$stem.xmp" "blue/rex/$stem.xmp"
    else
      [ ! -e "blue/rex/$stem.xmp" ]
      [ "$(cat errors)$(find blue -name '*.part')" = "$stranger: $here/blue/rex/$stem.xmp" ]
    fi
  done <<'END'
1 echo other > "./$stem.raw"
1 echo other > "./$stem"
1 cp "$twin" "./$upper.raw"
1 ln -s "$twin" "./$stem.raw"
1 ln -s nowhere "./$stem.jpg"
1 ln -s . "./$upper"
1 mkfifo "./$stem.raw"
0 cp "$twin" .
0 mkdir "./$stem" "./$stem.raw"
0 touch "./$stem.raw.bak" "./${stem}2.raw" "./2$stem.raw" "../$stem.raw" xxab.raw
END
done

prepare red/rex/jaw.raw.xmp red/rex/.a
touch blue/rex/jaw.raw blue/rex/.b
expect_exit 0 sh copy.sh
