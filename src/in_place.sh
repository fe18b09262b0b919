
# The functions from here on are for copies that keep their paths, among the files that are already
# on a drive. `copy_in_place`, the last of them, puts the others together.

# begin_in_place FROM DISK TO DISK begins a batch that has no new folder.
begin_in_place() { enter "$@"; }

# is_taken PATH says whether anything is there, even a link that leads nowhere.
is_taken() { [ -e "$1" ] || [ -L "$1" ]; }

# stays_on_drive PATH says whether those of its folders that are there are real ones, on $to_disk.
stays_on_drive() {
  folder=.
  rest=$1
  while [ "$rest" != "${rest#*/}" ] && is_taken "$folder/${rest%%/*}"; do
    folder=$folder/${rest%%/*}
    rest=${rest#*/}
    if [ -L "$folder" ]; then return 1; fi
  done

  [ "$(stat -L -c %d "$folder")" = "$to_disk" ]
}

# A name's stem is the part before its last dot, or all of it if there's no dot after its first
# character. Files in one folder whose stems match, in capitals or not, are companions, as finds.db
# and finds.db-wal are. A copy mustn't get a companion that its original lacks.

# is_stranger PATH says whether there's something at that path that the drive $from lacks. A folder
# is never a stranger. A link or a pipe always is.
is_stranger() {
  if [ -L "$1" ]; then return 0; fi
  if [ ! -e "$1" ] || [ -d "$1" ]; then return 1; fi
  twin=$from/$1
  if [ -f "$1" ] && [ -f "$twin" ] && [ ! -L "$twin" ] && cmp -s "$1" "$twin"; then return 1; fi
  return 0
}

# Says whether one of the companions that $target would have is a stranger.
meets_a_stranger() {
  stem=${target##*/}
  case $stem in ?*.*) stem=${stem%.*} ;; esac

  # This makes a pattern that matches just the stem, in any capitals from A to Z. For each letter,
  # and each of [ * ? and \, GNU sed writes brackets that hold it in lower case (\l&) and as a
  # capital (\u&). So Img*1 becomes [iI][mM][gG][**]1, in which the star is no longer a wildcard.
  # The slash is only there because $(...) would drop a newline at the stem's end.
  pattern=$(printf '%s/' "$stem" | LC_ALL=C sed 's/[[*?\\a-zA-Z]/[\l&\u&]/g') || stop_script
  pattern=${pattern%/}

  # The names that begin so become "$@". With IFS empty, a space doesn't split the pattern.
  usual_ifs=$IFS
  IFS=
  set -- "${target%/*}"/$pattern*
  IFS=$usual_ifs

  for other in "$@"; do
    stem=${other##*/}
    case $stem in ?*.*) stem=${stem%.*} ;; esac
    case $stem in
      $pattern) if is_stranger "$other"; then return 0; fi ;;
    esac
  done

  return 1
}

# explain_in_place PATH SIZE DIGEST says why a copy couldn't be written, or given its name.
explain_in_place() {
  if is_taken "$target"; then
    report_and_go_on 'not copied, since its name is taken' "$to/$1"
  else
    explain_failure "$2" "$3"
  fi
}

# Gives the copy its name, unless that's taken. `mv -n` may succeed without having moved anything.
name_copy() { mv -nT "$unchecked" "$target" && [ ! -e "$unchecked" ]; }

# copy_in_place PATH SIZE DIGEST checks what `copy` does. But others may be using this folder, so
# the copy is written as a .part file, and only gets its name once it's checked.
copy_in_place() {
  original=$from/$1
  target=./$1
  require_drives
  if ! stays_on_drive "$1"; then
    report_and_go_on 'not copied, since a link or another disk is in its way' "$to/$1"
    return
  fi

  part=${target%/*}/real-copies-$$.part
  if is_taken "$target" || is_taken "$part"; then
    explain_in_place "$@"
    return
  fi

  unchecked=$part
  if ! write_copy "$2" "$3"; then
    remove_copy
    explain_in_place "$@"
  elif meets_a_stranger && ! is_taken "$target"; then  # A taken name is told by the next branch.
    remove_copy
    report_and_go_on 'not copied, since it would have a companion that its original lacks' "$to/$1"
  elif ! name_copy; then
    remove_copy
    explain_in_place "$@"
  fi

  unchecked=
}
