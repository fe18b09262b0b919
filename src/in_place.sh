
# begin_in_place FROM DISK TO DISK, for copies that go among the files that are already on a drive.
begin_in_place() { enter "$@"; }

is_taken() { [ -e "$1" ] || [ -L "$1" ]; }

# stays_on_drive PATH. Those of its folders that are there have to be real, and on the drive's disk.
stays_on_drive() {
  folder=.
  rest=$1
  while [ "$rest" != "${rest#*/}" ] && is_taken "$folder/${rest%%/*}"; do
    folder=$folder/${rest%%/*}
    rest=${rest#*/}
    if [ -L "$folder" ]; then return 1; fi
  done

  [ "$(stat -L -c %d "$folder")" = "$to_disk" ]
}

# cut_stem PATH sets $stem to the part of its name that companions share.
cut_stem() {
  stem=${1##*/}
  case $stem in ?*.*) stem=${stem%.*} ;; esac
}

# Whether $target would have a companion that isn't beside its original too, with equal contents.
meets_a_stranger() {
  # The pattern is the stem in any ASCII capitals. The slash keeps a newline at its end.
  cut_stem "$target"
  pattern=$(printf '%s/' "$stem" | LC_ALL=C sed 's/[[*?\\a-zA-Z]/[\l&\u&]/g') || stop_script
  pattern=${pattern%/}
  IFS=  # A space doesn't split the pattern.
  for other in "${target%/*}"/$pattern*; do
    cut_stem "$other"
    case $stem in $pattern) ;; *) continue ;; esac
    if [ -L "$other" ]; then return 0; fi
    if [ ! -e "$other" ] || [ -d "$other" ]; then continue; fi
    twin=$from/$other
    [ -f "$other" ] && [ -f "$twin" ] && [ ! -L "$twin" ] && cmp -s "$other" "$twin" || return 0
  done

  return 1
}

# leave_out PATH SIZE DIGEST removes a copy that failed, and says why.
leave_out() {
  rm -f "$unchecked" || true
  if is_taken "$target"; then
    report_and_go_on 'not copied, since its name is taken' "$to/$1"
  else
    explain_failure "$2" "$3"
  fi
}

# copy_in_place PATH SIZE DIGEST. It checks what `copy` does. But others may be using this folder,
# so the copy only gets its name once it's checked, by a move that replaces nothing.
copy_in_place() {
  original=$from/$1
  target=./$1
  part=${target%/*}/real-copies-$$.part
  require_drives
  if ! stays_on_drive "$1"; then
    report_and_go_on 'not copied, since a link or another disk is in its way' "$to/$1"
    return
  fi

  if is_taken "$target" || is_taken "$part" || ! { unchecked=$part && write_copy "$2" "$3"; }; then
    leave_out "$@"
  elif meets_a_stranger && ! is_taken "$target"; then
    rm -f "$part" || true
    report_and_go_on 'not copied, since it would have a companion that its original lacks' "$to/$1"
  elif ! mv -nT "$part" "$target" || [ -e "$part" ]; then
    leave_out "$@"
  fi

  unchecked=
}
