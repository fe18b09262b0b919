
# begin_in_place FROM DISK TO DISK, for copies that go among the files that are already on a drive.
begin_in_place() { enter "$@"; }

is_taken() { [ -e "$1" ] || [ -L "$1" ]; }

# stays_on_drive PATH. Those of its folders that are there have to be real, and on the drive's disk.
stays_on_drive() {
  folder=.
  rest=$1
  while [ "$rest" != "${rest#*/}" ] && is_taken "$folder/${rest%%/*}"; do
    folder=$folder/${rest%%/*}
    rest=${rest#*/}
    if [ -L "$folder" ]; then return 1; fi
  done

  [ "$(stat -L -c %d "$folder")" = "$to_disk" ]
}

# copy_in_place PATH SIZE DIGEST. It checks what `copy` does. But others may be using this folder,
# so the copy only gets its name once it's checked, by a move that replaces nothing.
copy_in_place() {
  original=$from/$1
  target=./$1
  part=${target%/*}/real-copies-$$.part
  check_drives
  if ! stays_on_drive "$1"; then
    give_up 'not copied, since a link or another disk is in its way' "$to/$1"
    return
  fi

  if ! { ! is_taken "$target" && ! is_taken "$part" && unchecked=$part && write_copy "$2" "$3" &&
    mv -nT "$part" "$target" && [ ! -e "$part" ]; }; then
    rm -f "$unchecked" || true
    if is_taken "$target"; then
      give_up 'not copied, since its name is taken' "$to/$1"
    else
      explain_failure "$2" "$3"
    fi
  fi

  unchecked=
}
