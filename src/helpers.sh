set -eu
status=0

# If the script is stopped, the copy that it was making is removed.
unchecked=
trap 'rm -f "$unchecked"' EXIT
trap 'exit 129' HUP
trap 'exit 130' INT
trap 'exit 143' TERM

# begin FROM TO DISK NEW_FOLDER. It stops the script if the new folder is already there.
begin() {
  from=$1
  into=$2/$4
  if [ "$(stat -L -c %d "$2")" != "$3" ]; then
    printf '%s is not on the disk that was surveyed\n' "$2" >&2
    exit 1
  fi

  mkdir "$into"
}

# copy PATH SIZE. A copy that fails is removed, and the rest go on. The size is checked first, so
# that a file that has grown takes no room, and last, since it may change while it's copied.
copy() {
  original=$from/$1
  target=$into/$1
  if [ -e "$target" ]; then
    printf 'not copied, since its name is taken: %s\n' "$target" >&2
    status=1
    return
  fi

  unchecked=$target
  if ! { [ "$(stat -L -c %s "$original")" = "$2" ] &&
    { [ -d "${target%/*}" ] || mkdir -p "${target%/*}"; } &&
    cp --preserve=timestamps "$original" "$target" &&
    cmp "$original" "$target" &&
    [ "$(stat -c %s "$target")" = "$2" ]; }; then
    rm -f "$target" || true
    status=1
    if [ -e "$original" ] && size=$(stat -L -c %s "$original") && [ "$size" != "$2" ]; then
      printf 'not copied, since its size has changed: %s\n' "$original" >&2
    else
      printf 'not copied: %s\n' "$original" >&2
    fi
  fi

  unchecked=
}

finish() { sync -f "$into"; }
