set -eu
status=0

# begin FROM TO DISK NEW_FOLDER. It stops the script if the new folder is already there.
begin() {
  from=$1
  into=$2/$4
  if [ "$(stat -L -c %d "$2")" != "$3" ]; then
    printf '%s is not on the disk that was surveyed\n' "$2" >&2
    exit 1
  fi

  mkdir "$into"
}

# A copy that fails is removed, and the rest go on.
copy() {
  target=$into/$1
  if [ -e "$target" ]; then
    printf 'not copied, since its name is taken: %s\n' "$target" >&2
    status=1
  elif ! { mkdir -p "${target%/*}" &&
    cp --preserve=timestamps "$from/$1" "$target" &&
    cmp "$from/$1" "$target"; }; then
    printf 'not copied: %s\n' "$from/$1" >&2
    rm -f "$target" || true
    status=1
  fi
}

finish() { sync -f "$into"; }
