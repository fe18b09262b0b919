set -eu
status=0

# If the script is stopped, the copy that it was making is removed.
unchecked=
trap '[ -z "$unchecked" ] || rm -f "$unchecked"' EXIT
trap 'exit 129' HUP
trap 'exit 130' INT
trap 'exit 143' TERM

# check_disk DRIVE DISK [FOLDER]. It stops the script unless FOLDER, or else DRIVE, is on that disk.
check_disk() {
  if [ "$(stat -L -c %d "${3-$1}")" != "$2" ]; then
    printf '%s is not on the disk that was surveyed\n' "$1" >&2
    exit 1
  fi
}

check_drives() { check_disk "$to" "$to_disk"; }

# A step may have failed because a drive has gone, so these two look for that first.
stop() {
  check_drives
  exit 1
}

give_up() {
  check_drives
  printf '%s: %s\n' "$1" "$2" >&2
  status=1
}

# enter FROM TO DISK. The script only writes below its working folder, which stays on the drive
# wherever the drive's path comes to lead.
enter() {
  from=$1
  to=$2
  to_disk=$3
  cd "$to" || stop
  check_disk "$to" "$to_disk" .
}

# begin FROM TO DISK NEW_FOLDER. It stops the script if the new folder is already there.
begin() {
  enter "$@"
  into=$4
  mkdir "$into" || stop
}

# copy PATH SIZE. A copy that fails is removed, and the rest go on. The size is checked first, so
# that a file that has grown takes no room, and last, since it may change while it's copied.
copy() {
  original=$from/$1
  target=$into/$1
  check_drives
  if [ -e "$target" ]; then
    give_up 'not copied, since its name is taken' "$to/$target"
    return
  fi

  unchecked=$target
  if ! { [ "$(stat -L -c %s "$original")" = "$2" ] &&
    { [ -d "${target%/*}" ] || mkdir -p "${target%/*}"; } &&
    cp --preserve=timestamps "$original" "$target" &&
    cmp "$original" "$target" &&
    [ "$(stat -c %s "$target")" = "$2" ]; }; then
    rm -f "$target" || true
    if [ -e "$original" ] && size=$(stat -L -c %s "$original") && [ "$size" != "$2" ]; then
      give_up 'not copied, since its size has changed' "$original"
    else
      give_up 'not copied' "$original"
    fi
  fi

  unchecked=
}

finish() {
  sync -f . || stop
  check_drives
}
