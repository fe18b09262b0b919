set -eu
status=0

# If the script is stopped, the copy that it was making is removed.
unchecked=
trap '[ -z "$unchecked" ] || rm -f "$unchecked"' EXIT
trap 'exit 129' HUP
trap 'exit 130' INT
trap 'exit 131' QUIT
trap 'exit 143' TERM

# check_disk DRIVE DISK [FOLDER]. It stops the script unless FOLDER, or else DRIVE, is on that disk.
check_disk() {
  if [ "$(stat -L -c %d "${3-$1}")" != "$2" ]; then
    printf '%s is not on the disk that was surveyed\n' "$1" >&2
    exit 1
  fi
}

# This runs before each copy, so it first asks about both drives at once.
check_drives() {
  if [ "$(stat -L --printf '%d ' "$to" "$from" 2>&1)" != "$to_disk $from_disk " ]; then
    check_disk "$to" "$to_disk"
    check_disk "$from" "$from_disk"
  fi
}

# A step may have failed because a drive has gone, so these two look for that first.
stop() {
  check_drives
  exit 1
}

give_up() {
  check_drives
  printf '%s: %s\n' "$1" "$2" >&2
  status=1
}

# enter FROM DISK TO DISK. The script only writes below its working folder, which stays on the drive
# wherever the drive's path comes to lead.
enter() {
  from=$1
  from_disk=$2
  to=$3
  to_disk=$4
  cd "$to" || stop
  check_disk "$to" "$to_disk" .
  check_disk "$from" "$from_disk"
}

# begin FROM DISK TO DISK NEW_FOLDER. It stops the script if the new folder is already there.
begin() {
  enter "$@"
  into=$5
  mkdir "$into" || stop
}

# write_copy SIZE DIGEST copies $original to $unchecked. The size is checked first, so that a file
# that has grown takes no room. The digest is the copy's, since a file may change while it's copied.
write_copy() {
  [ "$(stat -L -c %s "$original")" = "$1" ] &&
    { [ -d "${unchecked%/*}" ] || mkdir -p "${unchecked%/*}"; } &&
    cp --preserve=timestamps "$original" "$unchecked" &&
    [ "$(sha256sum < "$unchecked")" = "$2  -" ]
}

# explain_failure SIZE DIGEST
explain_failure() {
  if [ -e "$original" ] && size=$(stat -L -c %s "$original") && [ "$size" != "$1" ]; then
    give_up 'not copied, since its size has changed' "$original"
  elif [ -f "$original" ] && sum=$(sha256sum < "$original") && [ "$sum" != "$2  -" ]; then
    give_up 'not copied, since its contents have changed' "$original"
  else
    give_up 'not copied' "$original"
  fi
}

# copy PATH SIZE DIGEST. A copy that fails is removed, and the rest go on.
copy() {
  original=$from/$1
  target=$into/$1
  check_drives
  if [ -e "$target" ]; then
    give_up 'not copied, since its name is taken' "$to/$target"
    return
  fi

  unchecked=$target
  if ! write_copy "$2" "$3"; then
    rm -f "$target" || true
    explain_failure "$2" "$3"
  fi

  unchecked=
}

finish() {
  sync -f . || stop
  check_drives
}
