# The copies are at the end of this script, in batches. A batch goes from one drive to another, and
# has a line to begin it, a line for each file, and `finish`. A copy that fails is removed and
# reported, and the rest go on. If a drive has gone, the whole script stops.
set -eu

# These are all the variables that the functions share. Any other belongs to one function.
#   status     the exit code, which becomes 1 once a file isn't copied
# Set as a batch begins:
#   from       the folder of the drive that's read
#   from_disk  the device number that it had in the survey
#   to         the folder of the drive that's written, which becomes the working folder
#   to_disk    the device number that it had in the survey
#   into       the batch's new folder, below $to
# Set for each file:
#   original   its whole path
#   target     the path that its copy should have, below $to
#   unchecked  the path of the copy that's under way, or nothing between two copies
status=0
unchecked=

# However the script is stopped, the copy that's under way is removed.
trap '[ -z "$unchecked" ] || rm -f "$unchecked"' EXIT
trap 'exit 129' HUP
trap 'exit 130' INT
trap 'exit 131' QUIT
trap 'exit 143' TERM

# require_disk DRIVE DISK [FOLDER] stops the script unless FOLDER, or else DRIVE, is on that disk.
require_disk() {
  if [ "$(stat -L -c %d "${3-$1}")" != "$2" ]; then
    printf '%s is not on the disk that was surveyed\n' "$1" >&2
    exit 1
  fi
}

# Stops the script if either drive has gone. It runs before each copy, so to save time it first asks
# about both at once.
require_drives() {
  if [ "$(stat -L --printf '%d ' "$to" "$from" 2>&1)" != "$to_disk $from_disk " ]; then
    require_disk "$to" "$to_disk"
    require_disk "$from" "$from_disk"
  fi
}

# A step may have failed because a drive has gone, so the next two look for that first.
stop_script() {
  require_drives
  exit 1
}

# report_and_go_on MESSAGE PATH
report_and_go_on() {
  require_drives
  printf '%s: %s\n' "$1" "$2" >&2
  status=1
}

# enter FROM DISK TO DISK makes TO the working folder. The script only writes below that, since it
# stays on the drive wherever the drive's path comes to lead.
enter() {
  from=$1
  from_disk=$2
  to=$3
  to_disk=$4
  cd "$to" || stop_script
  require_disk "$to" "$to_disk" .
  require_disk "$from" "$from_disk"
}

# begin FROM DISK TO DISK NEW_FOLDER begins a batch. It stops the script if the new folder is
# already there.
begin() {
  enter "$@"
  into=$5
  mkdir "$into" || stop_script
}

# write_copy SIZE DIGEST copies $original to $unchecked, and fails unless that's what was surveyed.
# The size is checked first, so that a file that has grown takes no room. The digest is the copy's,
# since a file may change while it's copied.
write_copy() {
  [ "$(stat -L -c %s "$original")" = "$1" ] &&
    { [ -d "${unchecked%/*}" ] || mkdir -p "${unchecked%/*}"; } &&
    cp --preserve=timestamps "$original" "$unchecked" &&
    [ "$(sha256sum < "$unchecked")" = "$2  -" ]
}

remove_copy() { rm -f "$unchecked" || true; }

# explain_failure SIZE DIGEST says why `write_copy` failed.
explain_failure() {
  if [ -e "$original" ] && size=$(stat -L -c %s "$original") && [ "$size" != "$1" ]; then
    report_and_go_on 'not copied, since its size has changed' "$original"
  elif [ -f "$original" ] && sum=$(sha256sum < "$original") && [ "$sum" != "$2  -" ]; then
    report_and_go_on 'not copied, since its contents have changed' "$original"
  else
    report_and_go_on 'not copied' "$original"
  fi
}

# copy PATH SIZE DIGEST copies one file into the batch's new folder.
copy() {
  original=$from/$1
  target=$into/$1
  require_drives
  if [ -e "$target" ]; then
    report_and_go_on 'not copied, since its name is taken' "$to/$target"
    return
  fi

  unchecked=$target
  if ! write_copy "$2" "$3"; then
    remove_copy
    explain_failure "$2" "$3"
  fi

  unchecked=
}

# Ends a batch, once its copies have reached the disk.
finish() {
  sync -f . || stop_script
  require_drives
}
