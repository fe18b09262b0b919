# Notes

## Open questions about the spec
None.

## Rules that must always hold
1. Only a whole, readable file outside the trash counts as a backup. A link, an unreadable or
   shortened file, or anything in the trash however deep never does, and I'm told about it. The one
   limit is that a catalog can't show that another drive's file is the beginning of one of its own.
2. Nothing counts twice. Links and duplicates on one drive are one copy, and a catalog never stands
   in for a drive that's plugged in. Capitals, or the kind or number of spaces in a gap, never make
   one place or one drive into two.
3. Drives that travel together share one fate: a record is only called safe if, whichever truck or
   tent is lost, a copy is left somewhere else.
4. I never get an all-clear from a damaged catalog, while a record is gone, or while the report
   lists something unreadable, a stray link, an empty file other than a marker, or a mounted disk
   that wasn't surveyed. A link to something that was surveyed doesn't by itself spoil one.
5. No proposed copy overfills its drive, even when all of them are made.
6. A proposed copy really protects its record. It goes from one plugged-in drive to another, in
   another truck or tent, and the report tells me where it will land.
7. A copy harms nothing that's there. It replaces nothing, and never lands beside a companion that
   its original doesn't have.
8. `--same-paths` only changes where on a drive a copy lands, and not the rest of the report or the
   exit code.
9. The script only leaves copies with the size and the contents that were surveyed, on the disk that
   was surveyed.
10. The program writes no file. Outside my drives it counts no file, and reads only the catalogs
    that I give.

## Other rules
### Drives and places
- Drives are told apart by their file systems, so two partitions or subvolumes are two drives, each
  with free space of its own. A drive's folder may be on the laptop's own disk.
- A folder that's given twice, or is inside another drive's on the same disk, is refused even with
  `--pretend-separate`.
- A drive whose own folder can't be listed stops the survey, since it's probably not plugged in. So
  does one whose folder is on another disk by the time that its turn comes to be read.
- A drive's folder is only empty if it hasn't even a hidden name. That's refused before any drive is
  read, but after the other refusals. Only the first is named.
- Spaces at the ends of a place don't count, and nor does whether an accent is typed apart from its
  letter. A place can't begin with a dash, since that's an option after a place that was forgotten.

### What counts
- An older version of a log that has only grown is listed as shortened.
- A file that changes while it's read counts as unreadable. So does one whose beginning has changed
  by the time that it's read again, to look for shortened copies of it.
- An unreadable file is read again, at most twice and only as far as its damage. A file that begins
  it is shortened, and isn't copied. It stays unreadable even if that read goes well.
- The trash is any folder below a drive's whose real path ends in .local/share/Trash, or that's
  named .Trash, .Trashes, .Trash-* or $Recycle.Bin. Any other folder called Trash is ordinary. A
  drive's own folder counts even if it's the trash, or is inside it.
- The system's other folders are only known at the top of a drive. They're lost+found,
  .Spotlight-V100, .fseventsd and System Volume Information.
- Those and the trash are listed, but not read or counted. All but lost+found are known in capitals
  or not.
- A mounted disk or subvolume was surveyed if its folder has the same device and inode as a drive's,
  so a second mount of that folder will do, and a folder further down won't. A single file that's
  mounted from another disk can't be given as a drive, so it always rules out an all-clear.
- A link is judged by the real path that it ends at. It may pass through folders and links outside
  the drives on its way. One that ends outside them is stray even if that's a hard link to a
  surveyed file, or a second mount of a drive.
- A link is stray if it can't be followed, or ends at a file that couldn't be read, a folder that
  couldn't be listed, a pipe, a device or a drive that's away. One to an empty or shortened file
  isn't, since that was read.
- With `--pretend-separate`, a file that's hard-linked between drives belongs to the first named.
- A record that's filed under several specimens is listed under each. It's only under
  "(no specimen)" if none of its files is in a specimen's folder.

### Proposed copies
- The file to copy is chosen before room is looked for, so no other is tried if it doesn't fit.
  Among equals it's the first by drive, and then by path. "No room" names the record's first file.
- A copy is charged for whole blocks, under 1% more for their index, a block for its name, two for
  each new folder, and its inodes. A block is taken to be the size that the system prefers to write.
- No room is left spare, but space that's kept for root isn't used. Drives that share a disk share
  its free space. A drive that's read-only, or whose free space is unknown, gets no copies.
- When not everything fits, the plan favors saving many records over saving large ones. It's the
  best of three greedy tries, so a cleverer packing may exist, and another order of the drives may
  find it.

### The script
- It only checks a drive once it comes to copies to or from it. A device number may change when a
  drive is plugged in again, which stops the script too.
- While it copies to a drive, the system calls that drive busy, even between two copies.
- A file that's gone since the survey, or whose copy comes out damaged, is reported as "not copied".
- A copy that the target's file system refuses, as FAT does one of 4 GiB or with `:` in its name, is
  still proposed. The script reports it, removes what it wrote and goes on.
- It never picks another path for a copy, so a second run of it exits with 1.

### `--same-paths`
- Each folder on a copy's way has to be missing, or be a real folder on the drive's disk that can be
  listed. None may be one that a survey skips, and the last that's there has to be writable. A path
  that can't be looked up isn't used.
- The target's file system says whether a name that's there in other capitals is the same name.
- If copies from two drives want one path, in capitals or not, or one wants a file where the other
  wants a folder, the drive that was given first has it. Here I is the capital of i, and not of ı.
  Two from one drive both keep their paths.
- Anything but a folder can be a companion, even a link, a pipe or a name that can't be looked up.
  Their names are matched with i, I, ı and İ as one letter, but with their spaces as they are. A
  name with no dot after its first character is taken whole.
- A companion that's already there has to be counted on both drives, at exactly the same path.
- Copies from two drives are companions even if their folders differ in capitals. One that goes into
  real-copies-N doesn't keep a later drive's copy from its path.
- Each new folder is only charged for once. So if a missing folder has to be made in real-copies-N,
  that drive's other copies for it go there too.
- A path is kept whole, even if it begins with an old real-copies-N. A new real-copies-N skips any
  name that begins the path of a copy for that drive.
- For each pair of drives, the copies that keep their paths are listed before those that don't.

### Catalogs
- Only an empty regular file names a drive, and only with more than spaces after `.drive-`, which
  may be in capitals too. Names are compared as places are, and shown in lower case. So `.drive-red`
  beside `.drive-RED` is one name. The file is listed as empty, like any other marker.
- After the other refusals come those of the drives' names, then of catalogs that aren't whole, and
  then of catalogs with one name. All come before any drive is read, and only the first is told.
- A catalog that's missing or can't be read is refused with the system's reason.
- A catalog's time is when its survey began, and is shown in UTC. `--make-catalog` can't be
  repeated.
- The place that's given with a plugged-in drive's catalog has to be a valid one, and isn't used.
- A disk that was mounted inside a drive that's away rules out an all-clear, even if that disk is
  given too. Nor does a disk's catalog excuse it where it's mounted inside a plugged-in drive.
- A gone record's first old path is on the first drive, in the order of `--drive`, whose catalog has
  it, and is shown below the folder that's given now. The gone records are sorted by that path.
- A record whose files are all unreadable now is gone too, since none of them is counted.
