# How Many Real Copies

Surveys an expedition's drives on Linux. It matches files by contents, whatever their names, counts
the independent copies of each specimen's records, shows what the loss of any one truck or tent
would take with it, and proposes copies that fit the drives' free space. It only reads the drives.

## Running it
Build it with `stet build`, which writes tmp/main, and put that on your PATH as `real-copies`. Give
it each drive's folder, and the place that the drive travels in, as in
`--drive /media/red truck --drive /media/blue tent`. To try it with no drives:

    mkdir -p red/rex blue/rex
    echo skull > red/rex/skull.jpg
    echo tooth > red/rex/tooth.jpg
    echo femur > red/rex/femur.jpg
    cp red/rex/tooth.jpg blue/rex/IMG_2.jpg
    ln -s ../../red/rex/skull.jpg blue/rex/skull.jpg
    head -c 3 red/rex/femur.jpg > blue/rex/femur.jpg
    real-copies --pretend-separate --drive red truck --drive blue tent

Part of the report is:

    At risk: 2 of 3 records could be lost with one truck or tent.

    Records at risk
      rex
        red/rex/femur.jpg  6 B  1 copy  only in truck
        red/rex/skull.jpg  6 B  1 copy  only in truck

    Not counted as copies
      blue/rex/femur.jpg  shortened: 3 of the 6 bytes of red/rex/femur.jpg
      blue/rex/skull.jpg  only a link to ../../red/rex/skull.jpg

    Proposed copies
      from red (truck) into blue/real-copies-1 (tent)
        rex/femur.jpg  6 B
        rex/skull.jpg  6 B

A record's *copies* are the drives that hold it, and its *independent copies* are the places. To
make the proposed copies, each in a new folder named real-copies-N:

    real-copies --pretend-separate --drive red truck --drive blue tent --script > copy.sh
    sh copy.sh

A copy is made from a file in a specimen's folder, if a plugged-in drive has one. A record that's
under several specimens still gets one copy, so that copy is under only one of them.

If a file's size or contents are no longer what the survey found, the script leaves no copy of it,
says so on standard error, goes on with the rest, and exits with 1. If it's stopped, as by Ctrl-C,
it removes the copy that it was making.

If a drive that it's copying to or from goes away, or has another device number, it says that the
drive "is not on the disk that was surveyed", stops, and exits with 1. Finished copies stay, and
nothing lands on the disk behind the mount point. But **a different target with the same path and
device number isn't noticed,** as can happen when two cards take turns in one reader.

| Option | What it does |
|-|-|
| `--make-catalog FOLDER` | Prints one drive's catalog, and takes no other option. |
| `--catalog FILE PLACE` | Counts a drive that's away, or shows what a plugged-in one has lost. It may be repeated. |
| `--specimens 'MOR-*'` | A file's specimen is the first folder on its path that matches, with `*` and `?` as wildcards. By default it's the first folder. |
| `--all` | Lists the safe records too. |
| `--script` | Prints a shell script that makes and checks the copies, with the report as its comments. |
| `--same-paths` | Gives each copy the path that its file has, in place of a new real-copies-N, unless that can't be used. |
| `--pretend-separate` | Allows empty folders, and folders on one disk. They're otherwise refused, since that's how unplugged drives look. |

Places are compared in capitals or not, with i, I, ı and İ as one letter, and any run of white space
as one space. So are drives' names. **Any other spelling is another place,** so two drives in
`truck 1` and `truck1` pass for independent copies.

A drive whose folder has nothing in it is refused, so make a folder on a new drive first. Still
check that each drive is plugged in, since a mount point with something left in it isn't noticed.

Don't move or change files while a survey runs. One that's moved from one drive to another between
their reads counts on both.

It exits with 0 if every record is safe, with 1 if any is at risk, something was unreadable or is
unaccounted for, or no record was found, with 2 if the drives can't be surveyed as given, and with 3
if output was lost. A catalog that's printed exits with 0, whatever is in it.

Every byte is read, on several drives at once. On a fast disk that's about 1 GB a second for each
drive, and 370,000 small files took 5 s and 250 MB. Files of thousands of different sizes that all
begin with the same long header are slower: 16,000 with one of 8 kB took 12 s.

## Copies in their specimen's own folder
With `--same-paths`, red/rex/tooth.jpg is copied to blue/rex/tooth.jpg. The script uses the folders
that are there, and makes any that are missing. The path is kept whole, even if it begins with an
old real-copies-N. The same records go to the same drives as without the option, and the rest of the
report and the exit code are the same too.

**A copy replaces nothing, so one whose path can't be used still goes into a new real-copies-N.**
The report shows which:

    Proposed copies
      from red (truck) into blue (tent)
        rex/tooth.jpg  6 B
      from red (truck) into blue/real-copies-1 (tent)
        rex/jaw.jpg  6 B

That happens if anything is at the path, even a shortened copy or a link, or if a copy from another
drive is going there. It also happens if the path leads through a file, a link, a mounted disk or
the trash, or into a folder that can't be listed or written. If such a copy's folder isn't on the
drive yet, the other copies for that folder may go with it.

Two files or links are *companions* if they're in one folder and their names match, in capitals or
not, before the last dot, as finds.db and finds.db-wal do. A name with no dot after its first
character is taken whole. A journal beside the wrong database can spoil it, so a copy only keeps its
path if each companion already there is a counted file that's also beside the original, with the
same name and contents. If copies from two drives would become companions, only those from the drive
given first keep their paths. **Files that belong together under other names aren't recognized,**
such as IMG_1.CR2 and IMG_1.CR2.xmp, or a database called finds and its finds-wal.

The script looks again before each copy. If the path has been taken since, or leads through a link
or another disk, or now has a companion that the original lacks, it says so, goes on with the rest,
and exits with 1. Unlike the survey, it only knows the capitals A to Z. A copy is called
real-copies-N.part until it's been checked. If a power cut leaves such a file, delete it and then
survey again, since a whole one counts as a copy.

Looking up the paths and companions of 300,000 copies added 2 s to a survey of 7 s. The script lists
a copy's folder each time, so 5,000 tiny files in one folder took 39 s, and 19 s without the option.

## Drives that are away
Name each drive by an empty file at its top, in capitals or not, and catalog it before it leaves:

    touch red/.drive-red blue/.drive-blue
    real-copies --make-catalog red > red.cat
    real-copies --make-catalog blue > blue.cat
    real-copies --drive red truck --catalog red.cat truck --catalog blue.cat tent

Don't write a catalog straight onto its own drive, where it would list itself as an empty file.

**Only its name identifies a cataloged drive.** So give each disk one name, and keep it. A drive
that's renamed counts again by its old catalog, and so does a named folder inside it that has a
catalog of its own. When catalogs are made or used, each plugged-in drive needs exactly one name.
Two drives or two catalogs with one name are refused, and so is a catalog that isn't whole. Its last
line is a digest of the rest, which shows damage, but not forgery.

A drive is *away* if its catalog is given and no `--drive` has its name. It's shown as `[blue]`, and
counts as it was when cataloged, in the place that's given now. Whatever wasn't counted then is
listed, and rules out "Safe" just as it did then, so a link to another drive stays stray.

    Away: [blue], cataloged 2027-01-07 18:05 UTC.

Copies are only proposed between plugged-in drives. A record at risk that's only on drives that are
away is listed under "Plug in to copy".

A file that's away is also shortened if it's the beginning of one that's plugged in. But **a catalog
can't show that another drive's file is the beginning of one of its own.** So while the whole file
is away, that short file is a record of its own, and two of them can be "Safe".

A plugged-in drive counts only for what's on it now, in the place that's given with `--drive`. A
record in its catalog is *gone* if no drive, plugged in or away, has a counted file with its
contents, and no counted plugged-in file begins with them, as a log that has grown does. It's listed
under "Gone since it was cataloged", and rules out "Safe". The cure is to put it back, or to make a
new catalog, which forgets it.

    Unaccounted for: 1 record is gone.

A catalog takes about 200 bytes a file. Two with 300,000 files in all were used in 1.4 s and 240 MB.

## Stray links
A symbolic link is *stray* unless, followed to its end, it reaches a file or folder that the survey
went through on one of the drives. So it's stray if it leads nowhere, loops, can't be followed, or
ends outside the drives or in a part that's skipped, such as the trash. While any link is stray, the
report doesn't say "Safe". It says this instead, and marks each under "Not counted as copies":

    At risk: 0 of 1 record could be lost with one truck or tent.
    Unaccounted for: 1 link leads to nothing that was surveyed.

Nothing outside the drives is read or counted, and no copy is proposed for a stray link. The survey
doesn't guess from the link's name whether the photograph is safe elsewhere. The cure is to give the
missing drive with `--drive`, put the real file there or delete the link.

A link that ends outside the drives also gets a line on standard error, up to 65 in all, which
begins "Limits: denied a read" and says where it ends. That's the program being kept to the drives,
and the report is still complete.

## Empty files and mounted disks
An empty file may be all that's left of a photograph, so it rules out "Safe" as a stray link does,
unless it's a *marker*, whose own name begins with a dot, as .nomedia's does. The survey doesn't
guess from the name whether the photograph is whole elsewhere. The cure is to put the real file
there or delete the empty one.

    Unaccounted for: 2 files are empty.

A disk that's mounted inside a drive's folder is skipped, and may hold the only copy of something.
So it rules out "Safe" too, unless the folder that it's mounted at is also given with `--drive`.

    Unaccounted for: 1 mounted disk wasn't surveyed.

No copy is proposed for either, and both are listed under "Not counted as copies".

## What's proved
The proofs are about runs that don't crash, and take the system's answers as true. That names are
looked up in the right drive's folder is only tested, both for a survey and for `--same-paths`.

**Which files count on the plugged-in drives**
- Without `--pretend-separate`, no drive is read until a name has been seen in each one's folder.
- A drive is only scanned if it's still on the disk that it was on at the start. The scan misses no
  name in a folder that it lists. Each is counted, listed under "Not counted as copies", or is a
  folder that's gone through in its turn.
- A file only counts if the system called it a regular file on that drive's disk, it isn't empty,
  and it was read without a failure, by that name or a hard link. So no symbolic link counts. Hard
  links to one file count on one drive only.
- The size and SHA-256 digest of an opened file are those of all its bytes, if it doesn't change
  meanwhile. Opening the right file, and noticing that it changed, are only tested.
- No counted file is the beginning of another. That's proved in three parts: a file's beginning
  always shares a short hash with it; wherever two counted files do, the longer was read again at
  the shorter one's size, and differed; and that second read gives the digest of those bytes.
- Whatever a scan couldn't read is tried again, and no counted file is a beginning that it then
  gave. That it's read at every size that matters, as far as its damage allows, is only tested.
- A file that was read is only left out if it's empty, the beginning of another that was read again,
  a hard link to one on an earlier drive, or unreadable the second time.
- Every link that a scan meets is listed, as a link or as unreadable. It's stray exactly when its
  end isn't a file that was read or a folder that was listed. Finding its end is only tested.

**Catalogs**
- If any catalog is given, no drive is read until each plugged-in one has shown exactly one name, no
  two of them or of the catalogs have the same, and each catalog has ended with the digest of its
  other lines. Which files are names, and which spellings are one name, are only tested.
- There's one drive away for each catalog whose name no plugged-in drive has, in the place that went
  with it. Each of its cataloged files is counted or listed, and all that it left out is listed for
  the same reason. No other file counts by a catalog.
- Wherever a cataloged file shares its short hash with a longer, counted, plugged-in file, that was
  read again at its size. If it began so, the file isn't counted on a drive that's away.
- A record in a plugged-in drive's catalog is gone, once, exactly when no counted file has its
  contents or was seen to begin with them.
- A new catalog has just the files that its survey counted, and all that it listed. That it's saved
  and read back unchanged, with the right short hashes, is only tested.

**What's at risk**
- Of the files that are counted, those with the same size and digest form one record, and none is
  dropped. Each record is filed under a specimen, or under none. Choosing which is only tested.
- A drive counts as one copy however many times it holds a record, and a place as one independent
  copy however many of its drives do. Without `--pretend-separate`, no two plugged-in drives have
  one device number.
- A record is at risk exactly when all its counted files are in one place. The survey is only safe
  if no record is at risk or gone, and nothing is listed as unreadable, as a stray link, as empty
  (other than a marker), or as a mounted disk that's in a drive that's away, or whose device and
  inode aren't those of a plugged-in drive's folder. If it found any records, nothing else keeps it
  from being safe. That empty files and mounted disks are listed as such, with the right numbers, is
  only tested.
- The report begins with "Safe" exactly when the survey is safe, and so do the script's comments.
  Otherwise the report's first line gives the number at risk, or says that there are no records.
- After a survey, the exit code is 0 if it's safe and 1 if it isn't, or 3 if the output was lost.

**The proposed copies**
- All together they fit the bytes and the inodes that the system said were available on each disk,
  counting whole blocks, their index, the names and the new folders as NOTES.md gives them. That
  they make no more folders than that with `--same-paths` is only tested.
- Each goes from a plugged-in drive to one that was found writable, in a place that has no counted
  file of its record.
- Each record at risk that a plugged-in drive holds gets one proposed copy, or is listed as having
  no room, and nothing else does. The other records at risk are those that wait. One only has no
  room if no drive elsewhere, as it was measured, could take its chosen file beside the other
  copies. That this file is a plugged-in one, and that a drive is measured whenever it can be, are
  only tested.
- The chosen file is in a specimen's folder if any plugged-in file of its record is. Which folders
  are specimens' is only tested.
- Each copy is in just one *batch*, which is a table under "Proposed copies", and that batch goes to
  the drive where room was found for it.
- Without `--same-paths`, each batch goes into a new folder. A new folder's name wasn't at the top
  of its drive, in ASCII capitals or not, isn't another batch's there, and doesn't begin the path of
  a copy that keeps its own.
- A copy only keeps its path if the survey saw nothing there, and each folder on its way was missing
  or a real folder on that drive's disk. Which of the free paths are kept, and that none is in the
  trash or in a folder that can't be listed or written, is only tested.
- When two drives send to a third, their copies never keep the same path, and neither puts a file
  where the other needs a folder. For paths that differ in capitals, that's only tested.
- Where a copy keeps its path, each companion that was seen there is counted on both drives, with
  the same path and contents, and no other drive's copy becomes its companion. Finding the
  companions on a drive, and which names match, are only tested.
- The report has a table for each batch, made from one row for each file. The script has a part for
  each batch, with its drives' real paths and disks, and a command for each file, with the size and
  digest that the survey found. No line of the report can run as a command. **That a copy lands
  where its table's heading says is only tested,** as are the tables' layout and the quoting of
  names.
- The program writes no file.

## What's only tested
- That the parts above add up, that whatever can be read is, that the trash and other disks are
  skipped, and the reason that's given for each name. The survey is compared with a slow model on
  generated drives, with subfolders and files of up to 70 kB, and tried with bad sectors, with each
  call of the disk failing, and with a drive unplugged before each call. The built program is run on
  20,000 records, a file of over 4 GiB, and 5,000 specimens that share a file.
- That the parts about catalogs add up. What's at risk, shortened, waiting and gone is compared with
  a slow model, on generated drives that change after they're cataloged. A catalog is tried with a
  cut and with damage at each byte, and the built program with odd names and 20,000 records.
- Where links end. That's compared with a slow model on generated links, and tried on a real file
  system.
- Which folders are trash, on generated paths in any capitals. Which mounted disks were given as
  drives, on generated mounts and spellings, but only on a simulated machine.
- Refusing a folder that's inside another drive's.
- Which spellings are one place or one name, on generated spellings and on every letter's capitals.
- The rest of the report. The losses, the records at risk by specimen and those with no room are
  compared with a slow model, and the other totals and lists have examples.
- What the script's commands do, on a real file system, with a file changing or either drive
  swapped before each step. On generated drives, its copies are carried out. A second survey then
  has to find at risk only what had no room, and no single loss may part a copy from its specimen.
- That `--same-paths` changes only where copies land. Where they do is compared with a slow model,
  on generated drives whose paths or companions clash. Its script is run on a real file system, with
  the path taken, the size changed or a signal sent before each step, with companions that came
  after the survey, and three times at once.

## What's neither
- The allowance for a file's index, its name and its folders is an estimate, and so is the size of
  a block, which may be too small for exFAT through FUSE. It was enough for 6,000 files with long
  names on ext4. It hasn't been tried on a disk that's nearly full, or on FAT or exFAT.
- A drive may fill up, or a file change, after it was last measured or read. A file that grows
  while it's being copied takes more room until that's done.
- A power cut, `kill -9` or a pulled drive can leave part of a copy. The next survey lists it as
  shortened or empty.
- With `--same-paths`, the script wouldn't notice a folder that became a link, or a companion that
  came, in the instant between its look and its copy. The option hasn't been tried on a real file
  system that ignores case. There, one drive's rex and Rex become one folder in a real-copies-N, so
  their files could become companions.
- No drive has really been unmounted under the script. The tests put a link to another disk at its
  path.

NOTES.md has the choices that the spec left open.
