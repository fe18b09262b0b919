# How Many Real Copies

A fossil expedition backs up its photographs to whichever drive is handy, and some of what look like
backups are only links or broken copies. This Linux program reads the drives, and tells you what the
loss of any one truck or tent would take with it. It lists the records at risk by specimen, and
proposes copies that fit the drives' free space. It writes no file itself, but it can print a shell
script that makes those copies.

A *record* is one photograph or document, known by its contents whatever its files are called. A
*place* is a truck or a tent. A record's *copies* are the drives that hold it, and its *independent
copies* are the places. It's *at risk* if it's in only one place.

Read [Limits](#limits) before you rely on a report.

## Trying it
You don't need any drives for this. From the top of the project, build the program:

    stet build
    mkdir tmp/trial
    cp tmp/main tmp/trial/real-copies
    cd tmp/trial
    PATH=$PWD:$PATH

Then make two folders that stand for drives, and survey them. Blue seems to back up all three of
red's photographs, but one is a link and one was cut short.

    mkdir -p red/rex blue/rex
    echo skull > red/rex/skull.jpg
    echo tooth > red/rex/tooth.jpg
    echo femur > red/rex/femur.jpg
    cp red/rex/tooth.jpg blue/rex/IMG_2.jpg
    ln -s ../../red/rex/skull.jpg blue/rex/skull.jpg
    head -c 3 red/rex/femur.jpg > blue/rex/femur.jpg
    real-copies --pretend-separate --drive red truck --drive blue tent

Part of the report is:

    At risk: 2 of 3 records could be lost with one truck or tent.

    Records at risk
      rex
        red/rex/femur.jpg  6 B  1 copy  only in truck
        red/rex/skull.jpg  6 B  1 copy  only in truck

    Not counted as copies
      blue/rex/femur.jpg  shortened: 3 of the 6 bytes of red/rex/femur.jpg
      blue/rex/skull.jpg  only a link to ../../red/rex/skull.jpg

    Proposed copies
      from red (truck) into blue/real-copies-1 (tent)
        rex/femur.jpg  6 B
        rex/skull.jpg  6 B

Now make the proposed copies, and survey again:

    real-copies --pretend-separate --drive red truck --drive blue tent --script > copy.sh
    sh copy.sh
    real-copies --pretend-separate --drive red truck --drive blue tent

This time the report begins:

    Safe: 3 records found, and none would be lost with any one truck or tent.

## Surveying real drives
Leave out `--pretend-separate`, and give each drive's folder and the place that it travels in, as in
`real-copies --drive /media/red truck --drive /media/blue tent`. A drive with nothing on it is
refused, so make a folder on a new one first.

| Option | What it does |
|-|-|
| `--drive FOLDER PLACE` | Surveys a drive that's plugged in. It may be repeated. |
| `--specimens 'MOR-*'` | Takes a file's specimen to be the first folder on its path that matches, with `*` and `?` as wildcards. By default it's the first folder below the drive's. |
| `--all` | Lists the safe records too. |
| `--script` | Prints a shell script that makes and checks the copies, with the report as its comments. |
| `--same-paths` | Gives each copy the path that its file has, unless that can't be used. |
| `--make-catalog FOLDER` | Prints one drive's catalog, and takes no other option. |
| `--catalog FILE PLACE` | Counts a drive that's away, or shows what a plugged-in one has lost. It may be repeated. |
| `--pretend-separate` | Allows empty folders, and folders on one disk. They're otherwise refused, since that's how unplugged drives look. |

The program exits with 0 if the report says "Safe", with 1 if it doesn't, with 2 if the drives can't
be surveyed as given, and with 3 if output was lost. Printing a catalog exits with 0, whatever is in
it.

Every byte is read, on several drives at once. On a fast disk that's about 1 GB a second for each
drive, and 370,000 small files took 5 s and 250 MB.

### What "Safe" means
Links, the trash, and files that are unreadable, empty or shortened are never backups. They're
listed under "Not counted as copies". A file is *shortened* if it's the exact beginning of a longer
one.

The report says "Safe" when it has found records, none is at risk, and there's none of the
following. Each may stand for a photograph that has no backup. The program doesn't guess from a name
whether that photograph is safe elsewhere, and proposes no copy for it.

| What rules out "Safe" | The cure |
|-|-|
| A file or a folder couldn't be read. | Make it readable, or replace it. |
| A symbolic link is *stray*, which means that it doesn't end at a file or folder that was surveyed. It may lead nowhere, loop, or end in the trash or outside the drives. | Give the missing drive with `--drive`, put the real file there, or delete the link. |
| A file is empty, and isn't a *marker*, whose own name begins with a dot, as .nomedia's does. | Put the real file there, or delete the empty one. |
| A disk is mounted inside a drive's folder, and so was skipped. | Give the folder that it's mounted at with `--drive` too. |
| A record is [gone since it was cataloged](#drives-that-are-away). | Put it back, or make a new catalog, which forgets it. |

A link that ends outside the drives also gets a line on standard error, up to 65 in all, which
begins "Limits: denied a read". That's the program being kept to the drives, and the report is still
complete.

## Making the copies
Read the script before you run it. It needs `sh` and GNU coreutils, including `sha256sum`, `stat`
and `sync`. With `--same-paths` it needs GNU `sed` and `cmp` too.

The copies from one drive to another go into a new folder named real-copies-N. If a file's size or
contents are no longer what the survey found, the script leaves no copy of it, says so on standard
error, goes on with the rest, and exits with 1. If it's stopped, as by Ctrl-C, it removes the copy
that it was making.

If a drive that it's copying to or from goes away, or has another device number, it says that the
drive "is not on the disk that was surveyed", stops, and exits with 1. Finished copies stay, and
nothing lands on the disk behind the mount point.

A copy is made from a file in a specimen's folder, if a plugged-in drive has one. A record that's
under several specimens still gets one copy, so that copy is under only one of them.

### Copies in their specimen's own folder
With `--same-paths`, red/rex/tooth.jpg is copied to blue/rex/tooth.jpg, and any missing folders are
made. The same records go to the same drives as without the option. A copy replaces nothing, so one
whose path can't be used still goes into a new real-copies-N, and the report shows which do. That
happens in these cases:
- Something is at the path, even a shortened copy or a link, or another drive's copy is going there.
- The path leads through a file, a link, a mounted disk or the trash, or into a folder that can't be
  listed or written.
- The copy would get a companion that its original lacks.

Two files are *companions* if they're in one folder and their names match, in capitals or not,
before the last dot, as finds.db and finds.db-wal do. A journal beside the wrong database can spoil
it, so each companion that's already there has to be a counted file that's also beside the original,
with the same name and contents. If copies from two drives would become companions, only those from
the drive given first keep their paths.

The script looks again before each copy. If the path has been taken since, or leads through a link
or another disk, or now has a companion that the original lacks, it leaves that copy out, says so,
goes on with the rest, and exits with 1.

## Drives that are away
A *catalog* lets a drive count while it isn't plugged in. Name each drive by an empty file at its
top, and catalog it before it leaves. To go on with the trial, first delete blue's link to red,
which would be stray in blue's catalog:

    rm blue/rex/skull.jpg
    touch red/.drive-red blue/.drive-blue
    real-copies --make-catalog red > red.new && mv red.new red.cat
    real-copies --make-catalog blue > blue.new && mv blue.new blue.cat
    real-copies --drive red truck --catalog red.cat truck --catalog blue.cat tent

Write a new file and rename it, as here, since `> red.cat` would wipe the old catalog even if the
drive were away. Don't write it onto its own drive, where it would list itself as an empty file. A
catalog takes about 200 bytes a file.

When catalogs are made or used, each plugged-in drive needs exactly one name. Two drives or two
catalogs with one name are refused, and so is a catalog that isn't whole.

A drive is *away* if its catalog is given and no `--drive` has its name. It's shown as `[blue]`,
with the time of its catalog, and counts as it was then, in the place that's given now. Whatever
wasn't counted then is listed, and rules out "Safe" just as it did then, so a link to another drive
stays stray. Copies are only proposed between plugged-in drives, so a record at risk that's only on
drives that are away is listed under "Plug in to copy".

A plugged-in drive counts only for what's on it now, in the place that's given with `--drive`. A
record in its catalog is *gone* if no drive, plugged in or away, has a counted file with its
contents, and no counted plugged-in file begins with them, as a log that has grown does.

## Limits
**Files are judged by their contents alone.**
- A short file that happens to begin an unrelated or padded one is listed as shortened, and isn't
  copied. So don't delete files by that list.
- A copy of full length that ends in zeros is a record of its own.
- A shortened file is a record of its own if the whole one is gone, can't be read that far, or is
  only on another drive that's away. Two such files can be "Safe".
- A file that's only in the trash or lost+found doesn't rule out "Safe".

**The survey trusts what you tell it.**
- Places and drives' names are compared in capitals or not, with i, I, ı and İ as one letter, and
  any run of white space as one space. Any other spelling is another place, so two drives in
  `truck 1` and `truck1` pass for independent copies.
- A mount point with something left in it passes for a drive, so check that each is plugged in.
- Don't move or change files while a survey runs. One that's moved from one drive to another between
  their reads counts on both.
- A catalog is trusted however old it is. Its last line shows damage, but not forgery.
- Only its name identifies a cataloged drive, so give each disk one name, and keep it. A drive
  that's renamed counts again by its old catalog, and so does a named folder inside it that has a
  catalog of its own.

**The script can't notice everything.**
- A script that's been cut short can exit with 0, so survey again after copying.
- It doesn't notice a different target with the same path and device number, as when two cards take
  turns in one reader.
- A drive may fill up after it was measured. A file that grows while it's being copied takes more
  room until that's done.
- A power cut, `kill -9` or a pulled drive can leave part of a copy, which the next survey lists as
  shortened or empty. With `--same-paths` it's called real-copies-N.part. Delete that before you
  survey again, since a whole one counts as a copy.
- With `--same-paths`, files that belong together under other names aren't recognized, such as
  IMG_1.CR2 and IMG_1.CR2.xmp, or a database called finds and its finds-wal. The script's own look
  for companions only knows the capitals A to Z. It also misses a link or a companion that comes in
  the instant between that look and the copy.

**Some things are estimated, slow or untried.**
- The room for a file's index, name and folders is an estimate, and so is the size of a block, which
  may be too small for exFAT through FUSE. It was enough for 6,000 files with long names on ext4. It
  hasn't been tried on a disk that's really almost full, or on FAT or exFAT.
- `--same-paths` hasn't been tried on a real file system that ignores case. There, one drive's rex
  and Rex become one folder in a real-copies-N, so their files could become companions.
- No drive has really been unmounted under the script. The tests put a link to another disk at its
  path.
- Files of thousands of sizes that share one long header are slow to survey: 16,000 with a header of
  8 kB took 12 s.
- With `--same-paths` the script lists a copy's folder each time, so 5,000 tiny files in one folder
  took 39 s, and 19 s without the option.

## What's proved, and what's only tested
The compiler proves the following for every input. The proofs are about runs that don't crash, and
take the system's answers as true. Each point also names the part that's only tested.
- **The program writes no file.**
- **No name is missed** in a folder that the survey lists. Each is counted, is listed as not
  counted, or is a folder that's gone through in its turn. That it reads all that it can, skips the
  trash, and gives the right reason for each name is only tested.
- **Only real files count.** A plugged-in file only counts if it's a regular file on its drive's
  disk that isn't empty and was read to its end. Hard links to one file count on one drive only.
  Opening the right file, and noticing that it changed as it was read, are only tested.
- **Of the counted files on plugged-in drives, none is the beginning of another.** Finding every
  beginning of a damaged file is only tested.
- **A record is at risk exactly when all its counted files are in one place.** Files are one record
  if they have the same size and SHA-256 digest, and a drive is one copy however many of them it
  holds. Which spellings are one place, and which specimen a record is under, are only tested.
- **The report says "Safe" exactly when** it has records, none is at risk or gone, and nothing is
  listed that rules it out. A survey exits with 0 only then. Finding where a link ends, and listing
  empty files and mounted disks as such, are only tested.
- **A catalog never stands in for a plugged-in drive of its name,** and is only used if its last
  line is the digest of the rest. Each of the files of a drive that's away is counted or listed.
  Finding a drive's name, and reading a catalog back just as it was saved, are only tested.
- **The proposed copies fit** the free space that the system reported, all together, by the estimate
  in NOTES.md. That they make no more folders than that with `--same-paths` is only tested.
- **Each record at risk on a plugged-in drive gets one proposed copy,** to a writable drive in
  another place, or is listed as having no room. It's only listed so if no such drive, as it was
  measured, could take the file that was chosen for it beside the other copies. That this file is a
  plugged-in one, and that a drive is measured whenever it can be, are only tested.
- **No copy is proposed over something that the survey saw.** It goes into a folder with a new name,
  or to a path that was seen to be free, where no companion was seen that its original lacks.
  Finding the companions, and which of the free paths are used, are only tested.
- **The script has a command for each copy in the report,** with the size and digest that were
  surveyed. All that those commands do is only tested, including that a copy lands where the report
  says. So is the quoting of names in them.

The rest of the report is only tested too, and so is how these parts add up. The tests compare the
program with slow models on generated drives, and try it with bad sectors, failing disks and damaged
catalogs. They run the script on a real file system, with a file changed, a drive swapped or a
signal sent before each step, and run the built program on 20,000 records and a file of over 4 GiB.

## For programmers
NOTES.md has the rules that must always hold, and the smaller ones that this page leaves out. To
check a change, run `stet prove --thorough` and then `stet test --thorough --scripts`. To read the
exact claims, run `stet prove --list-claims`.

| To find | Start at |
|-|-|
| the command line, and the order of the steps | src/main.stet |
| which files count | src/survey.stet, which calls scan, stray_links, hard_links and shortened |
| what's at risk, and what's "Safe" | src/verdict.stet |
| how catalogs are made, used and saved | src/recall.stet and src/catalogs.stet |
| which drive gets each copy | src/plan.stet and src/ledger.stet |
| where on that drive it lands | src/batches.stet, and then arrivals, spots and companions |
| what's printed | src/report.stet, and src/script.stet with helpers.sh and in_place.sh |
| the whole program's tests for one rule | src/scenes/, which runs it on a simulated machine |
| the slow models | src/*_model.tests |
| the tests on a real file system | test/, whose scripts share harness.sh |
