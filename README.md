# How Many Real Copies

Surveys an expedition's drives on Linux. It matches files by contents, whatever their names, counts
the independent copies of each specimen's records, shows what the loss of any one truck or tent
would take with it, and proposes copies that fit the drives' free space. It only reads the drives.

## Running it
Build it with `stet build`, which writes tmp/main, and put that on your PATH as `real-copies`. Give
it each drive's folder, and the place that the drive travels in, as in
`--drive /media/red truck --drive /media/blue tent`. To try it with no drives:

    mkdir -p red/rex blue/rex
    echo skull > red/rex/skull.jpg
    echo tooth > red/rex/tooth.jpg
    echo femur > red/rex/femur.jpg
    cp red/rex/tooth.jpg blue/rex/IMG_2.jpg
    ln -s ../../red/rex/skull.jpg blue/rex/skull.jpg
    head -c 3 red/rex/femur.jpg > blue/rex/femur.jpg
    real-copies --pretend-separate --drive red truck --drive blue tent

Part of the report is:

    At risk: 2 of 3 records could be lost with one truck or tent.

    Records at risk
      rex
        red/rex/femur.jpg  6 B  1 copy  only in truck
        red/rex/skull.jpg  6 B  1 copy  only in truck

    Not counted as copies
      blue/rex/femur.jpg  shortened: 3 of the 6 bytes of red/rex/femur.jpg
      blue/rex/skull.jpg  only a link to ../../red/rex/skull.jpg

    Proposed copies
      from red (truck) into blue/real-copies-1 (tent)
        rex/femur.jpg  6 B
        rex/skull.jpg  6 B

A record's *copies* are the drives that hold it, and its *independent copies* are the places. To
make the proposed copies, each in a new folder named real-copies-N:

    real-copies --pretend-separate --drive red truck --drive blue tent --script > copy.sh
    sh copy.sh

| Option | What it does |
|-|-|
| `--specimens 'MOR-*'` | A file's specimen is the first folder on its path that matches, with `*` and `?` as wildcards. By default it's the first folder. |
| `--all` | Lists the safe records too. |
| `--script` | Prints a shell script that makes and checks the copies, with the report as its comments. |
| `--pretend-separate` | Allows folders on one disk. They're otherwise refused, since that's how an unplugged drive looks. |

It exits with 0 if every record is safe, with 1 if any is at risk, something was unreadable, a link
is stray or no record was found, with 2 if the drives can't be surveyed as given, and with 3 if
output was lost.

Every byte is read, on several drives at once. On a fast disk that's about 1 GB a second for each
drive, and 370,000 small files took 5 s and 250 MB.

## Stray links
A symbolic link is *stray* unless, followed to its end, it reaches a file or folder that the survey
went through on one of the drives. So it's stray if it leads nowhere, loops, can't be followed, or
ends outside the drives or in a part that's skipped, such as the trash. While any link is stray, the
report doesn't say "Safe". It says this instead, and marks each under "Not counted as copies":

    At risk: 0 of 1 record could be lost with one truck or tent.
    Unaccounted for: 1 link leads to nothing that was surveyed.

Nothing outside the drives is read or counted, and no copy is proposed for a stray link. The survey
doesn't guess from the link's name whether the photograph is safe elsewhere. The cure is to give the
missing drive with `--drive`, put the real file there or delete the link.

A link that ends outside the drives also gets a line on standard error, up to 65 in all, which
begins "Limits: denied a read" and says where it ends. That's the program being kept to the drives,
and the report is still complete.

## What's proved
- Of the files that are counted, those with the same size and SHA-256 digest form one record, and
  none is dropped.
- A drive counts as one copy however many times it holds a record, and a place as one independent
  copy however many of its drives do.
- A record is at risk exactly when all its counted files are in one place. The survey is only safe
  if no record is at risk and nothing is listed as unreadable or as a stray link. If it found any
  records, nothing else keeps it from being safe.
- The proposed copies, all together and in whole blocks, fit the free space that was measured on
  each disk. Each goes to a drive that was found writable, in another place than its source.
- Each record at risk gets a proposed copy, or is listed as having no room.
- The program writes no file.

## What's only tested
- Which files are counted: links, duplicates, and unreadable, shortened and empty files. That's
  compared with a slow model on generated drives, and tried with each call of the disk failing.
- Which links are stray. That's compared with a slow model on generated links, and tried on a real
  file system.
- Telling disks apart, measuring free space, and the allowance for folders, names and inodes.
- That a record goes without a copy only when no drive elsewhere has room left for it.
- Sorting by specimen, the report's wording and totals, the exit codes, and the new folders' names.
- The script, which is run on a real file system.

NOTES.md has the choices that the spec left open.
