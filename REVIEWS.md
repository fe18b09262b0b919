# Reviews
Each tells of the program as it was then. Bugs 1 to 5 have since been fixed.

## 2027-01-07, after `--same-paths`
Red and blue below are on separate disks.

### Bugs, worst first
**1. If a drive goes away while the script runs, its copies land on the laptop without a word.**
- Input: red has 300 photographs that blue lacks. Run the script from
  `--drive red truck --drive blue tent --script`. After 0.1 s, make blue's path lead to an empty,
  writable folder on another disk, as it does when a drive is unmounted and its mount point stays.
  No disk could be mounted here, so blue was renamed, and a link to that folder put in its place.
- Right: it leaves nothing there, says so, and exits with 1. NOTES.md says that "the script stops at
  a drive whose device number has changed since the survey", and rules 5 and 15 say that a copy goes
  to another truck or tent, where the report said.
- Seen: in all 10 runs, some 265 copies went into a new real-copies-1 on the other disk. In 7, the
  script printed nothing and exited with 0. The other 3 reported just one file as "not copied".
  With `--same-paths`, the copy that was under way landed there unreported, and the next was
  refused.

**2. A Turkish place in capitals is a second place, which gives a false "Safe".**
- Input: each drive has rex/skull.jpg, and both are in the tent, which is çadır, or ÇADIR in
  capitals: `--drive red çadır --drive blue ÇADIR`.
- Right: "At risk: 1 of 1 record" and exit 1, as for Палатка and ПАЛАТКА. NOTES.md says that places
  that differ only in case are one place.
- Seen: "Safe: 1 record" and exit 0. It's the same for `İkinci kamyon` and `ikinci kamyon`.
- Drives' names do it too. Catalog red as `.drive-kırmızı`, and change that to `.drive-KIRMIZI`.
  Then `--drive red truck --catalog red.cat jeep` counts the one drive twice, and says "Safe".

### Gaps that could hurt, for the owner to decide
Each was seen, and none contradicts NOTES.md.
- **A .part file can be the backup.** `kill -9` while the script checked a copy of 839 MB left a
  whole real-copies-N.part. The next survey said "Safe" and didn't name it, even with `--all`.
  Deleting it, as README.md advises, left one copy. Should such a file be listed?
- **The script can fill the wrong drive.** With a drive named green at blue's path and device
  number, as can happen when drives take turns in one port, it copied to green and exited with 0.
  Should it check the drive's name?
- **A short file that happens to begin another is never backed up.** The only rex/count.txt held
  `12`, and trike/count.txt held `120`, with no newlines. The first was listed as shortened, no copy
  was proposed, and the report said "Safe". Should a file at an unrelated path be judged so?
- **Two equal stumps are "Safe"** if no plugged-in drive has the whole file.
- **An old catalog is trusted.** A photograph that was moved from blue to red after blue was
  cataloged counted on both, and was "Safe". So was one that was replaced while it was being read.
- **The only copy may be in the trash or lost+found,** and the report still says "Safe".
- **A file that's damaged after the survey is copied** if its size is the same. One that had become
  all zeros was, with exit 0.
- **`truck 1` is a second place if it's typed with two spaces,** or a no-break space. That's "Safe".
- **A copy whose own path is free may not keep it.** Red had Trike/IMG_1.jpg, and green, in the same
  truck, had trike/IMG_1.jpg to IMG_3.jpg. All three of green's were sent to blue/real-copies-1.
- **A shared header is slow.** 200,000 files of 4 to 8 kB with the same first 4 kB took 40 s.

### Tried, with nothing wrong
- 1,500 random sets of three drives with clashing paths, capitals, links, stumps, trash and old
  real-copies-N. `--same-paths` changed only where copies land, each landed where the report said,
  nothing else changed, and the next survey had nothing at risk.
- Some 290 odd names, with every allowed byte, through both kinds of script and a catalog. Odd
  spellings of a drive's folder, a drive reached by a link, 600 nested folders and extreme dates.
- A file that's cut, grows or is overwritten while it's read, a catalog from a pipe, the script
  piped into `sh` and run twice, and a file of 26 GB that doesn't fit.
- 150,000 copies in 20,000 specimens, with 100,000 links: 5.9 s, or 6.8 s with `--same-paths`.

Not tried: real mounts, a nearly full disk, a file system that ignores case, and denied permissions,
since the review ran as root.

## 2027-01-07, a second look
The code is as it was for the review above, whose bugs and gaps still stand.

### Bugs, worst first
**3. `--same-paths` can destroy data in a database that's already on the target drive.**
- Input: each drive has its own rex/finds.db, made by SQLite with `journal_mode=wal`. Blue's has the
  rows skull and femur. Red's has skull, and also tooth, which is still in rex/finds.db-wal since
  its program ended without closing it. Red's folder is read-only. Run the script from
  `--drive red truck --drive blue tent --same-paths --script`, and then query blue/rex/finds.db.
- Right: skull and femur, as before. A backup mustn't spoil what's on the drive, and README.md says
  that "a copy replaces nothing". Without the option, blue's database is unharmed, and the copy of
  red's has both its rows.
- Seen: red's finds.db went into blue/real-copies-1, but its -wal and -shm files went beside blue's
  own database. The script exited with 0. The query gave skull and tooth, and after it femur was in
  no file on either drive. The copy of red's database had only skull. If red can take copies, blue's
  database is spoiled too, but its old contents are saved in red/real-copies-1.
- Each file does land where the report and NOTES.md say, so a cure changes a rule. It bears on the
  open question in NOTES.md.

**4. The script doesn't stop at a source drive that has changed, and copies another drive's files.**
- Input: red has rex/tooth.jpg, which holds "tooth" and a newline. Print the script. Then make red's
  path lead to a disk with another device number, whose rex/tooth.jpg holds "femur" and a newline.
  Two camera cards can share a mount point, names and sizes in this way. Here red was renamed, and
  a link put in its place. Run the script.
- Right: it says that red isn't on the disk that was surveyed, copies nothing and exits with 1.
  NOTES.md says that "the script stops at a drive whose device number has changed since the survey",
  and the ticket that it "checks each drive".
- Seen: it printed nothing and exited with 0, and blue's new tooth.jpg held "femur". The real tooth
  still had one copy. It's the same with `--same-paths`. Unlike bug 1, this is the source, and it
  changed before the script began.

**5. Ctrl-\ leaves part of a copy.** This one is minor, since the next survey lists it as shortened.
- Input: red has a scan of 800 MB. Run `sh copy.sh`, where `sh` is dash, and after 0.1 s send
  SIGQUIT to its process group, as Ctrl-\ does.
- Right: nothing is left. README.md says that "if it's stopped, as by Ctrl-C, it removes the copy
  that it was making", and only excepts a power cut, `kill -9` and a pulled drive.
- Seen: 270 MB stayed as blue/real-copies-1/rex/scan.tif. With `--same-paths`, a .part file stayed.

### Gaps that could hurt, for the owner to decide
Each was seen, and none contradicts NOTES.md.
- **README.md's command for a catalog wipes the old one if the drive is away.**
  `--make-catalog red > red.cat` was refused, but the shell had already emptied red.cat. Should
  README.md say to write a new file, and rename it afterwards?
- **One stray file makes a bare mount point pass for a drive.** With only an empty .DS_Store in the
  folder, the script filled it, and the next survey said "Safe". Should every drive need a name?
- **A renamed drive is its own backup.** With `.drive-red` changed to `.drive-red2`, red and its old
  catalog in another place were "Safe". The ticket accepts this.
- **A copy can lose its specimen.** Red had one photograph as both DCIM/IMG_1.jpg and
  MOR-7/tooth.jpg. With `--specimens 'MOR-*' --same-paths`, MOR-7/tooth.jpg was listed as at risk,
  but the one proposed copy was blue/DCIM/IMG_1.jpg. Should a specimen's path be preferred?
- **"No room" can depend on the order of the drives.** Green, which is read-only, and red each had
  90 files of 1 MB at risk. Red and blue each had 100 MB free, and all three were in different
  places. Given as green, blue, red, 37 records had "No room". As red, green, blue, all fitted.
- **An interrupted copy of full length isn't noticed.** Blue's rex/jaw.jpg had the first 5 kB of
  red's 100 kB, and then zeros. It was backed up as a record of its own, and the report then said
  "Safe" without naming it. Two equal files that hold nothing but zeros are "Safe" too.
- **A padded file discredits the good copies.** Red had FOUND.000/FILE0000.CHK, holding a photograph
  and then zeros, as a disk repair can leave. Both whole copies of the photograph were listed as
  shortened, which invites deleting them, and the .CHK file was proposed in their place.
- **A script that's cut at the end of a line exits with 0.** One made 1 of its 3 copies, silently.

### Tried, with nothing wrong
- 1,500 random sets of four drives, each plugged in, away, or changed since its catalog, with files
  that end or differ at a power of two up to 256 KiB, or a byte from it. The verdict, the exit code,
  the number gone and the specimens' counts matched a separate model.
- Denied permissions, by dropping root's right to override them: closed files, folders that can only
  be listed, entered or written, links into those, and a read-only drive, with a script and a catalog.
- 672 runs in which `strace` was set to fail a call of the system. None said "Safe", hung or panicked.
- 150 nearly full drives, with the free blocks and inodes faked by `strace`. The copies, made on ext4
  with and without `--same-paths`, never took more than was said to be free.
- Signals during a survey or a catalog, Ctrl-C twice, a closed or full standard output, `-d` and
  malformed options, drives' folders with wildcards or bad bytes in their names, and one real mount.
- A million files: 27 s to catalog, and 2 s and 1 GB to use the catalog. 40 catalogs of 50,000 files
  took 3 s, 100,000 stray links 1.7 s, and 300 drives 0.5 s.

Still not tried: a real unmount, a disk that's really full, and FAT or another that ignores case.
