# Reviews

## 2027-01-07, after `--same-paths`
Red and blue below are on separate disks.

### Bugs, worst first
**1. If a drive goes away while the script runs, its copies land on the laptop without a word.**
- Input: red has 300 photographs that blue lacks. Run the script from
  `--drive red truck --drive blue tent --script`. After 0.1 s, make blue's path lead to an empty,
  writable folder on another disk, as it does when a drive is unmounted and its mount point stays.
  No disk could be mounted here, so blue was renamed, and a link to that folder put in its place.
- Right: it leaves nothing there, says so, and exits with 1. NOTES.md says that "the script stops at
  a drive whose device number has changed since the survey", and rules 5 and 15 say that a copy goes
  to another truck or tent, where the report said.
- Seen: in all 10 runs, some 265 copies went into a new real-copies-1 on the other disk. In 7, the
  script printed nothing and exited with 0. The other 3 reported just one file as "not copied".
  With `--same-paths`, the copy that was under way landed there unreported, and the next was
  refused.

**2. A Turkish place in capitals is a second place, which gives a false "Safe".**
- Input: each drive has rex/skull.jpg, and both are in the tent, which is çadır, or ÇADIR in
  capitals: `--drive red çadır --drive blue ÇADIR`.
- Right: "At risk: 1 of 1 record" and exit 1, as for Палатка and ПАЛАТКА. NOTES.md says that places
  that differ only in case are one place.
- Seen: "Safe: 1 record" and exit 0. It's the same for `İkinci kamyon` and `ikinci kamyon`.
- Drives' names do it too. Catalog red as `.drive-kırmızı`, and change that to `.drive-KIRMIZI`.
  Then `--drive red truck --catalog red.cat jeep` counts the one drive twice, and says "Safe".

### Gaps that could hurt, for the owner to decide
Each was seen, and none contradicts NOTES.md.
- **A .part file can be the backup.** `kill -9` while the script checked a copy of 839 MB left a
  whole real-copies-N.part. The next survey said "Safe" and didn't name it, even with `--all`.
  Deleting it, as README.md advises, left one copy. Should such a file be listed?
- **The script can fill the wrong drive.** With a drive named green at blue's path and device
  number, as can happen when drives take turns in one port, it copied to green and exited with 0.
  Should it check the drive's name?
- **A short file that happens to begin another is never backed up.** The only rex/count.txt held
  `12`, and trike/count.txt held `120`, with no newlines. The first was listed as shortened, no copy
  was proposed, and the report said "Safe". Should a file at an unrelated path be judged so?
- **Two equal stumps are "Safe"** if no plugged-in drive has the whole file.
- **An old catalog is trusted.** A photograph that was moved from blue to red after blue was
  cataloged counted on both, and was "Safe". So was one that was replaced while it was being read.
- **The only copy may be in the trash or lost+found,** and the report still says "Safe".
- **A file that's damaged after the survey is copied** if its size is the same. One that had become
  all zeros was, with exit 0.
- **`truck 1` is a second place if it's typed with two spaces,** or a no-break space. That's "Safe".
- **A copy whose own path is free may not keep it.** Red had Trike/IMG_1.jpg, and green, in the same
  truck, had trike/IMG_1.jpg to IMG_3.jpg. All three of green's were sent to blue/real-copies-1.
- **A shared header is slow.** 200,000 files of 4 to 8 kB with the same first 4 kB took 40 s.

### Tried, with nothing wrong
- 1,500 random sets of three drives with clashing paths, capitals, links, stumps, trash and old
  real-copies-N. `--same-paths` changed only where copies land, each landed where the report said,
  nothing else changed, and the next survey had nothing at risk.
- Some 290 odd names, with every allowed byte, through both kinds of script and a catalog. Odd
  spellings of a drive's folder, a drive reached by a link, 600 nested folders and extreme dates.
- A file that's cut, grows or is overwritten while it's read, a catalog from a pipe, the script
  piped into `sh` and run twice, and a file of 26 GB that doesn't fit.
- 150,000 copies in 20,000 specimens, with 100,000 links: 5.9 s, or 6.8 s with `--same-paths`.

Not tried: real mounts, a nearly full disk, a file system that ignores case, and denied permissions,
since the review ran as root.
