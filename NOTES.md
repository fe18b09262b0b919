# Notes

## Open questions about the spec
- **Which specimen does a file belong to?** The spec doesn't say. It's taken to be the file's first
  folder below the drive's.
- **How is a shortened file known?** There's no list of what the files should be, so a file is
  shortened if it's empty, or is the exact beginning of a longer file on any drive. If no longer
  one can be read anywhere, it's the best that's left, and is a record of its own.
- **May two drives' folders be on one disk?** Then they aren't two drives, so the survey refuses
  them unless the leader says to pretend.

## Rules that must always hold
1. Links and duplicates on one drive count as one copy, and a link never passes for a backup.
2. Drives that travel together share one fate: a record is only called safe if, whichever truck or
   tent is lost, a copy is left somewhere else.
3. An unreadable or shortened file is never counted as a backup, and I'm told about it.
4. No proposed copy overfills its drive, even when all of them are made.
5. A proposed copy really protects its record: it goes to another truck or tent, and replaces
   nothing.
6. The survey changes nothing on my drives.
