# Notes

## Rules that must always hold
1. Every tablet that had a route within its download limit still has one afterward.
2. A damaged file never counts as part of a route. An empty catalog can't be repaired, so it isn't
   part of a held route either, whatever damage it's reported for.
3. The index never names a file that has been deleted, even after a crash or a power cut.
4. No file is deleted until it has been out of the index, and not held, for a whole grace period.
5. Nothing is deleted but files that this program withdrew, and a dry run changes nothing.
6. A file that no tablet needs does get withdrawn, and then deleted, except as rules 4, 8 and 9 say.
7. No run makes the cheapest route cost more from any edition that a tablet may hold.
8. While no full catalog leads to the newest edition, no file is deleted, and no sound file leaves
   the index.
9. A run never deletes a file that it was told to keep. `--keep` affects only the files that it
   names, and only in that run.
10. Once the index has changed under a run, it deletes one more file at most.

## Other rules
These are the ones that neither SPEC.md nor README.md gives.

### Refusing to run
- A run changes nothing, and fails, if no tablets are listed, or if the index, the ledger or the
  tablets' file is invalid. So it does if a listed or waiting file can't be read, or is a link or
  anything else but a regular file, even if nobody needs it. Tablets may still be able to download
  that file, so it isn't called damaged.
- An index is invalid if it has an unknown field, a name twice, a hidden name, an update that
  doesn't lead forward, or a file that leads past `newest`.
- A tablet's `edition`, `limit` or `at_most` is invalid with an exponent, or above 2^63 - 1.
- An input that's invalid or can't be read is reported first, then a name that's neither listed nor
  waiting, and only then that no sound file leads to the newest edition. Only that last refusal
  prints anything on standard output: the listed files' `damaged` lines, in the index's order. Its
  message is the same whether or not those could be written.
- The argument after `--keep` is always taken as a name, even if it begins with a dash.

### Routes
- Between routes that cost the same, a full catalog wins, and then the file that leads furthest.
- A tablet never ages out. Its routes are kept for as long as it's in the tablets' file. If it's
  there twice, each report counts by itself, with its own limit and `at_most`.
- The editions that a tablet may hold come from the files that are listed or waiting as the run
  begins, including named ones. So a `risk` line can end when the last file that names its edition
  is deleted. A report of 0, or from past the newest edition, gains none from its `at_most`.
- For rule 8, a catalog leads to the newest edition if its route is made of sound files, listed or
  waiting. So a run that restores such a route doesn't warn, and naming a catalog that has no such
  route doesn't end the warning. A run that warns still restores what a tablet needs.
- Any sound file that leads to an edition will do. To make sure that a withdrawn file never comes
  back, delete it by hand.

### Holds and grace periods
- Only the cheapest repairable route from an edition is held, even if its damaged file is lost for
  good. A dearer one is pruned as usual.
- A file is never deleted by the run that withdraws it, even with `--grace-days 0`. The grace period
  is the one that's given to the run that deletes.
- A waiting file loses its date, so that its grace period starts again, when a run holds it, finds
  it listed again, or finds a new modification time. That only counts once the run has saved the
  ledger, which for a hold it tries before it deletes anything. Otherwise the date stands: after a
  dry run, after one that fails or is killed without saving, and in an older ledger that dated held
  files, until a run holds that file. The warning takes no date away, so the first run without it
  deletes what's due and not needed.
- The clock and the publisher are trusted with rule 4. A clock that jumps forward, or was behind
  when a file was withdrawn, shortens a grace period, and one that was ahead then makes it longer.
- A file that takes a waiting file's name is that file, damaged. So unless it's listed, it's deleted
  after a new grace period, or on the old date if it has the same modification time.

### Deleting
- A file that neither the index nor the ledger names is never touched. So if the ledger is lost, the
  files that it named stay for good.
- Files that are due are deleted even if nothing can be saved, so that a run can free a full disk.
  One that can't be deleted doesn't stop the others, but the run fails, and the next one tries
  again.

### The report
- The findings come in the order `damaged`, `ahead`, `stranded`, `risk` and `hold`, and the lines
  about tablets follow the order of the tablets' file. A tablet can be both `ahead` and `stranded`.
- Under the warning, `reserve` counts only files that the run restores, since those that were listed
  would have stayed anyway.
- The summary adds up the sizes that this run found on the disk, in a dry run too. A missing file
  adds no bytes, but still counts as a file.
- A run whose output can't be written, to a full disk or a closed pipe, prints no more but does all
  its work, and then fails. Its log may be on the very disk that it's about to free.

### The lock
- If FOLDER has been replaced by the time that a run gets its lock, or is a link that now leads
  elsewhere, the run takes the new folder's lock and prunes that one. It never changes two folders.
  The 10 seconds before it says that it's waiting count both waits together.
- An index that's rewritten, replaced or removed under a run counts as changed even if its bytes are
  the same, and so does one whose folder is replaced. A new mode, owner or hard link doesn't count.
  Once the run has saved an index of its own, only other bytes or another folder do. A dry run
  doesn't look.
- A run that's stopped by such a change prints no summary. The files that it deleted may still be in
  the ledger, and then the next run prints their `delete` lines again, as it does after a crash.
