# Notes

## Open questions about the spec
- A ledger that was saved before rule 13 doesn't say which files were held. Such a file loses its
  date in the first run that holds it now, but if that run doesn't hold it, the old date stands.
  Should every date start afresh once instead? That would put off all deletions by a grace period.

## Rules that must always hold
1. Every tablet that had a route within its download limit still has one afterward.
2. A damaged file never counts as part of a route.
3. The index never names a file that has been deleted, even after a crash or a power cut.
4. No file is deleted until it has been out of the index for the whole grace period.
5. Nothing is deleted but files that this program withdrew, and a dry run changes nothing.
6. A file that no tablet needs does get withdrawn, and then deleted, except as rules 8, 10 and 13
   say.
7. No run makes the cheapest route cost more from any edition that a tablet may hold.
8. While no full catalog leads to the newest edition, no file is deleted, and no sound file leaves
   the index.
9. If every report's `at_most` is its own `edition`, a run does and prints just what the reported
   editions and `--keep` call for: no other route is kept or held, and there's no `risk` or
   `reserve` line.
10. A run never deletes a file that it was told to keep.
11. `--keep` affects only the files that it names, and only in that run. Without it, a run does and
    prints just what the other rules call for.
12. An empty catalog is never part of a route, whether kept or held.
13. A file that has been held gets a whole grace period once it's no longer held.
14. Once the index has changed under a run, it deletes one more file at most.

## Other rules
- A run changes nothing, and fails, if no sound file leads to the newest edition, if no tablets are
  listed, or if the index, the ledger or the tablets' file is invalid.
- If no sound file leads to the newest edition, the run first prints the `damaged` line of each
  listed file that's damaged, in the index's order, and nothing else on standard output. It gives
  the same message whether or not those lines could be written.
- A run also changes nothing, and fails, if a listed or withdrawn file can't be read, or is a link
  or anything else but a regular file, even if nobody needs it. Tablets may still be able to
  download it, so it isn't called damaged.
- An index is invalid if it has an unknown field, a name twice, a hidden name, an update that
  doesn't lead forward, or a file that leads past `newest`.
- An edition never changes, so any sound file that leads to it will do. To make sure that a
  withdrawn file never comes back, delete it by hand.
- A catalog that's listed with 0 bytes is left out of the routes to hold even if it's reported for
  another reason, as when it's missing. It's held if it's named.
- A download limit is for the total bytes of a route, and not for each file.
- A tablet may hold its reported edition, or a later one up to the newest and its `at_most`. A later
  one counts only if a listed or waiting file, sound or not, starts from it or leads to it as the
  run begins. So a `risk` line can end when the last file that names its edition is deleted.
- A tablet that reports 0, or an edition later than the newest, can only use a full catalog, and
  holds no later edition, whatever its `at_most`.
- Each report from past the newest edition gets an `ahead` line, even if it's also stranded. These
  come after the `damaged` lines and before `stranded`, in the order of the tablets' file.
- `at_most` is read like `edition` and `limit`, so it's invalid with an exponent or above 2^63 - 1.
- A tablet never ages out. Its routes are kept for as long as it's in the tablets' file. If it's
  there twice, each report counts by itself, with its own limit and `at_most`.
- A report that isn't stranded gets one `risk` line at most, for the earliest edition that it may
  hold and can't afford a route from. These come after the `stranded` lines and before `hold`, in
  the order of the tablets' file.
- Files are held for every edition that a tablet may hold and can't afford a route from, as if it
  were stranded there. `risk` doesn't change the exit code, but a held file's `damaged` line does.
- `reserve` counts the files in the new index that this run wouldn't have listed if each tablet held
  only its reported edition. So under the warning, it counts only files that the run restores, and
  it never counts a named file.
- A named file is held, and not listed, if it's damaged or leads past `newest`, which would make the
  index invalid.
- A hold counts once the run has saved the ledger, which it tries before it deletes anything. A dry
  run, or one that fails or is killed without saving it, leaves a waiting file its date.
- A named catalog that doesn't lead to the newest edition doesn't end the warning.
- A named file is still a listed or waiting file, so its editions count among those that a tablet
  may hold for as long as it's kept.
- A name that's neither listed nor waiting is refused even if no sound file leads to the newest
  edition, so no `damaged` line is printed then. An input that's invalid or can't be read is
  reported ahead of it.
- The argument after `--keep` is always taken as a name, even if it begins with a dash.
- Between routes that cost the same, a full catalog wins, and then the file that leads furthest.
- For rule 8, a catalog leads to the newest edition if its route is made of sound files, listed or
  waiting. So a run that restores such a route doesn't warn, and prunes as usual.
- A run that warns still withdraws damaged files, and restores what a tablet needs. Waiting files
  keep their dates unless they're held, so the first run without the warning deletes those that are
  due and not needed.
- Only the cheapest repairable route from an edition is held, even if its damaged file is lost for
  good. A dearer one is pruned as usual, and damage to its waiting files isn't reported.
- A file is never deleted by the run that withdraws it, even with `--grace-days 0`. The grace period
  is the one that's given to the run that deletes.
- A withdrawn file's grace period starts again if a run finds it listed again, or finds a new
  modification time, and goes on to save the ledger.
- The clock and the publisher are trusted with rule 4. A clock that jumps forward, or was behind
  when a file was withdrawn, shortens a grace period, and one that was ahead then makes it longer.
  It's also shortened if the publisher lists a withdrawn file and unlists it again without writing
  it, and no run saves the ledger in between.
- A file that takes a withdrawn file's name is that file, damaged. So unless it's listed, it's
  deleted after a new grace period, or on the old date if it has the same modification time.
- The summary adds up the sizes that this run found on the disk, in a dry run too. A missing file
  adds no bytes, but still counts as a file.
- A file that neither the index nor the ledger names is never touched. So if the ledger is lost, the
  files that it named stay for good.
- Files that are due are deleted even if nothing can be saved, so that a run can free a full disk.
  One that can't be deleted doesn't stop the others, but the run fails, and the next one tries
  again.
- A run whose output can't be written, to a full disk or a closed pipe, prints no more but does all
  its work, and then fails. Its log may be on the very disk that it's about to free.
- A run waits for the folder's lock for as long as it takes. If FOLDER has been replaced by then, or
  is a link that now leads elsewhere, it takes the new folder's lock and prunes that one. It never
  changes two folders. The 10 seconds before it says that it's waiting count both waits together.
- An index that's rewritten, replaced or removed under a run counts as changed even if its bytes are
  the same, and so does one whose folder is replaced. A new mode, owner or hard link doesn't count.
  Once the run has saved an index of its own, only other bytes or another folder do. A dry run
  doesn't look.
- A run that's stopped by such a change prints no summary. The files that it deleted may still be in
  the ledger, and then the next run prints their `delete` lines again, as it does after a crash.
