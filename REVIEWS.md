# Reviews

Points 2, 13, 14 and 15 below have since been mended, and so has the advice about the lock. The
owner has settled 9 as built, and left the others as they are.

## 2027-01-09, at 95be17a
**No bug was found.** These were tried on the built program:
- 10,000 runs in random histories, against a new model written for this review. They had ties, empty
  files, damage, repairs, rollbacks, `at_most` and `--keep`. The output, exit code, index and
  deletions all agreed, and so did a dry run before each.
- About 1,000 runs with a signal, a disk error or a full disk at one system call. No listed or named
  file was lost, and later runs finished the job and left no stray file. No power cut was tried.
- Eight runs at once, a publisher that holds the lock, and closed, full and stalled output.
- A link as FOLDER, the index or the ledger, and a pipe as TABLETS. The index keeps its owner and
  its access list.
- Thirty odd file names with `--keep`, wrong command lines, cut-off and repeated JSON, the largest
  numbers, and files dated 1960 and 2400.
- 150,000 files for 1,000,000 tablets (2 to 3 s), deleting all but one of them (13 to 17 s), and a
  file of 5 GiB.

### For the owner to decide
README.md and NOTES.md allow each of these, but each could hurt. All were seen, and the worst come
first. "Later" means once the grace period is over.

1. **Old prices can come back if an edition is corrected in place.** With `old-1-2` waiting, the
   publisher lists a corrected `fixed-1-2` that's one byte larger. For a tablet at edition 1, the
   run prints `restore old-1-2` and `withdraw fixed-1-2`, and exits with 0.
2. **A publisher that skips the lock can leave the index naming a deleted file.** The index is
   checked once before all the deletions, so NOTES.md's "just before" lasts as long as they do. With
   59,999 files due, the last was listed again just after the first had gone. It was deleted most of
   a second later, and the run exited with 0.
3. **A gap in the updates costs the updates before it.** The index has `full-3` (100 bytes) and
   `1-2` (5), and `2-3` was never listed. A tablet at edition 1 with a limit of 20 is `stranded`,
   but nothing is held, and `1-2` is deleted later. Publishing `2-3` then leaves the tablet
   stranded.
4. **Only the cheapest repair is waited for.** For that tablet, `1-3` (8 bytes) and `2-3` (5) are
   listed and missing. `1-3` is held, and the sound `1-2` is deleted later, so a backup of `2-3` no
   longer helps. And if the tablet can afford `full-3`, no cheaper, damaged route is held at all.
5. **A `risk` line ends by itself, though the risk doesn't.** With `full-3`, `1-3` and a dead-end
   `1-2`, that tablet is at risk at edition 2 until `1-2` is deleted. After that nothing is said.
   Every one of those runs exits with 0.
6. **A new tablet gets no routes from later editions.** One reports 0, and may since have fetched
   `full-1`. Once `full-3` is the cheapest start, `1-2` and `2-3` are pruned, so it has to fetch a
   whole catalog again.
7. **A new file that takes a waiting file's name is deleted,** unless it's listed. Write anything to
   `full-1` while that's waiting, and a later run prints only `delete full-1`.
8. **A run that's refused protects nothing.** `--keep full-1 --keep typo` exits with 2, and a due
   `full-1` keeps its date. If the next run leaves out both names, it deletes the file at once.
9. **A named file that's damaged leaves the index,** though the ticket says that it stays. It isn't
   deleted, and each run exits with 1. This is NOTES.md's open question.
10. **The grace period trusts the clock.** With the ledger's dates set to 1970, as after a start
    with no clock, the next run deleted files that had been withdrawn a second before.
11. **If the ledger is lost, its files stay for good,** with no warning, and `--keep` refuses their
    names.
12. **A refusal leaves damaged files listed.** If every file that leads to the newest edition is
    missing, the run exits with 2, and the index goes on naming them. One link in place of a waiting
    file that nobody needs stops every run too.

### Also noticed
- A run that has waited a while for the lock prints the library's advice on standard error: "end the
  run that has it", and something about WASI. The holder is usually the publisher, which shouldn't
  be ended.
- TABLETS is read under the lock. So `flock srv export | prune-updates srv /dev/stdin` hangs if the
  pruner gets the lock first, and it keeps the publisher out meanwhile.

## 2027-01-09, again, at 41bb49b
**No bug was found.** This review looked where the one above didn't, on the built program:
- Permissions, with root's privileges dropped: a read-only index, folder or files, another user's
  index or ledger, and a sticky folder. No run was made as another user.
- Low limits on open files, file size and memory, one core, system calls that an old kernel lacks,
  and a disk that can't lock.
- Disk calls that stall for 70 s, and a lock or a piped TABLETS that takes 130 s.
- 445 files of up to 8 MiB and a sparse one, read when none or only part of each was in memory. Also
  a file with a lease, a snapshot made of hard links, and a dozen ways to spell FOLDER.
- Every Unicode character from the space up in a file's name, but for `/` and control characters.
  Tablets' files with other encodings, decimal points, and huge or deep fields to ignore. A ledger
  edited by hand, and 500 dry runs while TABLETS was being rewritten in place.
- 60,000 files for 300,000 tablets, with all the updates restored, held or missing at once, and
  80,000 files whose routes all tie. Each run took under 2 s.
- The order of the syncs, in a trace of a run that deletes, restores and withdraws. No power cut was
  tried.

### For the owner to decide
These are besides the twelve above. README.md and NOTES.md allow each, all were seen, and the worst
come first. In 13 and 14, the index starts with `full-3` (100 bytes), `1-2` (5) and `2-3` (5), and a
tablet is at edition 1 with a limit of 20. Time was passed by moving the ledger's dates back.

13. **One empty catalog costs every good one.** An export fails, and the publisher lists a `full-4`
    of 0 bytes with its true checksum, and `3-4`. That's the cheapest route for everyone, so all the
    other files are withdrawn, and deleted later. A good `full-5` (100) with `4-5` (5) doesn't mend
    it: `full-5` is pruned too, and the empty file is the only catalog left. Every run exits with 0.
14. **A held file's grace period runs while it's held,** so after 30 days one odd run deletes it.
    With `2-3` missing, `1-2` has been held for 31 days. Either of these then prints `delete 1-2`,
    and the tablet stays stranded even with `2-3` repaired:
    - One day's TABLETS leaves that tablet out. The run exits with 0.
    - `2-3` is put back as README.md says, but `full-4` is published before the next run, and `3-4`
      only after it. Had `1-2` been listed, it would have been withdrawn and then restored.
15. **Reports from past the newest edition aren't mentioned.** With the wrong TABLETS, whose one
    tablet is at edition 212 while `newest` is 3, every update is withdrawn, and deleted later. If
    the tablet can afford the catalog, nothing is said of it, and the runs exit with 0.
16. **A tablet's route can take it to an earlier edition, which isn't allowed for.** One reports 2
    with a limit of 58, and its cheapest route is `full-1` (50) and `1-3` (5). Say it loses its
    signal after `full-1`. Once `full-4` (56) and `3-4` (2) are out, `1-3` is pruned. After `full-5`
    (70) and `4-5` (5), it's stranded at 61 bytes, where 12 would have done. This is like 6.

### Also noticed
- Without root's privileges, a run fails with "access is denied" if it may not write the index or
  the ledger, even though it may write the folder. A dry run doesn't show that. So a first run under
  `sudo` can leave a ledger that stops the daily job from withdrawing or restoring anything.
- Without them, an index that's shared through its group also comes to belong to the pruner's user.
- A run that's started under `flock FOLDER`, as from the end of `publish.sh`, waits for its own
  caller's lock. So does a dry run.
- If the system refuses to start a thread, the run changes nothing, but exits with 102 and not 2.
