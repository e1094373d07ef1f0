# Reviews

## 2027-01-09, at 95be17a
**No bug was found.** These were tried on the built program:
- 10,000 runs in random histories, against a new model written for this review. They had ties, empty
  files, damage, repairs, rollbacks, `at_most` and `--keep`. The output, exit code, index and
  deletions all agreed, and so did a dry run before each.
- About 1,000 runs with a signal, a disk error or a full disk at one system call. No listed or named
  file was lost, and later runs finished the job and left no stray file. No power cut was tried.
- Eight runs at once, a publisher that holds the lock, and closed, full and stalled output.
- A link as FOLDER, the index or the ledger, and a pipe as TABLETS. The index keeps its owner and
  its access list.
- Thirty odd file names with `--keep`, wrong command lines, cut-off and repeated JSON, the largest
  numbers, and files dated 1960 and 2400.
- 150,000 files for 1,000,000 tablets (2 to 3 s), deleting all but one of them (13 to 17 s), and a
  file of 5 GiB.

### For the owner to decide
README.md and NOTES.md allow each of these, but each could hurt. All were seen, and the worst come
first. "Later" means once the grace period is over.

1. **Old prices can come back if an edition is corrected in place.** With `old-1-2` waiting, the
   publisher lists a corrected `fixed-1-2` that's one byte larger. For a tablet at edition 1, the
   run prints `restore old-1-2` and `withdraw fixed-1-2`, and exits with 0.
2. **A publisher that skips the lock can leave the index naming a deleted file.** The index is
   checked once before all the deletions, so NOTES.md's "just before" lasts as long as they do. With
   59,999 files due, the last was listed again just after the first had gone. It was deleted most of
   a second later, and the run exited with 0.
3. **A gap in the updates costs the updates before it.** The index has `full-3` (100 bytes) and
   `1-2` (5), and `2-3` was never listed. A tablet at edition 1 with a limit of 20 is `stranded`,
   but nothing is held, and `1-2` is deleted later. Publishing `2-3` then leaves the tablet
   stranded.
4. **Only the cheapest repair is waited for.** For that tablet, `1-3` (8 bytes) and `2-3` (5) are
   listed and missing. `1-3` is held, and the sound `1-2` is deleted later, so a backup of `2-3` no
   longer helps. And if the tablet can afford `full-3`, no cheaper, damaged route is held at all.
5. **A `risk` line ends by itself, though the risk doesn't.** With `full-3`, `1-3` and a dead-end
   `1-2`, that tablet is at risk at edition 2 until `1-2` is deleted. After that nothing is said.
   Every one of those runs exits with 0.
6. **A new tablet gets no routes from later editions.** One reports 0, and may since have fetched
   `full-1`. Once `full-3` is the cheapest start, `1-2` and `2-3` are pruned, so it has to fetch a
   whole catalog again.
7. **A new file that takes a waiting file's name is deleted,** unless it's listed. Write anything to
   `full-1` while that's waiting, and a later run prints only `delete full-1`.
8. **A run that's refused protects nothing.** `--keep full-1 --keep typo` exits with 2, and a due
   `full-1` keeps its date. If the next run leaves out both names, it deletes the file at once.
9. **A named file that's damaged leaves the index,** though the ticket says that it stays. It isn't
   deleted, and each run exits with 1. This is NOTES.md's open question.
10. **The grace period trusts the clock.** With the ledger's dates set to 1970, as after a start
    with no clock, the next run deleted files that had been withdrawn a second before.
11. **If the ledger is lost, its files stay for good,** with no warning, and `--keep` refuses their
    names.
12. **A refusal leaves damaged files listed.** If every file that leads to the newest edition is
    missing, the run exits with 2, and the index goes on naming them. One link in place of a waiting
    file that nobody needs stops every run too.

### Also noticed
- A run that has waited a while for the lock prints the library's advice on standard error: "end the
  run that has it", and something about WASI. The holder is usually the publisher, which shouldn't
  be ended.
- TABLETS is read under the lock. So `flock srv export | prune-updates srv /dev/stdin` hangs if the
  pruner gets the lock first, and it keeps the publisher out meanwhile.
