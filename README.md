# prune-updates

Sales tablets catch up on prices by downloading files from a folder on a server. Each version of the
prices is an *edition*. A *full catalog* has a whole edition, and an *update* takes a tablet from
one edition to a later one. The folder's *index* lists the files that tablets may download.

Over the years, most of those files stop being of use. prune-updates is a Linux program that you run
once a day to delete them. It keeps the cheapest way to the newest edition for every tablet, even
one that has been offline for weeks.

## What a run does
1. It checks each file's size and SHA-256. A file that's missing or wrong is *damaged*, and so is an
   empty catalog. Any other is *sound*.
2. It works out which routes to keep. A *route* is what a tablet downloads to reach the newest
   edition: either a chain of updates from its own edition, or a full catalog and any updates after
   it. A route has only sound files, and its cost is their total size.
3. It *withdraws* the other files, which means that it takes them out of the index. A withdrawn file
   is then *waiting*. It stays on the disk for a *grace period* of 30 days, and a run *restores* it
   to the index if a tablet turns out to need it.
4. It deletes the waiting files that are *due*, because their grace period is over.

A run may also *hold* a waiting file, so that it isn't deleted. That happens when repairing a
damaged file would give a tablet a route that it needs, or when you ask to keep a file that can't be
listed. No grace period runs while a file is held. A whole one starts with the first run that
doesn't hold it, so that run never deletes it, even with `--grace-days 0`.

## Running the daily job
Have cron or a timer run this once a day, and have it tell you if the exit code isn't 0.

    prune-updates FOLDER TABLETS [--grace-days N] [--keep NAME]... [--dry-run]

FOLDER is the server's folder, and TABLETS is a JSON file of what the tablets last reported.
- `--grace-days N` makes the grace period N days.
- `--keep NAME` keeps a file that no tablet needs, as [Keeping a file](#keeping-a-file) explains.
- `--dry-run`, or `-n`, prints what the run would do, and changes nothing.
- `--cheapest` is accepted so that existing jobs run, and changes nothing.

To try it, paste this into a shell at the top of this project. It builds the program, and makes a
folder with two editions and one tablet that's still at the first. The second run stands for one
that comes a month later.

```sh
stet build -o tmp/prune-updates
PATH=$PWD/tmp:$PATH && cd "$(mktemp -d)" && mkdir srv
seq 1000 > srv/full-1; seq 2 1001 > srv/full-2; echo '-1 +1001' > srv/1-2
sum() { sha256sum < "srv/$1" | cut -c1-64; }

cat > srv/index.json <<END
{"newest": 2, "files": [
  {"name": "full-1", "kind": "catalog", "to": 1, "size": 3893, "sha256": "$(sum full-1)"},
  {"name": "full-2", "kind": "catalog", "to": 2, "size": 3896, "sha256": "$(sum full-2)"},
  {"name": "1-2", "kind": "update", "from": 1, "to": 2, "size": 9, "sha256": "$(sum 1-2)"}]}
END
echo '{"tablets": [{"id": "recife-07", "edition": 1, "limit": 500}]}' > tablets.json

prune-updates srv tablets.json
prune-updates srv tablets.json --grace-days 0
```
The tablet needs `1-2`, and a new tablet would need `full-2`, so after the build's messages it
prints:
```
withdraw full-1
listed: 2 files, 3,905 bytes; waiting: 1 file, 3,893 bytes; deleted: 0 files, 0 bytes
delete full-1
listed: 2 files, 3,905 bytes; waiting: 0 files, 0 bytes; deleted: 1 file, 3,893 bytes
```

## What it reports
A run prints a line for each thing that it finds or does. It ends with a summary of the files that
are listed, those that are waiting, and those that it deleted.

| Line | Meaning |
|-|-|
| `withdraw`, `restore`, `delete` | A file left the index, went back into it, or was deleted. |
| `damaged` | A file is missing, has the wrong size or checksum, or is a catalog that's listed with 0 bytes, so it's kept out of the index. An empty update is sound. A withdrawn file is only reported if it's held. |
| `ahead` | A tablet reports an edition later than the newest, as in `ahead natal-11 at edition 212: the newest is 3`. TABLETS may be the wrong file. The run prunes as usual, so look before the grace period is over. An `at_most` past the newest gets no line. |
| `stranded` | A tablet can't afford any route from its reported edition. Its cheapest is kept anyway, if it has one. |
| `risk` | A tablet isn't stranded, but would be at a later edition that it may hold. The line names the earliest, as in `risk natal-11 at edition 20: it has no route`. It doesn't change the exit code, since the tablet may well not be there. |
| `hold` | A file is out of the index but won't be deleted, because it's on the cheapest route that repairs would give a tablet from an edition that it may hold and can't afford a route from, or a new tablet that has no catalog. No repair can help an empty catalog, so routes through one don't count. A file that's named with `--keep` and can't be listed is held too. Put a good copy of the damaged file in place, and run again. |
| `warning` | No full catalog leads to the newest edition. Until that's mended, nothing is deleted and only damaged files are withdrawn, so the folder grows. |
| `reserve` | This counts the files in the new index that wouldn't be there if each tablet held only its reported edition, as in `reserve: 2 files, 17 bytes`. It comes just before the summary, which counts them as listed, and is left out if there are none. A named file never counts. |

| Exit code | Meaning |
|-|-|
| 0 | All is well. |
| 1 | The run did its work, but printed `damaged`, `ahead`, `stranded` or `warning`. |
| 2 | The run failed, or couldn't write its output. |
| 102 | The system refused to start a thread, and the run changed nothing. |

It's always safe to run again after a failure or a crash. If no sound file leads to the newest
edition, the run names the listed files that are damaged, changes nothing, and exits with 2.

## The files that it reads
- **FOLDER/index.json** is what tablets read, and the example above shows its format. Editions are
  whole numbers from 1, and the files are directly in FOLDER.
- **TABLETS** has each tablet's last reported edition, which is 0 if it has none, and its limit,
  which is the most bytes that it may download in all to catch up. A report may also have `at_most`,
  the latest edition that the tablet can be holding, as in
  `{"id": "natal-11", "edition": 10, "limit": 500, "at_most": 10}` for one that's in a drawer. If
  that's absent or null there's no bound. Otherwise it has to be a whole number no less than
  `edition`, and may be later than the newest. Other fields are ignored.
- **FOLDER/.withdrawn.json** is the program's own *ledger* of the waiting files, with the date on
  which each one's grace period began.

## Which routes are kept
A tablet can catch up and lose its signal before it reports. So it *may hold* its reported edition,
or any later one up to the newest and its `at_most` that a listed or waiting file starts from or
leads to, even a damaged file. A run keeps the cheapest route from every edition that a tablet may
hold, whether or not the tablet can afford it. For new tablets, it also keeps the cheapest route
that begins with a full catalog. A tablet that reports 0, or an edition later than the newest, only
has that route kept.

There are three cases in which a run prunes files that a tablet could later have used:
- If an update was never listed, nothing is held for the gap. While a catalog leads to the newest
  edition, the updates before the gap are pruned, so publishing the missing one after they've been
  deleted leaves a tablet stranded.
- A tablet that reports 0 may since have fetched a catalog, but no updates are kept for it from
  there, so it may have to fetch a whole catalog again.
- A tablet's cheapest route may begin with a catalog that's older than its reported edition. If it
  loses its signal just after that catalog, no route is kept for it from there, and it can end up
  stranded.

## Sharing the folder with the publisher
The *publisher* is whatever adds new editions to the folder. It has to hold the folder's lock while
it adds files and edits the index, as `flock FOLDER publish.sh` does. It also has to sync its files
and the folder, or a power cut can undo its changes.

A run holds the lock throughout, and waits for it for as long as it takes. After 10 seconds it says
so, once, on standard error: `prune-updates: waiting for the lock on srv`.
- **Don't start a run under `flock FOLDER`,** as from the end of `publish.sh`, since even a dry run
  then waits for its own caller's lock.
- **TABLETS is read under the lock.** So `flock srv export | prune-updates srv /dev/stdin` hangs if
  the run gets the lock first, and it keeps the publisher out meanwhile.
- **If a publisher skips the lock** and rewrites or replaces the index, the run deletes nothing
  more, leaves that index as it is, and exits with 2. The next run finishes the job. The index is
  checked before each deletion, so **the one file that the run was about to delete may still go,**
  even if it has just been listed again. And an edit is lost if it comes in the instant between a
  check and the run's own save of the index. Only the lock prevents those.
- **An edition never changes.** The publisher has to issue corrected prices as a new edition, since
  a withdrawn file with the old ones could otherwise come back.
- **The daily job has to be allowed to write the index and the ledger,** and not just the folder.
  Otherwise it fails with "access is denied" when it comes to save one, which a dry run doesn't
  show. So a first run under `sudo` can leave a ledger that stops the daily job from withdrawing or
  restoring anything.
- **The index can change its owner.** If it's shared through its group, and a run without root's
  privileges saves it, it comes to belong to that run's user.

## Keeping a file
To keep a catalog or an update that no tablet needs, as while an old price is disputed, name it in
the daily job:

    prune-updates srv tablets.json --keep full-212 --keep 212-213

NAME is the file's whole name, exactly as the index has it. A listed file stays in the index, and a
waiting one is restored, even if it's due or the run warns. Only the file itself is kept, and not a
route onward from it. A named file that's damaged, or that leads past `newest`, can't be listed, so
it's held: it stays out of the index, and isn't deleted.

Nothing is remembered between runs. The first run that doesn't name the file prunes it as usual, and
its grace period starts afresh.

If a name is neither listed nor waiting, even if the folder has a file of that name, the run changes
nothing, prints nothing on standard output, and exits with 2. Its message gives the first such name.

## Getting rid of a bad catalog
A catalog that's listed with 0 bytes is damaged. **Any other catalog with the right size and
checksum is trusted,** whatever is in it. So one that was cut short before it was listed is likely
to be the cheapest route, and the good files are then withdrawn, and deleted after the grace period.

To get rid of it, take its entry out of index.json and delete the file, while you hold the folder's
lock. Then run the program, which restores the waiting files that tablets need. Unlisting alone
isn't enough, since a file that's waiting can be restored. If the good files have already been
deleted, publish a good catalog too.

## What's proved, and what's only tested
Stet's compiler proves the following of a whole run, for any options, index, ledger and tablets.

*Routes*
- Every listed or waiting file is inspected, once, and a saved index lists only sound files.
- An empty catalog is never in a saved index, and is only held if it's named with `--keep`.
- A tablet that had a route of sound files within its limit still has one.
- The cheapest route of sound files costs no more afterward, for a new tablet or from any edition
  that a tablet may hold.
- A tablet is stranded exactly when the new index has no route that it can afford from its reported
  edition. Any other is at risk exactly when the sound files have none from a later edition that it
  may hold, and the earliest such edition is found.
- A run that finds a report from past the newest edition never concludes that all is well.
- If every report's `at_most` is its own `edition`, no tablet is at risk and there's no reserve.

*Deleting*
- A file is only deleted if neither the old index nor the new one names it, the ledger dates its
  withdrawal at least `--grace-days` ago, and its modification time is the same as when last seen.
- A grace period starts only once an index without the file has been saved. When the ledger is
  saved, a file that was found listed again or rewritten loses its old date.
- A file that a run holds isn't deleted, and has no date in any ledger that the run saves.
- The index is checked anew before each deletion. If a check fails, the run deletes nothing more,
  saves no index, and doesn't succeed. That a check notices each kind of change is only tested.
- A file is in the ledger before it leaves the index. The index is synced before a file is deleted
  or the ledger is saved.
- While no full catalog leads to the newest edition through sound files, listed or waiting, no file
  is deleted, and no sound file leaves the index.
- A run leaves room for repairs. From each edition that a tablet may hold, it spares the files of
  one route, if there would be one with every damaged file repaired, leaving out empty catalogs.
  That's a route that the tablet can afford, or else the cheapest. So a tablet that can already
  afford a route may lose a cheaper one that's damaged.
- A dry run saves and deletes nothing. Any other run makes its changes in a folder that it has open,
  and not by FOLDER's path, which could have come to lead elsewhere.

*Pruning*
- If a full catalog leads to the newest edition, the new index has only whole routes, and what
  `--keep` adds. Those routes have one full catalog, and at most one update from each edition. Each
  begins with that catalog or at an edition that a tablet may hold.
- Unless it fails or is a dry run, a run withdraws every listed file that it doesn't keep, and
  starts its grace period unless it's held. If a full catalog leads to the newest edition, it also
  deletes every due file that isn't held.
- Only named files are held if no file is damaged. The same goes if a full catalog leads to the
  newest edition, and every tablet can afford a route from every edition that it may hold.

*Files named with `--keep`*
- A named file is never deleted, isn't in the reserve, and has no date in a saved ledger. It's in
  the new index if it's sound and doesn't lead past the newest edition, and is held otherwise.
- Naming a file adds no other file to the index, and takes none from it.
- With a name that's neither listed nor waiting, a run saves and deletes nothing, prints nothing on
  standard output, and exits with 2.

**The proofs stop** at the files' bytes and at the end of one run. They take as given that the JSON
is read and written correctly, that damaged and rewritten files are noticed, and that the system's
saves, syncs and lock work. They cover what a run decides and does, and not the lines that report
it. They don't say that a run succeeds. A grace period can be shortened by a wrong clock, or if a
withdrawn file is listed again for a while and no run saves the ledger meanwhile.

**These are only tested:**
- A run succeeds when it should.
- It finds damaged and rewritten files, reads and writes the JSON, and reads the command line.
- The rules hold from run to run, and after a kill, a power cut or a disk error. Those are simulated
  at each file operation, as are two runs at once. Generated histories add new editions, gaps, empty
  files, three tablets with and without bounds, named files, damage, repairs and several failed runs
  in a row.
- Just the right files are kept and held, including in ties, and just the right lines are printed.
  That covers a refusal's `damaged` lines, the `ahead` lines, the `risk` lines' number, order and
  costs, the reserve and the summary's sizes. In generated histories each run is compared with a
  plain model. Another test shows that the kept routes have no file to spare.
- A refusal gives the first unknown name, and a file gets a whole grace period once it's no longer
  named or held.
- A run holds the lock throughout, says when it has waited, and notices when another folder takes
  FOLDER's place.
- The other exit codes up to 2 are right, even when the output is cut off at any line, or the help
  is lost.

**Each run checks** that the index, the ledger and the tablets' file are valid, and that the index
and the folder haven't been changed without the lock. It looks for such a change before each
deletion, before it saves the index, and before the summary. Between deletions the index's bytes are
only read again if its change time has moved. So on a disk with coarse times, a rewrite in place can
be missed there if it keeps the size and comes in the same tick as the write before it.

## How long it takes
A run that checks 146,000 files (2.5 GB, already in memory) for 100,000 tablets takes about 2 s,
however far behind they are, and about 7 s if it deletes nine in ten of the files.
