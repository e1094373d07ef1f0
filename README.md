# prune-updates

Deletes the full catalogs and update files that no sales tablet needs, and keeps an affordable
route to the newest edition from every version still in use. It's for Linux, and is meant to be run
daily.

    prune-updates FOLDER TABLETS [--grace-days N] [--cheapest] [--dry-run]

Each run checks every file's size and SHA-256, and works out the routes to keep. It withdraws the
other files from the index, and a later run deletes them once they've been out for 30 days, or
`--grace-days`. Until then, a file goes back into the index if a tablet turns out to need it.

A route is a chain of updates from the tablet's edition, or a full catalog and any updates after it.
The cheapest of the second kind is always kept, for new tablets. A tablet that can afford that route
shares it, and every other tablet keeps its own cheapest. With `--cheapest`, they all do.

## Try it
Build it with `stet build -o tmp/prune-updates`, and then run:

```sh
PATH=$PWD/tmp:$PATH && cd "$(mktemp -d)" && mkdir srv
seq 1000 > srv/full-1; seq 2 1001 > srv/full-2; echo '-1 +1001' > srv/1-2
sum() { sha256sum < "srv/$1" | cut -c1-64; }

cat > srv/index.json <<END
{"newest": 2, "files": [
  {"name": "full-1", "kind": "catalog", "to": 1, "size": 3893, "sha256": "$(sum full-1)"},
  {"name": "full-2", "kind": "catalog", "to": 2, "size": 3896, "sha256": "$(sum full-2)"},
  {"name": "1-2", "kind": "update", "from": 1, "to": 2, "size": 9, "sha256": "$(sum 1-2)"}]}
END
echo '{"tablets": [{"id": "recife-07", "edition": 1, "limit": 500}]}' > tablets.json

prune-updates srv tablets.json
prune-updates srv tablets.json --grace-days 0
```
```
withdraw full-1
listed: 2 files, 3,905 bytes; waiting: 1 file, 3,893 bytes; deleted: 0 files, 0 bytes
delete full-1
listed: 2 files, 3,905 bytes; waiting: 0 files, 0 bytes; deleted: 1 file, 3,893 bytes
```

## Files
- **FOLDER/index.json** is what tablets read, as above. Editions are whole numbers from 1, and the
  files are directly in FOLDER. Whatever publishes an edition has to hold the folder's lock while it
  adds files and edits the index, as `flock FOLDER publish.sh` does. A run holds it throughout.
- **TABLETS** has each tablet's last reported edition, which is 0 if it has none, and the most bytes
  that it may download in all to catch up. Other fields are ignored.
- **FOLDER/.withdrawn.json** is the program's own ledger of what's waiting to be deleted.

## What it reports
| Line | Meaning |
|-|-|
| `withdraw`, `restore`, `delete` | A file left the index, went back into it, or was deleted. |
| `damaged` | A file is missing, or has the wrong size or checksum, so it's kept out of the index. |
| `stranded` | A tablet can't afford any route. Its cheapest is kept anyway, if it has one. |
| `hold` | A file won't be deleted, because repairing the damage on its route would help a stranded or new tablet. Put a good copy of the damaged file in place, and run again. |
| `warning` | No full catalog leads to the newest edition. |

It exits with 0 if all is well, with 1 if it did its work but printed `damaged`, `stranded` or
`warning`, and with 2 if it failed. It's always safe to run again after a failure or a crash.

## How far it's checked
**Proved,** for any index, ledger and tablets, given which files were found to be damaged:
- Every tablet that had a route of sound files within its limit has one in the new index.
- The new index lists only files that were found to be sound.
- A file is only deleted if neither the old index nor the new one names it, and the ledger dates its
  withdrawal at least a grace period ago.
- A dry run saves and deletes nothing.

The first three are proved of the plan, along with the fact that carrying out a plan saves no other
index and deletes no other files.

**Only tested:**
- Finding damage, reading and writing the JSON, and handing the options and inputs to the plan.
- That the ledger's dates are true, and that the index names no deleted file after a kill, a power
  cut or a disk error. Those are simulated at each file operation, as are two runs at once.
- That no kept file could be spared, and that the rest are deleted in the end.
- Holding broken routes, and what's reported.

A run that checks 146,000 files (2.5 GB, already in memory) for 100,000 tablets takes about 2 s,
and about 7 s if it deletes nine in ten of them.
