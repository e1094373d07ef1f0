#!/usr/bin/env python3
# Prunes 146,000 files for 100,000 tablets that are far behind, each with its own limit. Every file
# starts from a different edition, and only the last few editions are too dear, so a search of each
# tablet's editions would take billions of steps.
import os
import random
import resource
import subprocess

from server import publish, write_index, write_tablets

NEWEST = 146_000
DAMAGED = range(NEWEST - 100, NEWEST)
CATALOG_SIZE = 1_000_000
rng = random.Random(1)


def prune(tablets, *options):
    """Returns the run's lines, and the seconds that it spent computing."""
    write_tablets(tablets)
    before = resource.getrusage(resource.RUSAGE_CHILDREN).ru_utime
    command = [os.environ["PROGRAM"], "srv", "tablets.json", *options]
    result = subprocess.run(command, capture_output=True, text=True)
    seconds = resource.getrusage(resource.RUSAGE_CHILDREN).ru_utime - before
    assert result.returncode == 1, result.stderr  # Some files are damaged.
    lines = result.stdout.splitlines()
    print(f"{seconds:.1f} s, {len(lines)} lines")
    return lines, seconds


def starting(word, lines):
    return [line for line in lines if line.startswith(word)]


os.mkdir("srv")
files = [publish("full", bytes(CATALOG_SIZE), NEWEST)]
files += [publish(f"from-{at}", bytes(2), NEWEST, start=at) for at in range(1, NEWEST)]
for at in DAMAGED:
    os.remove(f"srv/from-{at}")
write_index(NEWEST, files)

tablets = [
    dict(
        id=f"tablet-{limit}",
        edition=rng.randint(1, 20_000),
        limit=limit,
        at_most=rng.choice([None, rng.randint(20_000, NEWEST), rng.choice(DAMAGED)]),
    )
    for limit in rng.sample(range(2, CATALOG_SIZE), 100_000)
]

lines, as_reported = prune([dict(one, at_most=one["edition"]) for one in tablets], "--dry-run")
assert not starting(("risk", "hold", "reserve"), lines)

lines, seconds = prune(tablets)
assert seconds < 3 * as_reported + 1

assert starting("risk", lines) == [
    f"risk {one['id']} at edition {DAMAGED[0]}: "
    f"its cheapest route is {CATALOG_SIZE} bytes, and its limit is {one['limit']}"
    for one in tablets
    if (one["at_most"] or NEWEST) >= DAMAGED[0]
]
assert starting("hold", lines) == [f"hold from-{at}" for at in DAMAGED]

reported = {one["edition"] for one in tablets}
reserve = DAMAGED[0] - min(reported) - len(reported)
assert lines[-2] == f"reserve: {reserve:,} files, {2 * reserve:,} bytes", lines[-2]

# Tens of thousands of names, which is near what a command line holds, add little to the time. Each
# of these files is waiting or in the reserve, unless a tablet reports its edition.
named = range(1, 40_000)
lines, with_names = prune(tablets, "--grace-days=0", *(f"--keep=from-{at}" for at in named))
assert with_names < 3 * seconds + 1
assert starting("restore", lines) == [f"restore from-{at}" for at in range(1, min(reported))]
assert not starting(("delete", "withdraw"), lines)

reserve = DAMAGED[0] - named.stop
assert lines[-2] == f"reserve: {reserve:,} files, {2 * reserve:,} bytes", lines[-2]
