#!/usr/bin/env python3
# Prunes ten years of daily editions for 5,000 tablets, and checks the routes that are left.
import json
import math
import os
import random
import subprocess
import time

from server import publish, write_index, write_tablets

NEWEST = 3650
rng = random.Random(1)


def cheapest_costs(usable):
    """Returns the cost of the cheapest route from each edition."""
    chain = [math.inf] * NEWEST + [0]
    for file in sorted(usable, key=lambda file: -file["to"]):
        start = file.get("from", 0)
        chain[start] = min(chain[start], file["size"] + chain[file["to"]])
    return [min(cost, chain[0]) for cost in chain]


def may_hold(tablet):
    latest = min(tablet.get("at_most", NEWEST), NEWEST) if tablet["edition"] else 0
    return range(tablet["edition"], latest + 1)


def prune():
    began = time.monotonic()
    command = [os.environ["PROGRAM"], "srv", "tablets.json", "--grace-days", "0"]
    result = subprocess.run(command, capture_output=True, text=True)
    assert result.returncode == 1, result.stderr  # Some tablets can't afford any route.
    lines = result.stdout.splitlines()
    print(f"{time.monotonic() - began:.1f} s: {lines[-1]}")
    return lines


os.mkdir("srv")
files = []
for to in range(1, NEWEST + 1):
    files.append(publish(f"full-{to}", rng.randbytes(20_000 + to), to))
    for skip in (1, 7, 30):
        if to > skip:
            size = rng.randint(20, 60) * math.isqrt(skip)
            files.append(publish(f"{to - skip}-{to}", rng.randbytes(size), to, start=to - skip))

damaged = {file["name"] for file in rng.sample(files, 300)}
for name in damaged:
    with open(f"srv/{name}", "r+b") as file:
        file.write(bytes(16))

tablets = [
    dict(
        id=f"tablet-{number}",
        edition=NEWEST - rng.randint(0, rng.choice([10, 60, 60, NEWEST])),
        limit=rng.choice([500, 5_000, 50_000]),
    )
    for number in range(5000)
]
for tablet in rng.sample(tablets, 2500):
    tablet["at_most"] = tablet["edition"] + rng.choice([0, 5, 500])

write_index(NEWEST, files)
write_tablets(tablets)

before = cheapest_costs([file for file in files if file["name"] not in damaged])
prune()
lines = prune()

with open("srv/index.json") as file:
    listed = json.load(file)["files"]
names = {file["name"] for file in listed}
held = {line.split()[1] for line in lines if line.startswith("hold ")}
assert not names & damaged
assert set(os.listdir("srv")) == names | held | {"index.json", ".withdrawn.json"}
assert len({file.get("from") for file in listed}) == len(listed)  # one at most from each edition
assert len(held) < len(files) / 20

after = cheapest_costs(listed)
for tablet in tablets:
    assert all(after[edition] == before[edition] for edition in may_hold(tablet)), tablet

stranded = {line.split()[1] for line in lines if line.startswith("stranded ")}
assert stranded == {tablet["id"] for tablet in tablets if before[tablet["edition"]] > tablet["limit"]}

risks = []
for tablet in tablets:
    edition = next((one for one in may_hold(tablet) if before[one] > tablet["limit"]), None)
    if edition not in (None, tablet["edition"]):
        risks.append(f"risk {tablet['id']} at edition {edition}")
assert risks and risks == [line.split(":")[0] for line in lines if line.startswith("risk ")]
