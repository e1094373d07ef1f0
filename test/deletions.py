#!/usr/bin/env python3
# Deletes 130,000 files beside a large index, while a publisher that skips the lock lists one again.
import json
import os
import subprocess
import time

from server import publish, write_index, write_tablets

COMMAND = [os.environ["PROGRAM"], "srv", "tablets.json", "--grace-days", "0"]
DUE = 130_000
NEWEST = 146_000


def read_index():
    with open("srv/index.json") as file:
        return file.read()


def count_stored():
    return sum(name.startswith("from-") for name in os.listdir("srv"))


def interrupt(change):
    """Calls `change` in the middle of a run's deletions, and checks that the run stops there."""
    with subprocess.Popen(COMMAND, stdout=subprocess.PIPE, stderr=subprocess.PIPE, text=True) as run:
        assert run.stdout.readline().startswith("delete ")
        change()  # The run can't get far meanwhile, since nothing is reading its output.
        left, index = count_stored(), read_index()
        _, errors = run.communicate()
    assert run.returncode == 2 and "changed" in errors, errors
    assert count_stored() >= left - 1 and read_index() == index


def list_last_again():
    write_index(NEWEST, json.loads(read_index())["files"] + [updates[DUE - 1]], "srv/new")
    os.rename("srv/new", "srv/index.json")


def rewrite_in_disguise():
    was = os.stat("srv/index.json")
    text = read_index().replace(": ", " :", 1)
    with open("srv/index.json", "r+") as file:
        file.write(text)
    os.utime("srv/index.json", ns=(was.st_atime_ns, was.st_mtime_ns))


os.mkdir("srv")
updates = [publish(f"from-{at}", bytes(1), NEWEST, start=at) for at in range(1, NEWEST)]
write_index(NEWEST, [publish("full", bytes(2), NEWEST)] + updates)
write_tablets([dict(id="recife", edition=DUE + 1, limit=1)])
subprocess.run(COMMAND, check=True, stdout=subprocess.DEVNULL)

print("A run stops once the index has been replaced, or rewritten with its old size and time.")
interrupt(list_last_again)
interrupt(rewrite_in_disguise)

print("The next run finishes the job, and a chmod meanwhile doesn't stop it or slow it down.")
began = time.monotonic()
with subprocess.Popen(COMMAND, stdout=subprocess.PIPE, text=True) as run:
    assert run.stdout.readline().startswith("delete ")
    os.chmod("srv/index.json", 0o640)
    lines = run.stdout.read().splitlines()
seconds = time.monotonic() - began
print(f"{seconds:.1f} s: {lines[-1]}")
assert run.returncode == 0 and seconds < 60  # Reading the index for each file would take minutes.
assert f"withdraw from-{DUE}" in lines and count_stored() == NEWEST - DUE
