#!/usr/bin/env python3
# Cuts a run's output off at each of its lines. The run has to finish its work, and exit with 2.
import json
import os
import resource
import shutil
import subprocess

from server import publish, write_index, write_tablets

COMMAND = [os.environ["PROGRAM"], "srv", "tablets.json", "--grace-days", "0"]
LOG_LIMIT = 1 << 20  # far more than the index and the ledger need


def tablet(edition, limit, **fields):
    return dict(id="recife", edition=edition, limit=limit, **fields)


def folder_state():
    with open("srv/index.json") as index, open("srv/.withdrawn.json") as ledger:
        entries = json.load(ledger)["entries"]
        waiting = [(entry["file"], "since" in entry) for entry in entries]
        return sorted(os.listdir("srv")), json.load(index), waiting


def run(*options, **settings):
    """Runs the program on a new copy of the prepared folder."""
    shutil.rmtree("srv")
    shutil.copytree("prepared", "srv")
    return subprocess.run(COMMAND + list(options), stderr=subprocess.PIPE, **settings)


def expect_loss(result, state):
    assert result.returncode == 2, result
    assert b"its output was lost" in result.stderr, result
    assert folder_state() == state


def limit_file_size():
    resource.setrlimit(resource.RLIMIT_FSIZE, (LOG_LIMIT, LOG_LIMIT))


os.mkdir("srv")
files = [publish(f"full-{to}", bytes(100), to) for to in (1, 2, 5)]
for start, to in [(1, 2), (2, 5), (3, 5), (4, 5)]:
    files.append(publish(f"{start}-{to}", bytes(start + 2), to, start))
write_index(5, files)

write_tablets([tablet(1, 20, at_most=1), tablet(3, 20, at_most=3)])
subprocess.run(COMMAND, check=True, stdout=subprocess.DEVNULL)
write_tablets([tablet(1, 20, at_most=1), tablet(3, 5), tablet(9, 100)])
os.remove("srv/2-5")
shutil.copytree("srv", "prepared")
untouched = folder_state()

whole = run(stdout=subprocess.PIPE).stdout
finished = folder_state()
lines = whole.splitlines(keepends=True)
kinds = {line.split()[0].decode() for line in lines}
assert kinds == set("damaged ahead stranded risk hold delete restore withdraw reserve: listed:".split()), whole

print("A log that fills up before a line, or in the middle of one.")
for count, line in enumerate(lines):
    for room in (len(b"".join(lines[:count])) + part for part in (0, len(line) // 2)):
        with open("log", "wb") as log:
            log.write(bytes(LOG_LIMIT - room))
            log.flush()
            expect_loss(run(stdout=log, preexec_fn=limit_file_size, restore_signals=False), finished)
        with open("log", "rb") as log:
            assert log.read()[LOG_LIMIT - room :] == whole[:room]

reader, writer = os.pipe()
os.close(reader)
full = os.open("/dev/full", os.O_WRONLY)
losses = (dict(stdout=full), dict(stdout=writer), dict(preexec_fn=lambda: os.close(1)))

print("A full device, a pipe with no reader, and no standard output at all.")
for settings in losses:
    expect_loss(run(**settings), finished)
    expect_loss(run("--dry-run", **settings), untouched)

print("Help that's lost is like any other output.")
for option in ("--help", "-h"):
    result = run(option, stdout=subprocess.PIPE)
    assert result.returncode == 0 and result.stderr == b"", result
    assert result.stdout.startswith(b"usage: prune-updates") and result.stdout.endswith(b"--help\n")
    for settings in losses:
        expect_loss(run(option, **settings), untouched)

print("A refusal still gives its own message, if its `damaged` lines are lost.")
for name in ("full-5", "3-5", "4-5"):
    os.truncate(f"prepared/{name}", 1)
for settings in losses:
    result = run(**settings)
    assert result.returncode == 2 and b"no sound file leads to edition 5" in result.stderr, result
    assert folder_state() == untouched
