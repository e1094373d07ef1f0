# Writes the folder `srv` and the tablets' file, for the scripts beside this one.
import hashlib
import json


def publish(name, contents, to, start=None):
    """Writes a catalog, or an update from `start`, and returns its entry for the index."""
    with open(f"srv/{name}", "wb") as file:
        if any(contents):
            file.write(contents)
        else:
            file.truncate(len(contents))  # Zeros need no room on the disk.
    kind = {"kind": "catalog"} if start is None else {"kind": "update", "from": start}
    checksum = hashlib.sha256(contents).hexdigest()
    return dict(name=name, **kind, to=to, size=len(contents), sha256=checksum)


def write_index(newest, files, path="srv/index.json"):
    with open(path, "w") as file:
        json.dump(dict(newest=newest, files=files), file)


def write_tablets(tablets):
    with open("tablets.json", "w") as file:
        json.dump(dict(tablets=tablets), file)
