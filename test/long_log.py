#!/usr/bin/env python3
# The night after a repair, a year of biases is cut off, and each image's search goes all the way
# back. That should take about as long with any long engineering log as with the repair alone.
import datetime
import json
import os
import pathlib
import resource
import subprocess
import sys

sys.dont_write_bytecode = True
sys.path.insert(0, str(pathlib.Path(__file__).resolve().parent.parent / "example"))
from observatory import Observatory


def at(hours):
    moment = datetime.datetime(2027, 1, 1) + datetime.timedelta(hours=hours)
    return moment.strftime("%Y-%m-%dT%H:%M:%SZ")


def change(hours, kind):
    return {"id": f"E{hours}", "start": at(hours), "end": at(hours), "spoils": [kind]}


server = Observatory(int(os.environ["PORT"]))
for hours in range(-365 * 24, -2):
    server.add(f"bias{hours}", "bias", at(hours))
images = [f"image-{n}" for n in range(100)]
for id in images:
    server.add(id, "science", at(0))

need = {"kind": "bias", "count": 10, "same": [], "max_days": 365}
pathlib.Path("rules.json").write_text(json.dumps({"wfc": {"science": [need], "bias": [], "flat": []}}))


# It counts the program's own time, so that a busy machine makes little difference.
def seconds_with(log):
    server.changes = log
    settings = {**os.environ, "ARCHIVE_URL": os.environ["URL"], "LOG_URL": os.environ["URL"]}
    before = resource.getrusage(resource.RUSAGE_CHILDREN).ru_utime
    result = subprocess.run([os.environ["PROGRAM"], *images], env=settings, capture_output=True, text=True)
    assert result.stdout.endswith("100 images, 100 incomplete. 0 frames, 0 newly downloaded.\n"), result
    return resource.getrusage(resource.RUSAGE_CHILDREN).ru_utime - before


repair = [change(-1, "bias")]
short = seconds_with(repair)
for kind in ["bias", "flat", "unlisted"]:
    for others in [range(-10_000, -1), range(1, 10_000), range(-30_000, -20_000)]:
        oldest_first = sorted([change(hours, kind) for hours in others] + repair, key=lambda c: c["start"])
        for log in [oldest_first[::-1], oldest_first]:
            long = seconds_with(log)
            assert long < 3 * short + 0.5, f"{kind}, {others}: {long:.1f} s, and {short:.1f} s with a short log"
