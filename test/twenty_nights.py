#!/usr/bin/env -S python3 -B
# Runs the built program over real sockets, on 2,000 images from twenty nights, an archive of a year,
# a log of 5,000 changes and one frame of 200 MB. It checks every pairing that's printed against the
# raw data, and that the run soon stops when the downloads are down.
import json
import os
import pathlib
import re

import harness


def at(day, seconds):
    return harness.timestamp("2026-01-01", days=day, seconds=seconds)


server = harness.serve()
filters = "ugriz"
for day in range(365):
    for n in range(20):
        server.add(f"bias:{day}.{n}", "bias", at(day, n), quality="good" if n % 3 else "noisy")
        server.add(f"flat:{day}.{n}", "flat", at(day, 600 + n), filter=filters[n % 5])
server.add("huge", "bias", at(180, 3600), data=os.urandom(1 << 20) * 200)

# There are no flats for the filter "y", so those searches go as wide as they may.
images = [f"image-{n}" for n in range(2000)]
for n, id in enumerate(images):
    server.add(id, "science", at(180 + n % 20, 7200 + n), filter=(filters + "y")[n % 6])

for n in range(5000):
    when = at(199 - n, 1800)
    server.changes.append({"id": f"E{n}", "start": when, "end": when, "spoils": [["flat"], ["dark"]][n % 2]})
server.changes.reverse()

rules = json.loads((harness.EXAMPLE / "rules.json").read_text())
rules["wfc"]["dark"] = []
harness.write_rules(rules)


def run(out="frames", expected=(1, "")):
    result = harness.run("--out", out, *images)
    print(f"{result.wall_seconds:.1f} s, {sum(server.calls.values())} calls")
    assert (result.code, result.stderr) == expected, (result.code, result.stderr)
    return result.stdout.splitlines()


lines = run()
for call, count in server.calls.items():
    assert count == (2 if call.startswith("/changes") else 1), (call, count)

path, listed = [], set()
for line in lines[:-1]:
    if not (found := re.match(r"(\W*)(\S+)  20", line)):
        continue
    frame = server.frames[found[2]]
    path[len(found[1]) // 6:] = [frame]
    if len(path) == 1:
        assert ("INCOMPLETE" in line) == (frame["settings"]["filter"] == "y"), line
        continue
    listed.add(frame["id"])
    early, late = sorted([path[-2]["start"], frame["start"]])
    assert frame["quality"] == "good", line
    assert frame["kind"] == "bias" or frame["settings"] == path[-2]["settings"], line
    assert not any(early <= c["start"] <= late and frame["kind"] in c["spoils"] for c in server.changes), line

assert "huge" in listed
assert {file.name: file.read_bytes() for file in pathlib.Path("frames").iterdir()} == {
    f"{id}.fits": server.data[id] for id in listed
}
summary = f"2,000 images, 333 incomplete. {len(listed)} frames, "
assert lines[-1] == f"{summary}{len(listed)} newly downloaded.", lines[-1]

server.calls.clear()
assert run() == lines[:-1] + [f"{summary}0 newly downloaded."]
assert not any(call.endswith("/data") for call in server.calls)

server.calls.clear()
server.data.clear()
message = "too many frames are gone or damaged (--max-lost is 20), so the archive's downloads may be down"
assert run("outage", (3, f"calframes: {message}\n")) == []
assert 21 <= sum(call.endswith("/data") for call in server.calls) <= 24, server.calls
