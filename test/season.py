#!/usr/bin/env -S python3 -B
# Runs the built program on a season of 720 images and a year of darks, whose settings are written in
# many ways. It checks each set against one that's worked out here, with Python's exact fractions.
# Then it does so again, with 2,000 of the darks preferred.
import collections
import fractions
import pathlib
import random

import harness

COUNT, MAX_DAYS, TOLERANCE = 5, 30, "0.3"
rng = random.Random(1)
server = harness.serve()
Exposure = collections.namedtuple("Exposure", "id hours exptime temp")


def spell(tenths):
    return rng.choice([tenths / 10, f"{tenths}e-1", f"{tenths / 10:+.4f}", f"{tenths / 10:.4E}"])


def add(id, kind, hours, exptime):
    temp = spell(rng.randrange(-1030, -970))
    server.add(id, kind, harness.timestamp("2026-01-01", hours=hours), exptime=exptime, temp=temp)
    return Exposure(id, hours, fractions.Fraction(str(exptime)), fractions.Fraction(str(temp)))


# Half of the darks have an exposure time that hardly any other has.
usual = [600, 1200, 3000, 6000, 9000]
darks = [
    add(f"dark{n}", "dark", n, spell(rng.choice(usual) if n % 2 else rng.randrange(12000)))
    for n in range(365 * 24)
]
images = [add(f"image{n}", "science", 12 * n, spell(rng.choice(usual + [450, 9500]))) for n in range(720)]

need = {"kind": "dark", "count": COUNT, "same": ["binning"], "max_days": MAX_DAYS}
need |= {"within": {"temp": float(TOLERANCE)}, "at_least": "exptime"}
harness.write_rules({"wfc": {"science": [need], "dark": []}})


def best_set(image, preferred):
    tolerance, by_value = fractions.Fraction(TOLERANCE), collections.defaultdict(list)
    in_reach = darks[max(image.hours - 24 * MAX_DAYS, 0):image.hours + 24 * MAX_DAYS + 1]
    for dark in (preferred | {dark.id: dark for dark in in_reach}).values():
        if dark.exptime >= image.exptime and abs(dark.temp - image.temp) <= tolerance:
            by_value[dark.exptime].append(dark)
    value = min(by_value, key=lambda value: (-min(len(by_value[value]), COUNT), value))
    by_value[value].sort(key=lambda dark: (dark.id not in preferred, abs(dark.hours - image.hours), dark.id))
    return by_value[value][:COUNT]


def written(exposure):
    return server.frames[exposure.id]["settings"]["exptime"]


def check(out, preferred):
    options = ["--out", out, *(f"--prefer={id}" for id in preferred)]
    result = harness.run(*options, *(image.id for image in images))
    print(f"{result.wall_seconds:.1f} s, {sum(server.calls.values())} calls")
    assert (result.code, result.stderr) == (1, ""), (result.code, result.stderr)

    *trees, ending = result.stdout.split("\n\n")
    assert len(trees) == len(images)
    used, incomplete = set(), 0
    for image, tree in zip(images, trees):
        expected = best_set(image, preferred)
        heading = f"└─ dark: {len(expected)} of {COUNT}"
        if expected[0].exptime > image.exptime:
            heading += f"  exptime {written(expected[0])} for {written(image)}"
        if len(expected) < COUNT:
            heading += f"  INCOMPLETE: too few within {MAX_DAYS} days"
            incomplete += 1
        lines = tree.splitlines()
        assert lines[1] == heading, (tree, heading)
        assert [line.split()[1] for line in lines[2:]] == [dark.id for dark in expected], (tree, expected)
        used.update(dark.id for dark in expected)

    unused = [f"Preferred frame {id} wasn't used." for id in preferred if id not in used]
    summary = f"720 images, {incomplete} incomplete. {len(used):,} frames, {len(used):,} newly downloaded."
    assert ending.splitlines() == unused + [summary]
    assert {file.stem for file in pathlib.Path(out).iterdir()} == used


check("plain", {})
check("preferred", {dark.id: dark for dark in rng.sample(darks, 2000)})
