#!/usr/bin/env -S python3 -B
# Runs the built program on nights of 5,000 images, whose searches go through a year or two of darks.
# Each has to print the right tree, within a limit on the program's own CPU time.
import itertools

import harness

IMAGES, DARKS, DAY = 5000, 35_040, 86_400
server = harness.serve(page_size=5000)
folders = (f"frames-{n}" for n in itertools.count())


def at(seconds):
    return harness.timestamp("2027-01-05", seconds=seconds)


def steady(_):
    return -100.0


def drifting(n):
    return f"-100.{n % 400:03}"


def ever_new(n):
    return f"{-100 - n * 7919 % 40_000 / 100_000:.5f}"


def warm(n):
    return f"-90.{n:04}"


# Each dark is a time and an exptime.
def stock(darks, log, temp=lambda _: -100.1, quality="good"):
    server.frames.clear()
    server.changes = log
    for n, (seconds, exptime) in enumerate(darks):
        server.add(f"dark{n:05}", "dark", at(seconds), exptime=exptime, temp=temp(n), quality=quality)


# Each image has to get the ten nearest of the darks in `usable`, which are their numbers and times.
def check(name, fields, temp, heading, usable, limit=10):
    images = [f"image{n}" for n in range(IMAGES)]
    for n, id in enumerate(images):
        server.add(id, "science", at(5 * n), exptime=4, temp=temp(n))
    need = {"kind": "dark", "count": 10, "same": ["binning"], "max_days": 365, **fields}
    harness.write_rules({"wfc": {"science": [need], "dark": []}})

    expected, used = [], set()
    near = sorted(usable, key=lambda dark: abs(dark[1]))[:100]
    for n, id in enumerate(images):
        darks = sorted(near, key=lambda dark: (abs(dark[1] - 5 * n), dark[0]))[:10]
        used.update(darks)
        expected += [f"{id}  {at(5 * n)}{'' if darks else '  INCOMPLETE'}", f"└─ dark: {heading}"]
        expected += [f"   {'└' if d == darks[-1] else '├'}─ dark{d[0]:05}  {at(d[1])}" for d in darks] + [""]
    incomplete = 0 if usable else IMAGES
    expected.append(f"5,000 images, {incomplete:,} incomplete. {len(used)} frames, {len(used)} newly downloaded.")

    result = harness.run("--out", next(folders), *images, cpu_limit=limit)
    print(f"{name}, {temp.__name__}: {result.cpu_seconds:.1f} s")
    assert result.code >= 0, f"{name}: stopped after {limit} s"
    assert (result.code, result.stderr) == (0 if usable else 1, ""), (name, result.code, result.stderr)
    assert result.stdout.splitlines() == expected, name


scaled = {"within": {"temp": 0.5}, "at_least": "exptime"}
two_years = [(1800 * n - 365 * DAY, [1, 10, 60, 300][n % 4]) for n in range(DARKS)]
tens = [(n, seconds) for n, (seconds, exptime) in enumerate(two_years) if exptime == 10]
stock(two_years, [])
for temp in [steady, drifting]:
    check("scaled darks", scaled, temp, "10 of 10  exptime 10 for 4", tens)

exact = {"within": {"temp": 0.5, "exptime": 0}}
last_year = [(-DAY - 900 * n, 4) for n in range(DARKS)]
repair = {"id": "E1", "summary": "repair", "start": at(-7200), "end": at(-3600)}
short = "0 of 10  INCOMPLETE: too few within 365 days"
stock(last_year, [repair])
for temp in [steady, drifting]:
    check("after a repair", exact, temp, f"{short}, others are cut off by E1 (repair)", [])

# Whatever else makes its searches wide, a night takes seconds, though no two temperatures agree.
stock(two_years, [], ever_new)
check("scaled darks", scaled, ever_new, "10 of 10  exptime 10 for 4", tens)

# No dark has the right numbers, so each image looks at them all, which takes about 4 s.
check("a failed cooler", scaled, warm, short, [], limit=20)
check("no such exptime", exact, ever_new, short, [], limit=20)

stock(two_years, [], ever_new, "bad")
check("bad darks", scaled, ever_new, short, [])

stock(last_year, [repair, {"id": "E2", "start": at(DAY)}], ever_new)
check("between repairs", scaled, ever_new, f"{short}, others are cut off by E1 (repair)", [])

stale = [(seconds - 130 * DAY, exptime) for seconds, exptime in last_year]
stock(stale, [], ever_new)
check("stale darks", exact, ever_new, "10 of 10", [(n, seconds) for n, (seconds, _) in enumerate(stale)])
