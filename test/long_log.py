#!/usr/bin/env -S python3 -B
# The night after a repair, a year of biases is cut off, and each image's search goes all the way
# back. That should take about as long with any long engineering log as with the repair alone.
import harness


def at(hours):
    return harness.timestamp("2027-01-01", hours=hours)


def change(hours, kind):
    return {"id": f"E{hours}", "start": at(hours), "end": at(hours), "spoils": [kind]}


server = harness.serve()
for hours in range(-365 * 24, -2):
    server.add(f"bias{hours}", "bias", at(hours))
images = [f"image-{n}" for n in range(100)]
for id in images:
    server.add(id, "science", at(0))

need = {"kind": "bias", "count": 10, "same": [], "max_days": 365}
harness.write_rules({"wfc": {"science": [need], "bias": [], "flat": []}})


def seconds_with(log):
    server.changes = log
    result = harness.run(*images)
    assert result.stdout.endswith("100 images, 100 incomplete. 0 frames, 0 newly downloaded.\n"), result
    return result.user_seconds


repair = [change(-1, "bias")]
short = seconds_with(repair)
for kind in ["bias", "flat", "unlisted"]:
    for others in [range(-10_000, -1), range(1, 10_000), range(-30_000, -20_000)]:
        oldest_first = sorted([change(hours, kind) for hours in others] + repair, key=lambda c: c["start"])
        for log in [oldest_first[::-1], oldest_first]:
            long = seconds_with(log)
            assert long < 3 * short + 0.5, f"{kind}, {others}: {long:.1f} s, and {short:.1f} s with a short log"
