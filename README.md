# calframes
Collects the calibration frames that science images need, and the frames that those frames need,
without crossing a cleaning or a repair. It downloads each frame once, and prints a tree of what
calibrates what.

    calframes [--rules FILE] [--out DIR] IMAGE...

`ARCHIVE_URL` and `LOG_URL` name the archive and the engineering log. The rules are in `rules.json`
unless you name another file, and each frame is saved as `ID.fits` in `calibrations` or DIR.

| Exit code | Meaning |
|-|-|
| 0 | Every image is complete. |
| 1 | The tree marks some image INCOMPLETE, and says why. |
| 2 | The command, the rules or an address is wrong. |
| 3 | A server or the disk failed, and there's no tree. Run it again: finished downloads are kept. |

## Try it
This builds the program as tmp/main, and runs it against a demo that serves for ten minutes.

    stet build
    python3 example/observatory.py 8077 &
    sleep 1
    export ARCHIVE_URL=http://127.0.0.1:8077 LOG_URL=http://127.0.0.1:8077
    tmp/main --rules example/rules.json --out tmp/frames m42

```
m42  2027-01-05T04:00:00Z  INCOMPLETE
├─ flat: 1 of 2  INCOMPLETE: too few within 7 days, others are cut off by E17 (window cleaned)
│  └─ flat-g2  2027-01-04T22:10:00Z
│     └─ bias: 2 of 2
│        ├─ bias-2  2027-01-04T21:01:00Z
│        └─ bias-1  2027-01-04T21:00:00Z
└─ bias: 2 of 2
   ├─ bias-2  2027-01-04T21:01:00Z
   └─ bias-1  2027-01-04T21:00:00Z

1 image, 1 incomplete. 3 frames, 3 newly downloaded.
```
The image `m31` is a complete one.

## The rules
For each instrument, the rules list what each kind of exposure needs, as in
[example/rules.json](example/rules.json):

    "flat": [{"kind": "bias", "count": 2, "same": ["binning"], "max_days": 3}]

So a flat needs the two nearest good biases that have its binning, from up to three days before or
after it. The search looks within 1, 2, 4 … days until it has enough. A kind that needs nothing has
the entry `[]`, and no kind may end up needing itself.

## The servers
| Server | Request | Answer |
|-|-|-|
| Archive | `GET /frames/ID` | A frame, or 404 |
| Archive | `GET /frames?instrument=&kind=&from=&to=&setting=NAME%3DVALUE…` | `{"frames": […], "next": …}`, with every such frame that starts on those dates (UTC, inclusive) |
| Archive | `GET /frames/ID/data` | The frame's file |
| Log | `GET /changes?instrument=` | `{"changes": […], "next": …}`, with every change that affects that instrument |

Unless `next` is null or missing, it's a string, and the same request with `&page=NEXT` gives more.

A frame, or a science image, is:

    {"id": "flat-g2", "instrument": "wfc", "kind": "flat", "quality": "good",
     "start": "2027-01-04T22:10:00Z", "end": "2027-01-04T22:10:05Z",
     "settings": {"binning": "1x1", "filter": "g"}, "sha256": "64 lower-case hex digits"}

A change is:

    {"id": "E17", "summary": "window cleaned", "spoils": ["flat"],
     "start": "2027-01-04T14:00:00Z", "end": "2027-01-04T16:00:00Z"}

`spoils` has the kinds of frame that can't be used across it, spelled as in the archive. If it's
missing or empty, the change spoils every kind. With no `end`, the work is still going on.

## What's proved, and what's tested
**Proved,** of the records and the log that a set was chosen from (src/matching.stet):
- No frame in a set comes from across a change that spoils its kind.
- Every frame in a set is marked good, is of the right kind, instrument and settings, and is within
  the rule's days. No two share an identifier or a checksum, and there are never too many.
- A usable frame among those that were found is left out only if the set has a copy of it, or is
  full of frames that are at least as near.

**Proved** of the plan that the tree is drawn from (src/plans.stet): an exposure counts as complete
just if each of its sets has the required number of frames, and those are all complete too.

**Only tested:** reading the rules and the servers' answers; widening the search so that it finds
every candidate; giving each exposure its own instrument's log and a set for each need; storing each
frame once; and printing the tree and the exit code. The tests compare the whole command with a plain
model on random archives, and run it under failing servers, kills and power cuts, beside another
run, and on 2,000 images over real sockets.

**Checked on every run:** the checksum of each frame that's downloaded or found in the folder.
