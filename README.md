# calframes
Collects the calibration frames that science images need, and the frames that those frames need,
without crossing a cleaning or a repair. It downloads each frame once, and prints a tree of what
calibrates what.

    calframes [--rules FILE] [--out DIR] [--max-lost N] [--prefer ID]... IMAGE...

`ARCHIVE_URL` and `LOG_URL` name the archive and the engineering log. The rules are in `rules.json`
unless you name another file, and each frame is saved as `ID.fits` in `calibrations` or DIR.

| Exit code | Meaning |
|-|-|
| 0 | Every image is complete. |
| 1 | The tree marks some image INCOMPLETE, and says why. |
| 2 | The command, the rules or an address is wrong. |
| 3 | A server or the disk failed, too many frames were gone or damaged, or a change that was logged during the run spoiled a set. There's no tree. Run it again: finished downloads are kept. |

A frame whose data is gone or damaged is left out, and named below the trees. One answer can't tell
such a loss from an outage of the archive's downloads, so a run may leave out 20 frames, or N with
`--max-lost N`, and stops with 3 at the next. N is written in digits, and may be 0. Each identifier
counts once over the whole run, and unknown images and preferred frames don't count. An outage that
touches no more than N frames still looks like a loss.

## Try it
This builds the program as tmp/main, and runs it against a demo that serves for ten minutes.

    stet build
    python3 example/observatory.py 8077 &
    sleep 1
    export ARCHIVE_URL=http://127.0.0.1:8077 LOG_URL=http://127.0.0.1:8077
    tmp/main --rules example/rules.json --out tmp/frames m42

```
m42  2027-01-05T04:00:00Z  INCOMPLETE
├─ flat: 1 of 2  INCOMPLETE: too few within 7 days, others are cut off by E17 (window cleaned)
│  └─ flat-g2  2027-01-04T22:10:00Z
│     └─ bias: 2 of 2
│        ├─ bias-2  2027-01-04T21:01:00Z
│        └─ bias-1  2027-01-04T21:00:00Z
└─ bias: 2 of 2
   ├─ bias-2  2027-01-04T21:01:00Z
   └─ bias-1  2027-01-04T21:00:00Z

1 image, 1 incomplete. 3 frames, 3 newly downloaded.
```
The image `m31` is a complete one.

## The rules
For each instrument, the rules list what each kind of exposure needs, as in
[example/rules.json](example/rules.json):

    "flat": [{"kind": "bias", "count": 2, "same": ["binning"], "max_days": 3}]

So a flat needs the two nearest good biases that have its binning, from up to three days before or
after it. The search looks within 1, 2, 4 … days until it has enough. A kind that needs nothing has
the entry `[]`, and no kind may end up needing itself.

### Settings that are numbers
`same` compares text. A need may also compare numbers, with either or both of these fields:

    {"kind": "dark", "count": 3, "same": ["binning"], "max_days": 14,
     "within": {"temp": 0.5}, "at_least": "exptime"}

Both compare a frame with the exposure that it directly calibrates.
- `within` gives tolerances, as JSON numbers from 0 up. A frame's value may differ from the
  exposure's by that much, either way. The nearest in time still win.
- `at_least` names one setting, whose value must be no less than the exposure's, and the same for the
  whole set. The set takes the smallest value that has enough usable frames, even if a larger one's
  are nearer. If none has enough, it takes the one with the most, or the smaller in a tie. If that's
  larger than the exposure's, its line says so: `dark: 3 of 3  exptime 300 for 120`.

A setting may be in both, which caps its value, but not in `same` as well. A frame with no number for
such a setting doesn't match, and an exposure with none gets an empty, incomplete set.

A number has an optional sign, digits, optionally a point and more digits, and optionally `e` or `E`
with an optional sign and one or two digits, in 40 characters at most. Numbers compare exactly, so
`300`, `300.0` and `3.0E+02` are one value.

A frame that's gone or damaged may move its set to another value. Frames that were fetched for the
first value stay in the folder, but the summary only counts those in the tree.

## Preferring frames
If you took excellent flats on a clear evening, name each of them with `--prefer`:

    calframes --prefer flat-17 --prefer flat-18 m31 m42

A preferred frame that's marked good goes into each set whose kind, instrument and settings it
matches, at any depth of the tree. It goes ahead of nearer frames, and may be from beyond `max_days`,
but **it's never used across a change.** It's downloaded, and gets its own references, like any other.
- A set still has `count` frames at most. It takes and lists its preferred frames first, by nearness
  and then identifier.
- With `at_least`, the set's value is chosen as above, and preferred frames from beyond `max_days`
  count too. Only frames of that value go in, and the set's line quotes its first frame.
- An identifier that's given twice counts once.

Each preferred frame that's in no set gets a line below the trees, in the order given, even if it's
lost or the archive doesn't have it. The line doesn't affect the exit code.

    Preferred frame flat-17 wasn't used.

## The servers
| Server | Request | Answer |
|-|-|-|
| Archive | `GET /frames/ID` | A frame, or 404 |
| Archive | `GET /frames?instrument=&kind=&from=&to=&setting=NAME%3DVALUE…` | `{"frames": […], "next": …}`, with every such frame that starts on those dates (UTC, inclusive) |
| Archive | `GET /frames/ID/data` | The frame's file |
| Log | `GET /changes?instrument=` | `{"changes": […], "next": …}`, with every change that affects that instrument |

Unless `next` is null or missing, it's a string, and the same request with `&page=NEXT` gives more.
A search for an instrument or a kind that the archive doesn't have gives an empty list. To tell a
missing frame from an outage, the command searches for the instrument `none`.

A frame, or a science image, is:

    {"id": "flat-g2", "instrument": "wfc", "kind": "flat", "quality": "good",
     "start": "2027-01-04T22:10:00Z", "end": "2027-01-04T22:10:05Z",
     "settings": {"binning": "1x1", "filter": "g"}, "sha256": "64 lower-case hex digits"}

A setting may also be a JSON number, which counts as the text that it's written in. A search only
sends the settings in `same`.

Frames are distinct if both their identifiers and their checksums differ. Each record is taken at its
word on time and quality, and files go by identifier. So two copies count once in a set, but one
exposure that's archived in a second format counts twice. A copy whose record gives another time may
be stored beside the original, and a copy that's marked good is used though the original is bad.

A change is:

    {"id": "E17", "summary": "window cleaned", "spoils": ["flat"],
     "start": "2027-01-04T14:00:00Z", "end": "2027-01-04T16:00:00Z"}

`spoils` has the kinds of frame that can't be used across it, spelled as in the archive. If it's
missing or empty, the change spoils every kind. With no `end`, the work is still going on.

The log is typed by hand, so if any name in `spoils` has no entry in that instrument's rules, as
exact text, the change spoils every kind. A line below the trees says so, and doesn't affect the
exit code:

    The rules for wfc have no kind "Flat", so a change that spoils it spoils every kind.

If you know that a kind is irrelevant, give it an entry, such as `"arc": []`. **Never give a
misspelling an entry:** with `"Flat": []`, flats would be used from across that cleaning, with no
warning. And a slip that spells another listed kind, such as `bias` for `flat`, can't be noticed.

## What's proved, and what's tested
The proofs start from the rules and the servers' answers as they were decoded, and end at the plan
that the tree is drawn from, and the exit code. They're about runs that finish or report a failure.

**Proved:**
- No frame in a set comes from across a change that spoils its kind, in the log of that exposure's
  own instrument, as it was read after every frame had been chosen (src/matching.stet,
  src/recheck.stet).
- In each reading of the log, a change that names a kind that the rules don't list is taken to spoil
  every kind (src/engineering_log.stet). Looking that name up in the rules is only tested.
- Every frame in a set is marked good, is of the right kind, instrument and settings, and is within
  the rule's days unless you preferred it. No two share an identifier or a checksum, and there are
  never too many.
- No set has a frame outside a tolerance or below the exposure's value, or mixes two values of its
  `at_least` setting (src/matching.stet). Reading a number from a setting's text is only tested.
- A usable frame is left out of a set only if its data is gone or damaged, or the set's frames have
  another `at_least` value, or the set has a copy of it that ranks at least as high, or is full of
  frames that do. Preferred frames rank above the rest, and otherwise nearer ones do. That covers the
  whole archive, provided that each search is answered with all the frames it asks for. It goes by
  what the servers said when they were first asked (src/finder.stet, src/collector.stet).
- On the same terms, no other `at_least` value would give a fuller set, and no smaller one would give
  a set as full. So no set is short while one allowed value has enough usable frames.
- On the same terms, an exposure's set has at least as many frames as any that it could have had
  with nothing preferred (src/collector.stet).
- Each frame that you prefer is in a set or on the list of unused ones, and never both
  (src/main.stet). Printing that list, in order and without repeats, is only tested.
- Each exposure in the plan has one set for each need of its kind, which was chosen for it, and so
  does each frame in those sets. It counts as complete just if those sets have the required number
  of frames, and those are all complete too (src/plans.stet).
- Apart from `--help`, it exits with 0 only if every image that was named is complete
  (src/main.stet).
- Every frame in a set was downloaded with the archive's checksum, or found in the folder with it. A
  frame that was fetched for one set isn't fetched for another, and only the store writes or
  removes files (src/store.stet).
- No tree is drawn after a call to a server has finally failed, apart from a 404 or 410 for an
  image or a preferred frame, and a 404, a 410 or a wrong checksum for a frame's data. Those only
  count if they came twice, and the archive answered a search in between.
- No tree is drawn by a run that found more frames gone or damaged than `--max-lost` allows
  (src/main.stet, src/store.stet). That it stops promptly, and only past the limit, is only tested.
- A search or a log has every frame or change that was on the pages that were read, and the last of
  those had no next one (src/archive.stet, src/engineering_log.stet).

**Only tested:** reading the options and the rules, and looking up a kind's needs; the addresses
that are sent, with their instrument, settings, dates and page; decoding the answers, and reading
numbers; the order of a set and its ties; that a search widens no further than it has to; which
changes a short set names; that at most four downloads run at once; naming and hashing the files,
that one never replaces another, and that they survive a crash; printing the tree, with its scaled
sets, its counts and the lines about unlisted kinds; and that a run ends, and exits with 0 when it
should. The tests compare the whole command with a plain model on random rules, archives and logs
for two instruments, with tolerances, scaled sets, preferred frames, misspelled kinds and lost
frames. They fail each call of a run in turn, take the archive out at each, take out just its
downloads, and log changes partway through. They run it under kills and power cuts, beside another
run, on a simulated disk that ignores case, and on 2,000 images over real sockets. A season of 720
images is checked against Python's exact fractions, with no frames preferred and with 2,000. The
servers in every test are this project's own fakes.

**Checked on every run:** the checksum of each frame that's downloaded or found in the folder; that
no kind ends up needing itself; that one identifier never has two different records; and that no
change that was logged during the run comes between a pair.
