# calframes
A telescope's image can't be used without calibration frames, such as flats, darks and biases, which
show the camera's own noise and unevenness. You give calframes the identifiers of your images, and it
finds the frames that they need in the observatory's archive, along with the frames that those frames
need. It reads the engineering log, so that no image gets a frame from across a cleaning or a repair.
It downloads each frame once, and prints a tree of what calibrates what.

## Try it
Run these commands in the project's folder. They build the program as tmp/main, start a demo
observatory that serves for ten minutes, and collect the frames for its image `m42`.

    stet build
    python3 example/observatory.py 8077 &
    sleep 1
    export ARCHIVE_URL=http://127.0.0.1:8077 LOG_URL=http://127.0.0.1:8077
    tmp/main --rules example/rules.json --out tmp/frames m42

```
m42  2027-01-05T04:00:00Z  INCOMPLETE
├─ flat: 1 of 2  INCOMPLETE: too few within 7 days, others are cut off by E17 (window cleaned)
│  └─ flat-g2  2027-01-04T22:10:00Z
│     └─ bias: 2 of 2
│        ├─ bias-2  2027-01-04T21:01:00Z
│        └─ bias-1  2027-01-04T21:00:00Z
└─ bias: 2 of 2
   ├─ bias-2  2027-01-04T21:01:00Z
   └─ bias-1  2027-01-04T21:00:00Z

1 image, 1 incomplete. 3 frames, 3 newly downloaded.
```

This image needs two flats, but the window was cleaned after one of them was taken, so the tree marks
it incomplete. The three frames that it can use are now in tmp/frames. To see a complete image, run
the last command with `m31`.

## Running it
    calframes [--rules FILE] [--out DIR] [--max-lost N] [--prefer ID]... IMAGE...

Set `ARCHIVE_URL` and `LOG_URL` to the addresses of the archive and the engineering log. The rules are
in `rules.json` unless you name another file, and each frame is saved as `ID.fits` in `calibrations`
or DIR. Up to four frames are downloaded at once.

| Exit code | Meaning |
|-|-|
| 0 | Every image is complete. |
| 1 | The tree marks some image INCOMPLETE, and says why. |
| 2 | The command, the rules or an address is wrong. |
| 3 | A server or the disk failed, too many frames were gone or damaged, or a change that was logged during the run spoiled a set. |

A run that exits with 3 prints no tree. You can run it again: finished downloads are kept, and the
next run chooses around any change that has been logged.

## The rules
For each instrument, the rules list what each kind of exposure needs, as in
[example/rules.json](example/rules.json):

    "flat": [{"kind": "bias", "count": 2, "same": ["binning"], "max_days": 3}]

So a flat needs the two nearest good biases that have its binning, from up to three days before or
after it. The search looks within 1, 2, 4 … days until it has enough. A kind that needs nothing has
the entry `[]`, and no kind may end up needing itself.

### Settings that are numbers
`same` compares text. A need may also compare numbers, with either or both of these fields:

    {"kind": "dark", "count": 3, "same": ["binning"], "max_days": 14,
     "within": {"temp": 0.5}, "at_least": "exptime"}

Both compare a frame with the exposure that it directly calibrates.
- `within` gives tolerances, as JSON numbers from 0 up. A frame's value may differ from the
  exposure's by that much, either way. The nearest in time still win.
- `at_least` names one setting, whose value must be no less than the exposure's, and the same for the
  whole set. The set takes the smallest value that has enough usable frames, even if a larger one's
  are nearer. If none has enough, it takes the one with the most, or the smaller in a tie. If that's
  larger than the exposure's, its line says so: `dark: 3 of 3  exptime 300 for 120`.

A setting may be in both, which caps its value, but not in `same` as well. A frame with no number for
such a setting doesn't match, and an exposure with none gets an empty, incomplete set.

A number has an optional sign, digits, optionally a point and more digits, and optionally `e` or `E`
with an optional sign and one or two digits, in 40 characters at most. Numbers compare exactly, so
`300`, `300.0` and `3.0E+02` are one value.

A frame that's gone or damaged may move its set to another value. Frames that were fetched for the
first value stay in the folder, but the summary only counts those in the tree.

## Preferring frames
If you took excellent flats on a clear evening, name each of them with `--prefer`:

    calframes --prefer flat-17 --prefer flat-18 m31 m42

A preferred frame that's marked good goes into each set whose kind, instrument and settings it
matches, at any depth of the tree. It goes ahead of nearer frames, and may be from beyond `max_days`,
but **it's never used across a change.** It's downloaded, and gets its own references, like any other.
- A set still has `count` frames at most. It takes and lists its preferred frames first, by nearness
  and then identifier.
- With `at_least`, the set's value is chosen as above, and preferred frames from beyond `max_days`
  count too. Only frames of that value go in, and the set's line quotes its first frame.
- An identifier that's given twice counts once.

Each preferred frame that's in no set gets a line below the trees, in the order given, even if it's
lost or the archive doesn't have it. The line doesn't affect the exit code.

    Preferred frame flat-17 wasn't used.

Each frame needs its own `--prefer`. The shell turns `--prefer flat-{17,18} m31` into a command that
takes flat-18 for an image, which is also how you get a flat's own biases. So an image gets a line
just before the summary if any need in its instrument's rules asks for its kind, unless it's preferred
too. These lines are in the order given, and don't affect the exit code.

    flat-18 was taken as an image, but its kind is flat. To prefer it, write --prefer flat-18.

## Frames that are gone or damaged
A frame whose data is gone or damaged is left out, and named below the trees. One answer can't tell
such a loss from an outage of the archive's downloads, so a run may leave out 20 frames, or N with
`--max-lost N`, and stops with 3 at the next. N is written in digits, and may be 0. Each identifier
counts once over the whole run, and images and preferred frames that the archive doesn't know don't
count.

## The servers
| Server | Request | Answer |
|-|-|-|
| Archive | `GET /frames/ID` | A frame, or 404 |
| Archive | `GET /frames?instrument=&kind=&from=&to=&setting=NAME%3DVALUE…` | `{"frames": […], "next": …}`, with every such frame that starts on those dates (UTC, inclusive) |
| Archive | `GET /frames/ID/data` | The frame's file |
| Log | `GET /changes?instrument=` | `{"changes": […], "next": …}`, with every change that affects that instrument |

Unless `next` is null or missing, it's a string, and the same request with `&page=NEXT` gives more.
A search for an instrument or a kind that the archive doesn't have gives an empty list. To tell a
missing frame from an outage, the command searches for the instrument `none`.

If either server answers 429 with no `Retry-After`, the run waits for its rate limit to pass, a little
longer each time. A call that keeps getting that answer is tried for at least two minutes, and stops the
run with 3 within five. Any other passing failure gets five tries, which heed `Retry-After`.

A frame, or a science image, is:

    {"id": "flat-g2", "instrument": "wfc", "kind": "flat", "quality": "good",
     "start": "2027-01-04T22:10:00Z", "end": "2027-01-04T22:10:05Z",
     "settings": {"binning": "1x1", "filter": "g"}, "sha256": "64 lower-case hex digits"}

A setting may also be a JSON number, `true` or `false`, which counts as the text that it's written
in. One that's null, a list or an object counts as missing. A search only sends the settings in `same`.

A frame or a change that's malformed in any other way stops the run with 3. The message gives its
identifier, if that can be read.

Frames are distinct if both their identifiers and their checksums differ, so two copies count once in
a set.

A change is:

    {"id": "E17", "summary": "window cleaned", "spoils": ["flat"],
     "start": "2027-01-04T14:00:00Z", "end": "2027-01-04T16:00:00Z"}

`spoils` has the kinds of frame that can't be used across it, spelled as in the archive. If it's
missing or empty, the change spoils every kind. With no `end`, the work is still going on. `summary`
may be missing or null.

The log is typed by hand, so if any name in `spoils` has no entry in that instrument's rules, as
exact text, the change spoils every kind. A line below the trees says so, and doesn't affect the
exit code:

    The rules for wfc have no kind "Flat", so a change that spoils it spoils every kind.

If you know that a kind is irrelevant, give it an entry, such as `"arc": []`. **Never give a
misspelling an entry:** with `"Flat": []`, flats would be used from across that cleaning, with no
warning.

## Limits
**The folder**
- Only the tree says which files to use. The folder may also hold frames that are now cut off, or a
  damaged file that was left out.
- If you edit a file that has a needed frame's name, the next run replaces it. If that name is a link
  out of the folder, the run stops.
- A run doesn't notice if a file is removed or changed after it has downloaded or found it.

**The archive and the log**
- A 403 for one frame or image stops the run. So do a page of over 16 MiB, a download that's
  redirected to another origin, a damaged download that has no length, and an identifier that's too
  long for a file's name.
- A file that's sent as gzip, unasked, counts as damaged.
- `http_proxy` is ignored, so the servers have to be reachable directly.
- An outage of the downloads looks like a loss if it touches no more frames than `--max-lost` allows.
- Each record is taken at its word on time and quality, and files go by identifier. So one exposure
  that's archived in a second format counts twice. A copy whose record gives another time may be
  stored beside the original, and a copy that's marked good is used though the original is bad.
- A slip in the log that spells another listed kind, such as `bias` for `flat`, can't be noticed.

**Choosing frames**
- Preferring a frame can make an image incomplete, if that frame's own references are short.
- A wide search is slow if nearly every frame has its own `at_least` value.

## What's proved, and what's tested
The proofs are about which frames are chosen and stored, and the exit code. They start from the rules
and the servers' answers once those have been read, and end before the tree is printed. They take
each record at its word, and don't say that a run ends.

### Proved
**What goes into a set** (src/matching.stet, src/matching_spec.stet, src/recheck.stet,
src/engineering_log.stet)
- No frame comes from across a change that spoils its kind, in that instrument's log.
- A change that names a kind that the rules don't list counts as spoiling every kind.
- Every frame is marked good, and has the right kind, instrument and settings. It's within
  `max_days`, unless you preferred it.
- No frame is outside a tolerance or below the exposure's `at_least` value, and no set mixes two such
  values.
- No two frames in a set share an identifier or a checksum, and there are never more than `count`.

**That no better set was possible** (src/chooser.stet, src/shortlists.stet, src/finder.stet,
src/collector.stet)

A frame is *usable* if those rules allow it, and its data isn't gone or damaged. These three cover the
whole archive as it was when first asked, provided that it answers each search in full.
- A set takes preferred frames first, and then the nearest. It only passes over a usable frame if
  it's full, has a copy of that frame, or has another `at_least` value.
- No other `at_least` value would give a fuller set, and no smaller one would give a set as full. So
  no set is short while one allowed value has enough usable frames.
- Preferring frames never leaves a set with fewer.

**What the run reports** (src/plans.stet, src/main.stet)
- An image or a frame only counts as complete if it has a full set for each of its needs, and the
  frames in those sets are complete too.
- A run exits with 0 only if every image that you named is complete. The exit codes for `--help` and
  for a wrong command line are only tested.
- Each frame that you prefer is in a set or is listed as unused, and never both. That every set
  belongs under one of your images, and so shows in the tree, is only tested.

**The folder** (src/store.stet)
- Every frame in a set had the archive's checksum when it was downloaded or found in the folder.
- A frame that was fetched for one set isn't fetched again for another.
- Only the code that stores frames writes or removes files.

**When a server fails** (src/servers.stet, src/archive.stet, src/engineering_log.stet, src/main.stet)
- There's no tree once a call has failed and its retries are over. The exceptions are an unknown
  image or preferred frame, and data that's gone or damaged. Each is only believed if the archive says
  so twice, and answers a search in between.
- There's no tree if more frames were gone or damaged than `--max-lost` allows. That the run stops
  promptly, and only past the limit, is only tested.
- Waiting for a rate limit never makes up an answer, other than that the server is busy
  (src/rate_limits.stet).
- Nothing is dropped from the pages of a search or a log, and they're read until one has no `next`.

### Checked on every run
- Each frame that's downloaded or found in the folder has the archive's checksum.
- No kind ends up needing itself.
- One identifier never has two different records.
- The log, read again once every frame is chosen, still has no change between an exposure and one of
  its frames.

### Only tested
- The options, the rules, the servers' answers and the numbers in settings are read correctly.
- A kind and its needs are found in the rules, and a known image isn't reported as unknown.
- Each request has the right instrument, settings, dates and page, and a search widens no further than
  it has to.
- A run waits long enough for a rate limit, and a call gets the right number of tries.
- A set's frames are in order, the right frame wins a tie, and a short set names the right changes.
- Files are named and hashed correctly, one frame never replaces another, and they survive a crash.
- At most four downloads run at once.
- All that's printed is right: the trees, the lines below them, the counts, and which entry an error
  names.
- A run ends in good time, and exits with 0 when it should.

### How it's tested
`stet prove` checks the proofs, and `stet test --scripts` runs the tests. The servers in every test
are this project's own fakes.

The tests in src/scenes run the whole command on a simulated network and disk.
- They compare it with a plain model, on random rules, archives and logs for two instruments. Those
  have tolerances, scaled sets, preferred frames, misspelled kinds and lost frames.
- They fail each call of a run in turn, answer each with 429, and take the archive out at each. They
  also take out just its downloads, and log changes partway through a run.
- They run it under kills and power cuts, beside another run, and on a disk that ignores case.

The tests beside each module try its parts. They put any JSON in a setting, and in each field of a
frame or a change but its identifier.

The scripts in test/ run the built program over real sockets.
- twenty_nights.py checks every pairing for 2,000 images against the raw data.
- season.py checks 720 images against Python's exact fractions, with no frames preferred and with
  2,000.
- single_nights.py runs ten nights of 5,000 images and 35,040 darks each. A night has to take under
  10 seconds of CPU time, or 20 if no dark has the right numbers.
- long_log.py checks that a log of 10,000 changes doesn't make a run much slower.
- run.sh checks how the program refuses to start.
