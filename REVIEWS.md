# Reviews

## 2027-01-09, at 885f952
One bug, which is about speed. No wrong set, crossed change, half-saved file or panic turned up.

### What was tried
All of it was with the built program, against example/observatory.py and variations on it.
- 3,000 random archives against a model written for this review, with preferred frames, tolerances,
  `at_least`, copies, ties, lost frames and changes. Every set, exit code and saved frame agreed. The
  model didn't check the reasons that short sets give.
- Odd settings, identifiers, times, options and rules, and malformed records, changes and pages.
- Each kind of call cut short, garbled or refused, once and always. Stalls, `Retry-After`, redirects,
  and a download that takes 77 seconds.
- Links, pipes, folders and cut files in the folder, eight runs in it at once, and kills partway.
- 8,000 preferred frames (8 s), and 5,000 images with a log of 30,000 changes (10 s).

### Bug: with scaled darks and a wide `max_days`, one night takes minutes
**Input.** `dark` needs nothing, the log is empty, and `science` needs:

    {"kind": "dark", "count": 10, "same": ["binning"], "max_days": 365,
     "within": {"temp": 0.5}, "at_least": "exptime"}

The archive has a good dark every half hour for 365 days on each side of 2027-01-05T00:00:00Z, which
is 35,040 darks. Their `exptime` goes round 1, 10, 60 and 300, and their `temp` is -100.1. The images
are one night's time series: 5,000 of them, one every 5 seconds from that moment, all with `exptime`
4 and `temp` -100.0. They're all named in one run, with no `--prefer`.

**Right answer.** The tree in seconds. The images all have the same settings and share 14 darks, and
a run for one of them lists the whole two years and chooses its set in 0.4 s.

**What it did.** It gave the right tree after 181 s, of which 177 s were its own CPU time, and printed
nothing meanwhile. With `max_days` 14, it gives the same output in 8 s. For 2,000 images, those times
are 80 s and 3 s.

### For the owner to decide
Each of these was seen. Most look deliberate, but they could hurt a user.
1. **Preferring a frame can make a complete image incomplete.** In the ticket's case 8, `s` is
   complete. With `--prefer d`, it exits with 1, since `d` has no bias within a day. The tree shows
   that, but not that the preference caused it. Should such a frame give way?
2. **A preferred frame that a change cuts off only gets "wasn't used",** if the set is full without
   it. That's also what a mistyped identifier gets. If another image uses it, there's no line at all.
   Keeping it out is right by SPEC.md, but should the line say why?
3. **One malformed entry stops every run that reads it,** with 3, for which README.md says to run it
   again. That goes for a ten-year-old change that ends before it starts, or has `"summary": null`,
   in a log that's typed by hand. It also goes for a frame that's marked bad, and has `true` or `null`
   for a setting that no rule names. The message gives a place on a page, such as `changes[0]`, and no
   identifier.
4. **An answer of over 16 MiB stops the run with 3, every time.** README.md lets a server send a list
   as one page, and names no limit. An archive that did so, with 20 biases a day and 200 settings in
   each record, failed a short set's search with `max_days` 365. With pages of 200, it worked.
5. **Some servers make a frame impossible to get.** A download that's redirected to another origin,
   such as a storage host, stops the run. A sound file that's sent with `Content-Encoding: gzip`,
   unasked, is left out as damaged. A damaged file that's sent with no length stops the run, and isn't
   left out.
6. **Only the log is checked again at the end.** If a frame's file is removed during the run, or the
   archive marks the frame bad, the tree still lists it, even for later images, and the run exits
   with 0. Rule 5 in NOTES.md says that every listed frame is in the folder.
7. **A file that the user has edited is replaced without a word,** if it has a needed frame's name. It
   only shows in the count of new downloads. And if that name is a link to a sound copy outside the
   folder, the run stops with 3, and advises editing package.stet.

These gaps, which the owner has already settled, behave as README.md says:
- A flat is used across a cleaning that's logged as spoiling `bias` or `science`, with no warning.
- A good copy of a bad frame is used, even across a change if its record gives a later time.
- An outage of three downloads is reported as three lost frames, with exit code 1.

## 2027-01-09, a second look, at ce9d9c8
The code is as it was above, so that review's bug and questions are still open. This one looked
elsewhere, and found one more slow case. No wrong set, crossed change, lost data or panic turned up.

### What was tried
All of it was with the built program, against variations on example/observatory.py.
- 2,500 random archives against a new model of the printed text, including the reasons that short sets
  give. It didn't check the "Left out" lines. All else agreed, apart from which changes a short set
  names, in two harmless ways. A change isn't named if the one on the other side already accounts for
  its frames, or if they're already known to be lost.
- A folder or rules that are reached through a link, rules from a pipe, odd paths for `--out`, a name
  in the folder that isn't UTF-8, repeated keys in the rules, and limits on file size and open files.
- Addresses with a path or a query, HTTPS, a proxy, a rate limit, downloads that resume rightly and
  wrongly, and a frame of 4.6 GB.
- Sets of 1,000 frames (3 s), 4,000 lost frames (1 s), 20,000 biases in a day (6 s), and 40,000 images
  over ten years (19 s). With 5,000 images, 3,000 preferred frames took 6 s, and sets of 100 with a log
  of 30,000 changes took 15 s.

### Bug: the night after a repair takes minutes, with tolerances and a wide `max_days`
This is like the bug above, but it needs no `at_least`, so a cure for scaled sets alone would miss it.

**Input.** `dark` needs nothing, and `science` needs:

    {"kind": "dark", "count": 10, "same": ["binning"], "max_days": 365,
     "within": {"temp": 0.5, "exptime": 0}}

The archive has 35,040 good darks, one every 15 minutes for the 365 days up to 2027-01-04T00:00:00Z,
with `exptime` 4 and `temp` -100.1. The log has one change, which spoils every kind, from 22:00 to
23:00 that day. There are 5,000 images, one every 5 seconds from 2027-01-05T00:00:00Z, with `exptime`
4 and `temp` -100.0. Everything has the same binning, and all the images are named in one run.

**Right answer.** In seconds, that each image has 0 of 10 darks, since the change cuts them off. The
images all have the same settings, and a run for one of them lists the whole year and says so in 0.4 s.

**What it did.** It gave that answer after 144 s, of which 137 s were its own CPU time. It takes 40 s
without `within`, and 8 s with `max_days` 14.

### For the owner to decide
Each of these was seen. They're numbered on from the list above.

8. **An archive with a rate limit can make a long run impossible.** If a 429 has no `Retry-After`, all
   five tries are over within two seconds. With a limit of 100 calls in 10 seconds, a run for 150 images
   stopped with 3, three times out of three. Running it again gets no further, since each run looks up
   every image afresh. With `Retry-After`, it finished in 10 s. Should it wait longer?
9. **One forbidden frame or image stops the whole run,** as it might in an archive with embargoes. If
   the nearest flat's data gives 403, the run exits with 3, though other flats would do. No option
   leaves a frame out, though preferring enough others gets round it. If one image's record gives 403,
   no image gets a tree, and the message doesn't say which image it was.
10. **A forgotten `--prefer` gives no warning.** In `--prefer c d s`, the flat `d` is taken for an image.
    It's printed as complete, but it's neither preferred nor downloaded. The set for `s` has `c` and
    the nearest other flat, and the run exits with 0. The shell makes that very command out of
    `--prefer flat-{17,18}`. A flat that's marked bad also prints as complete, if it's named as an image.
    Should a run say when an image is of a kind that calibrates others?
11. **The folder can hold frames that mustn't be used, and only the tree tells them apart.** If a
    cleaning is logged after one run, the next run saves the right flats beside the ones that are now
    cut off, and doesn't mention the old ones. And if a file in the folder is cut short, and the archive
    has lost its data, the frame is "Left out", but the bad file stays. A script that reads
    `calibrations/*.fits` would take them all. Should README.md warn of that?
12. **`http_proxy` and its like are ignored.** The command calls the server directly, so it can't be
    used where a proxy is the only way out, and README.md doesn't say so.
