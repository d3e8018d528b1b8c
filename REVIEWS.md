# Reviews

## 2027-01-09, at 885f952
One bug, which is about speed. No wrong set, crossed change, half-saved file or panic turned up.

### What was tried
All of it was with the built program, against example/observatory.py and variations on it.
- 3,000 random archives against a model written for this review, with preferred frames, tolerances,
  `at_least`, copies, ties, lost frames and changes. Every set, exit code and saved frame agreed. The
  model didn't check the reasons that short sets give.
- Odd settings, identifiers, times, options and rules, and malformed records, changes and pages.
- Each kind of call cut short, garbled or refused, once and always. Stalls, `Retry-After`, redirects,
  and a download that takes 77 seconds.
- Links, pipes, folders and cut files in the folder, eight runs in it at once, and kills partway.
- 8,000 preferred frames (8 s), and 5,000 images with a log of 30,000 changes (10 s).

### Bug: with scaled darks and a wide `max_days`, one night takes minutes
**Input.** `dark` needs nothing, the log is empty, and `science` needs:

    {"kind": "dark", "count": 10, "same": ["binning"], "max_days": 365,
     "within": {"temp": 0.5}, "at_least": "exptime"}

The archive has a good dark every half hour for 365 days on each side of 2027-01-05T00:00:00Z, which
is 35,040 darks. Their `exptime` goes round 1, 10, 60 and 300, and their `temp` is -100.1. The images
are one night's time series: 5,000 of them, one every 5 seconds from that moment, all with `exptime`
4 and `temp` -100.0. They're all named in one run, with no `--prefer`.

**Right answer.** The tree in seconds. The images all have the same settings and share 14 darks, and
a run for one of them lists the whole two years and chooses its set in 0.4 s.

**What it did.** It gave the right tree after 181 s, of which 177 s were its own CPU time, and printed
nothing meanwhile. With `max_days` 14, it gives the same output in 8 s. For 2,000 images, those times
are 80 s and 3 s.

### For the owner to decide
Each of these was seen. Most look deliberate, but they could hurt a user.
1. **Preferring a frame can make a complete image incomplete.** In the ticket's case 8, `s` is
   complete. With `--prefer d`, it exits with 1, since `d` has no bias within a day. The tree shows
   that, but not that the preference caused it. Should such a frame give way?
2. **A preferred frame that a change cuts off only gets "wasn't used",** if the set is full without
   it. That's also what a mistyped identifier gets. If another image uses it, there's no line at all.
   Keeping it out is right by SPEC.md, but should the line say why?
3. **One malformed entry stops every run that reads it,** with 3, for which README.md says to run it
   again. That goes for a ten-year-old change that ends before it starts, or has `"summary": null`,
   in a log that's typed by hand. It also goes for a frame that's marked bad, and has `true` or `null`
   for a setting that no rule names. The message gives a place on a page, such as `changes[0]`, and no
   identifier.
4. **An answer of over 16 MiB stops the run with 3, every time.** README.md lets a server send a list
   as one page, and names no limit. An archive that did so, with 20 biases a day and 200 settings in
   each record, failed a short set's search with `max_days` 365. With pages of 200, it worked.
5. **Some servers make a frame impossible to get.** A download that's redirected to another origin,
   such as a storage host, stops the run. A sound file that's sent with `Content-Encoding: gzip`,
   unasked, is left out as damaged. A damaged file that's sent with no length stops the run, and isn't
   left out.
6. **Only the log is checked again at the end.** If a frame's file is removed during the run, or the
   archive marks the frame bad, the tree still lists it, even for later images, and the run exits
   with 0. Rule 5 in NOTES.md says that every listed frame is in the folder.
7. **A file that the user has edited is replaced without a word,** if it has a needed frame's name. It
   only shows in the count of new downloads. And if that name is a link to a sound copy outside the
   folder, the run stops with 3, and advises editing package.stet.

These gaps, which the owner has already settled, behave as README.md says:
- A flat is used across a cleaning that's logged as spoiling `bias` or `science`, with no warning.
- A good copy of a bad frame is used, even across a change if its record gives a later time.
- An outage of three downloads is reported as three lost frames, with exit code 1.
