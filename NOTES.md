# Notes

## Open questions about the spec
None.

## What must always hold
1. No image or frame is paired with a frame from across a change that spoils that frame's kind, or
   that names a kind that the instrument's rules don't list. That goes for preferred frames too.
2. A set's frames are distinct, good and matching. None is outside a tolerance or below the exposure's
   `at_least` value, and they all have one such value.
3. A set has the required number of frames or is marked incomplete, and then so is every image that
   depends on it.
4. A set gets its preferred frames and then the nearest in time, from among the frames of its value.
   It's never left short while the archive has another usable frame of that value, or enough of any
   one allowed value. Preferring a frame never leaves it with fewer.
5. Every preferred frame is in a set, or the run says that it wasn't used, and never both.
6. Every frame that the tree lists is stored only once, however many images it serves. It was in the
   folder, whole and with the archive's checksum, when the run downloaded or found it.
7. A server that fails or is busy is never taken to have said "no changes" or "no frames". No frame is
   left out because it was busy, and no change is passed over because it can't be read.
8. No tree is printed by a run that lost more frames than `--max-lost` allows.
9. No type of value in a setting stops a run.

## Other rules
These are the ones that neither SPEC.md nor README.md gives.

### Changes
- A change separates two exposures if any instant of it falls during or between them, in either
  order. So an image that was taken during the work gets no frames of the kinds that it spoils.
- A frame's own references are on its side of a change. So if a change between a flat and an image
  spoils only biases, the flat is still used, with biases from its own side.

### Choosing a set
- Nearness is measured between the exposures' starts, a day is 24 hours, and a tie goes to the
  identifier that sorts first.
- A frame whose own references are short is still chosen, and no other is tried in its place.
- Under `same`, `300` isn't `300.0`, even if both are JSON numbers. A setting with `=` in its name
  isn't sent in a search, which can't spell it, but still has to match.
- `-0` is 0, even as a tolerance. An `at_least` of null is the same as none.
- Copies that give different `at_least` values count once for each of those values.
- If a full set's value is larger than the exposure's, the search goes on to `max_days`, or until
  changes on both sides cut off every farther frame.
- A preferred frame takes the place of its copies, even nearer ones. Of two preferred copies, a set
  takes the nearer.

### What's printed
- An exposure's sets are drawn the first time that it appears. After that it says "(see above)".
- An image that's unknown to the archive (404 or 410) or the rules, or lacks a setting that has to
  match, is marked incomplete, and the others go on. An image that's named twice counts once.
- The set of an exposure that lacks a number names the first such setting by bytes, unless a `same`
  setting is missing too. No search is made for it.
- An incomplete set names only the nearest change on each side, if it cut off a matching frame of
  any allowed value, other than a copy of a nearer or preferred frame in the set. A preferred frame
  from beyond `max_days` counts as matching. The change that cut off the nearer frame is named first.
- The lines about kinds that the rules don't list come after the trees, and before any "Left out"
  lines. There's one for each such name in either reading of the log, for each instrument that has a
  set in the tree, even if nothing was cut off. They're sorted by instrument and then name, by the
  bytes that were logged, and control characters are then replaced.
- A preferred frame that's only named as an image, or was only fetched for a value that was then
  abandoned, wasn't used.

### The folder
- The frames of an incomplete set are still downloaded. Science images aren't, and nor are the
  references of a frame that was only fetched for a value that was then abandoned.
- A frame is gone if its data gets 404 or 410, and damaged if it fails its checksum. Its set is then
  chosen again without it. Any other failed download stops the run.
- Once a run has lost more frames than it may, it begins no more downloads. It stops when those that
  are under way, three at most, have ended, and keeps them if they're sound.
- Identifiers that differ only in case are two frames, with two files. On a disk that ignores case,
  the run stops before it saves the second, unless another run is saving the first at that moment.
- Frames from earlier runs stay, and only the hidden temporary files of a killed run are removed.

### The servers
- An identifier has only ASCII letters, digits and `. _ : + -`, and doesn't begin with a dot.
- Two different records for one identifier stop the run. A record that gives `300` is the same as one
  that gives `"300"`, and likewise for `true` and `"true"`, or for a setting that's null and one
  that's left out.
- Each preferred frame is looked up once, before the images. If the archive only gets it later in the
  run, it's treated as any other frame.
- Each try of a call may take a minute, though a download may take as long as it keeps coming.
- A 429 with no `Retry-After`, or with one that asks for no wait or can't be read, isn't one of a
  call's five tries. Its waits begin at 50 ms, and each is half as long again. The two minutes are
  counted from the first such answer in a row.
