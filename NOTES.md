# Notes

## Open questions about the spec
None.

## What must always hold
1. No image or frame is paired with a frame from across a change that spoils that frame's kind, or
   that names a kind that the instrument's rules don't list. That goes for preferred frames too.
2. A set has the required number of distinct, good, matching frames, or is marked incomplete, and
   then so is every image that depends on it.
3. A set gets its preferred frames and then the nearest in time, and is never left short while the
   archive has a usable one. With `at_least`, that's among the frames of the set's value.
4. A frame that serves many images is stored only once.
5. Every frame that the tree lists was in the folder, whole and with the archive's checksum, when the
   run downloaded or found it. A file that something else removes or changes during the run isn't
   noticed.
6. A server that fails or is busy is never taken to have said "no changes" or "no frames", and no frame
   is left out because it was busy.
7. No tree is printed by a run that lost more frames than `--max-lost` allows.
8. No set has a frame outside a tolerance or below the exposure's value, or mixes two values of its
   `at_least` setting.
9. No set is short while one allowed value has enough usable frames.
10. Every preferred frame is in a set, or the run says that it wasn't used, and never both.
11. Preferring a frame never leaves an exposure's set with fewer frames than it would have had.
12. Without `--prefer`, preferences cost no calls and no time.
13. No type of value in a setting stops a run, and a change that can't be read is never passed over.

## Other rules
- A change separates two exposures if any instant of it falls during or between them, in either
  order. So an image that was taken during the work gets no frames of the kinds that it spoils.
- Each log is read again before the tree is drawn. If it now has a change between an exposure and
  one of its frames, the run stops with 3, and the next run chooses around that change.
- The lines about kinds that the rules don't list come after the trees, and before any "Left out"
  lines. There's one for each such name in either reading of the log, for each instrument that has a
  set in the tree, even if nothing was cut off. They're sorted by instrument and then name, by the
  bytes that were logged, and control characters are then replaced.
- An incomplete set names only the nearest change on each side, if it cut off a matching frame of
  any allowed value, other than a copy of a nearer or preferred frame in the set. A preferred frame
  from beyond `max_days` counts as matching.
- Nearness is measured between the exposures' starts, a day is 24 hours, and a tie goes to the
  identifier that sorts first.
- A frame's own references are on its side of a change. So if a change between a flat and an image
  spoils only biases, the flat is still used, with biases from its own side.
- A frame whose own references are short is still chosen, and no other is tried in its place. So
  preferring such a frame can make an image incomplete.
- `same` compares text, so `300` isn't `300.0` there, even if both are JSON numbers. A record that
  gives `300` is the same record as one that gives `"300"`, and likewise for `true` and `"true"`, or
  for a setting that's null and one that's left out.
- `within` and `at_least` compare exact decimals. `-0` is 0, even as a tolerance. An `at_least` of
  null is the same as none.
- An exposure with no number for one of those settings gets an empty set, which names the first such
  setting by bytes, unless a `same` setting is missing too. No search is made for it.
- A set takes the smallest value that has enough frames, or else the one with the most, and the
  smaller in a tie. Copies that give different values count once for each of those values.
- A search stops widening when its set is full. If the set's value is larger than the exposure's, it
  goes on to `max_days`, or until changes on both sides cut off every farther frame.
- Each preferred frame is looked up once, before the images. If the archive only gets it later in the
  run, it's treated as any other frame.
- A preferred frame takes the place of its copies, even nearer ones. Of two preferred copies, a set
  takes the nearer.
- A preferred frame that's only named as an image, or was only fetched for a value that was then
  abandoned, wasn't used.
- A setting with `=` in its name isn't sent in a search, which can't spell it, but has to match.
- A frame whose data is gone (404 or 410) or fails its checksum is named below the tree, and the
  set is chosen again without it, which may move it to another value. Any other failed download stops
  the run.
- Frames that were fetched for a value that was then abandoned stay in the folder. Their own
  references aren't fetched, and the summary only counts them if another set has them.
- A frame only counts as gone or damaged, and an image or a preferred frame as unknown, at a second
  try. Between the two, the archive has to answer a search, or the run stops.
- Once a run has lost more frames than it may, it begins no more downloads. It stops when those that
  are under way, three at most, have ended, and keeps them if they're sound.
- The frames of an incomplete set are still downloaded. Science images aren't.
- Identifiers that differ only in case are two frames, with two files. On a disk that ignores case,
  the run stops before it saves the second, unless another run is saving the first at that moment.
- A file in the folder that has a needed frame's name but not its checksum is replaced. Frames from
  earlier runs stay, and only the hidden temporary files of a killed run are removed.
- An image that's unknown to the archive (404 or 410) or the rules, or lacks a setting that has to
  match, is marked incomplete, and the others go on. An image that's named twice counts once.
- An exposure's sets are drawn the first time that it appears. After that it says "(see above)".
- An identifier has only ASCII letters, digits and `. _ : + -`, and doesn't begin with a dot.
- A malformed record, or two different records for one identifier, stops the run.
- A call is tried up to five times, for a minute each, though a download may take as long as it
  keeps coming. Up to four downloads run at once.
- A 429 with no `Retry-After`, or with one that asks for no wait or can't be read, isn't one of those
  five tries. Its waits begin at 50 ms, and each is half as long again. The two minutes are counted
  from the first such answer in a row.
