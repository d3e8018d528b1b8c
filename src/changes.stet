// Instrument changes, and which pairs of exposures they come between.
import json { Json }
import ./exposures { Frame }

// A cleaning, a repair or other work on an instrument.
pub data Change {
  id: Text,
  summary: Text = "",
  start: Moment,
  end: Moment? = none,      // With none, the work is still going on.
  spoils: List<Text> = [],  // The kinds of frame that it affects. If it names none, it affects all.
} where start <= (end else start), "a change can't end before it starts"

pub Change is Json

// Whether any of the work happened during or between the two exposures, and matters to `frame`.
pub spec fn separates(change: Change, target: Frame, frame: Frame) -> Bool {
  (change.spoils.is_empty() or change.spoils.has(frame.kind))
    and (change.start <= target.end or change.start <= frame.end)
    and (if change.end is some(end) { end >= target.start or end >= frame.start } else { true })
}

pub fn Change.comes_between(self, target: Frame, frame: Frame) -> Bool {
  claim result == separates(self, target, frame)

  // Work that began after one exposure and before the other always counts, however long it took.
  claim if @spoils.is_empty() or @spoils.has(frame.kind) {
    if frame.start <= @start <= target.end or target.start <= @start <= frame.end { result }
  }

  if @start > max(target.end, frame.end) { return false }
  if @end is some(end) and end < min(target.start, frame.start) { return false }
  @spoils.is_empty() or @spoils.has(frame.kind)
}
