// Instrument changes, and which pairs of exposures they come between.
import json { Json }
import ./exposures { Frame }

// A cleaning, a repair or other work on an instrument.
pub data Change {
  id: Text,
  summary: Text? = none,
  start: Moment,
  end: Moment? = none,      // With none, the work is still going on.
  spoils: List<Text> = [],  // The kinds of frame that it affects. If it names none, it affects all.
} where start <= (end else start), "a change can't end before it starts"

pub Change is Json

// Whether any of the work happened during or between the two exposures, and matters to `frame`.
pub spec fn separates(change: Change, target: Frame, frame: Frame) -> Bool {
  (change.spoils.is_empty() or change.spoils.has(frame.kind))
    and (change.start <= target.end or change.start <= frame.end)
    and (if change.end is some(end) { end >= target.start or end >= frame.start } else { true })
}

pub fn Change.comes_between(self, target: Frame, frame: Frame) -> Bool {
  claim result == separates(self, target, frame)

  // Work that began after one exposure and before the other always counts, however long it took.
  claim if @spoils.is_empty() or @spoils.has(frame.kind) {
    if frame.start <= @start <= target.end or target.start <= @start <= frame.end { result }
  }

  @overlaps(min(target.start, frame.start), max(target.end, frame.end)) and @affects(frame.kind)
}

// Whether `barriers` cut off just the same frames of `kind` as the whole log does.
pub spec fn stand_for(barriers: [Change], log: [Change], target: Frame, kind: Str) -> Bool {
  (every change in barriers { log.has(change) }) and every frame: Frame {
    every change in log {
      if frame.kind == kind and separates(change, target, frame) {
        any near in barriers { separates(near, target, frame) }
      }
    }
  }
}

// Returns the change on each side of `target` that's nearest to it, of those that spoil `kind`.
pub fn nearest(log: [Change], target: Frame, kind: Str) -> List<Change> {
  // **These cut off every frame that the whole log does,** and no others.
  claim stand_for(result, log, target, kind)

  var earlier: read Change? = none, later: read Change? = none
  for done, change in log {
    invariant if earlier is some(near) {
      log.has(near) and near.affects(kind) and near.start <= target.end
    }

    invariant if later is some(near) {
      log.has(near) and near.affects(kind) and near.start > target.end
    }

    invariant every seen in log[..done] {
      if seen.affects(kind) {
        if seen.start <= target.end {
          earlier is some(near) and not seen.outlasts(near)
        } else {
          later is some(near) and near.start <= seen.start
        }
      }
    }

    if not change.affects(kind) { continue }
    if change.start <= target.end {
      if earlier is not some(near) or change.outlasts(near) { earlier = change }
    } else if later is not some(near) or change.start < near.start {
      later = change
    }
  }

  var found = List<Change>()
  if earlier is some(near) { found.push(near) }
  if later is some(near) { found.push(near) }
  found
}

// Whether changes on both sides cut off all frames of `kind` that are beyond `reach` of the target.
pub fn enclose(log: [Change], target: Frame, kind: Str, reach: Duration) -> Bool {
  claim every frame: Frame {
    if result and frame.kind == kind and (frame.start - target.start).abs() > reach {
      any change in log { separates(change, target, frame) }
    }
  }

  spoils_during(log, kind, target.start - reach, target.end)
    and spoils_during(log, kind, target.start, target.start + reach)
}

// Whether a change cuts off every frame of `kind` that starts at `start`, or farther away.
pub fn cut_off(log: [Change], target: Frame, kind: Str, start: Moment) -> Bool {
  claim every frame: Frame {
    if result
        and frame.kind == kind
        and (frame.start <= start <= target.start or target.start <= start <= frame.start) {
      any change in log { separates(change, target, frame) }
    }
  }

  spoils_during(log, kind, min(start, target.start), max(start, target.end))
}

// Whether any work that spoils `kind` went on at some instant from `from` to `to`.
fn spoils_during(log: [Change], kind: Str, from: Moment, to: Moment) -> Bool {
  log.any(change => change.affects(kind) and change.overlaps(from, to))
}

fn Change.overlaps(self, from: Moment, to: Moment) -> Bool {
  @start <= to and (@end else from) >= from
}

fn Change.affects(self, kind: Str) -> Bool { @spoils.is_empty() or @spoils.has(kind) }

fn Change.outlasts(self, other: Change) -> Bool {
  other_end = other.end else return false
  if @end is some(end) { end > other_end } else { true }
}
