// Chooses the frames that meet one need of one exposure. Only this module can make a FrameSet.
part shortlists, proofs/matching, proofs/shortlists

import json { Json }
import ./changes { Change }
import ./engineering_log { History }
import ./exposures { Checksum, Frame, Id, Name }
import ./numbers { Number, Tolerance }
import ./preferences { Preferences }
import ./searched { Column, Row, Window, are_in_order, has_column, includes, lists }

pub type Count = Int where it >= 1

// No two dates with four-digit years are further apart than this.
pub type Days = Int where 1 <= it <= 3_652_425

// One of the observatory's rules, such as "five flats with the same filter, from within a week".
pub data Need {
  kind: Name,
  count: Count,
  same: List<Name>,
  max_days: Days,
  within: Map<Name, Tolerance> = Map(),
  at_least: Name? = none,
}

pub Need is Json

// The settings that are compared as numbers.
pub fn Need.numeric_settings(self) -> List<Name> {
  claim every name: Name { result.has(name) == (@within.has(name) or @at_least == name) }

  var names = @within.keys()
  if @at_least is some(name) { names.push(name) }
  names
}

// Returns the first of those, by bytes, that `target` has no number for.
pub fn Need.missing_number(self, target: Frame) -> Name? {
  claim (result is none) == every name in @numeric_settings() { target.number(name) is not none }

  @numeric_settings().filter(name => target.number(name) is none).min()
}

// Returns the frame's value of the `at_least` setting, if there is one.
fn Need.value_of(self, frame: Frame) -> Number? { frame.number(try @at_least) }

// The frames that calibrate `target`: the preferred ones and then the rest, each nearest first.
pub type FrameSet {
  pub readonly target: Frozen<Frame>,
  pub readonly need: Need,
  pub readonly log: Frozen<History>,
  pub readonly preferred: Frozen<Preferences>,
  pub readonly frames: List<Frozen<Frame>>,
  // The nearest change on each side, if it ruled out a frame that would have done.
  pub readonly cut_off_by: List<Change>,
}
  // **No frame comes from across a change** in the log of the target's own instrument.
  claim @log.instrument == @target.instrument
  claim every frame in @frames { is_clear(@log.changes, @target.value, frame.value) }
  // **Every frame is good, and matches.** Only a preferred one is from beyond the rule's days.
  claim every frame in @frames {
    meets(@need, @preferred.value, @target.value, frame.value, @need.max_days)
  }
  // **No exposure is counted twice,** even if the archive has it under two identifiers.
  claim every i in 0..@frames.size {
    every j in 0..i { not is_repeat(@frames[i].value, @frames[j].value) }
  }
  claim @frames.size <= @need.count
  // **No set mixes two values** of its `at_least` setting.
  claim every a in @frames {
    every b in @frames { level(@need, a.value) == level(@need, b.value) }
  }

pub spec fn is_clear(log: [Change], target: Frame, frame: Frame) -> Bool {
  every change in log { not changes.separates(change, target, frame) }
}

spec fn gap(a: Frame, b: Frame) -> Int { (a.start.micros() - b.start.micros()).abs() }

pub spec fn meets(
  need: Need,
  preferred: Preferences,
  target: Frame,
  frame: Frame,
  days: Int,
) -> Bool {
  matches(need, target, frame)
    and (gap(target, frame) <= days * 86_400_000_000 or preferred.has(frame))
}

pub spec fn matches(need: Need, target: Frame, frame: Frame) -> Bool {
  frame.quality == "good"
    and frame.kind == need.kind
    and frame.instrument == target.instrument
    and every name in need.same {
      target.settings.has(name) and frame.settings.get(name) == target.settings.get(name)
    }
    and is_in_tolerance(need, target, frame)
    and is_large_enough(need, target, frame)
}

spec fn is_in_tolerance(need: Need, target: Frame, frame: Frame) -> Bool {
  opaque
  every name, tolerance in need.within {
    target.number(name) is some(own)
      and frame.number(name) is some(value)
      and own.exact() - tolerance.margin.exact()
        <= value.exact()
        <= own.exact() + tolerance.margin.exact()
  }
}

spec fn is_large_enough(need: Need, target: Frame, frame: Frame) -> Bool {
  opaque
  if need.at_least is some(name) {
    target.number(name) is some(own)
      and frame.number(name) is some(value)
      and value.exact() >= own.exact()
  }
}

// The value of the `at_least` setting. If the need has no such setting, all frames are level.
spec fn level(need: Need, frame: Frame) -> Int {
  opaque
  if need.at_least is some(name) and frame.number(name) is some(value) { value.exact() } else { 0 }
}

spec fn is_repeat(a: Frame, b: Frame) -> Bool { a.id == b.id or a.sha256 == b.sha256 }

// Whether the rule and the log allow `frame` in this set, beside the frames that it has.
pub spec fn FrameSet.can_use(self, frame: Frame) -> Bool {
  meets(@need, @preferred.value, @target.value, frame, @need.max_days)
    and is_clear(@log.changes, @target.value, frame)
    and every chosen in @frames { level(@need, chosen.value) == level(@need, frame) }
}

// Whether `a` has at least as much right to a place as `b`: it's preferred and `b` isn't, or else
// both or neither are, and it's at least as near.
spec fn ranks_with(preferred: Preferences, target: Frame, a: Frame, b: Frame) -> Bool {
  if preferred.has(a) == preferred.has(b) {
    gap(target, a) <= gap(target, b)
  } else {
    preferred.has(a)
  }
}

// Whether the set would gain nothing from `other`: it has that exposure already, or else it's full.
// Either way, what it has ranks at least as high.
pub spec fn FrameSet.is_as_good_as(self, other: Frame) -> Bool {
  (any frame in @frames {
    is_repeat(frame.value, other)
      and ranks_with(@preferred.value, @target.value, frame.value, other)
  })
    or (@frames.size == @need.count and every frame in @frames {
      ranks_with(@preferred.value, @target.value, frame.value, other)
    })
}

// Whether `rival` is another way to make up this set, in full or in part: distinct frames that the
// rule and the log allow, and that all have one value of any `at_least` setting.
pub spec fn FrameSet.has_rival(self, rival: [Frame]) -> Bool {
  opaque
  1 <= rival.size <= @need.count
    and rival.all_distinct(frame => frame.sha256)
    and every frame in rival {
      meets(@need, @preferred.value, @target.value, frame, @need.max_days)
        and is_clear(@log.changes, @target.value, frame)
        and level(@need, frame) == level(@need, rival[0])
    }
}

// Whether the set has more frames than `rival`, or as many, of a value that's no larger.
pub spec fn FrameSet.holds_against(self, rival: [Frame]) -> Bool {
  opaque
  @frames.size > rival.size
    or (@frames.size == rival.size
      and every i in 0..rival.size { level(@need, @frames[i].value) <= level(@need, rival[i]) })
}

// Whether `plain` is for the same exposure, need and log as `set`, but with no frame preferred.
pub spec fn is_plain_version(plain: FrameSet, set: FrameSet) -> Bool {
  plain.preferred.records.is_empty()
    and identical(plain.target, set.target)
    and identical(plain.need, set.need)
    and plain.log.changes == set.log.changes
}

// Whether each identifier stands for one checksum.
pub spec fn are_consistent(frames: [Frozen<Frame>]) -> Bool {
  every a in frames {
    every b in frames {
      if a.id == b.id { a.sha256 == b.sha256 }
    }
  }
}

pub fn FrameSet.is_full(self) -> Bool {
  claim result == (@frames.size == @need.count)

  @frames.size >= @need.count
}

// Whether its frames have a larger value of the `at_least` setting than the target has.
pub fn FrameSet.is_scaled(self) -> Bool {
  @frames.first() is some(first) and @need.value_of(first.value) != @need.value_of(@target.value)
}

// Whether no frame that's beyond `days`, and isn't preferred, could change the set. Such frames
// could fill a short one, or give a scaled one a smaller value.
pub fn FrameSet.is_settled(self, days: Days) -> Bool {
  claim if result { @frames.size == @need.count }
  claim every rival: List<Frame> {
    if result and @has_rival(rival) {
      @holds_against(rival)
        or every frame in rival { meets(@need, @preferred.value, @target.value, frame, days) }
    }
  }

  @is_full()
    and (not @is_scaled() or changes.enclose(@log.changes, @target.value, @need.kind, 24h * days))
}

fn distance(a: Frame, b: Frame) -> Duration {
  claim result.micros() == gap(a, b)

  (a.start - b.start).abs()
}

// Whether the frame matches in all but its numbers.
fn Need.is_like(self, target: Frame, frame: Frame) -> Bool {
  if frame.quality != "good" { return false }
  if frame.kind != @kind or frame.instrument != target.instrument { return false }
  @same.all(name => target.settings.get(name) is some(value) and frame.settings.get(name) == value)
}

fn Need.accepts(self, preferred: Preferences, target: Frame, frame: Frame, days: Days) -> Bool {
  claim result == meets(self, preferred, target, frame, days)

  if distance(target, frame) > 24h * days and not preferred.has(frame) { return false }
  @is_like(target, frame)
    and @within.all((name, tolerance) => {
      target.number(name) is some(own)
        and frame.number(name) is some(value)
        and value.is_within(tolerance.margin, own)
    })
    and (@at_least is none
      or (@value_of(target) is some(own)
        and @value_of(frame) is some(value)
        and not value.is_below(own)))
}

// Returns the candidates that `need` accepts: the preferred ones and then the rest, each nearest
// first, and by identifier in a tie. A frame that's cut off gains nothing by being preferred, so
// that a short set still names its changes in the order of the nearest frames that they cut off.
fn rank(
  need: Need,
  preferred: Preferences,
  target: Frame,
  barriers: [Change],
  candidates: [Frozen<Frame>],
  days: Days,
) -> List<Frozen<Frame>> {
  claim every frame in result {
    candidates.has(frame) and meets(need, preferred, target, frame.value, days)
  }

  claim every frame in candidates {
    if meets(need, preferred, target, frame.value, days) { result.has(frame) }
  }

  claim every i in 0..result.size {
    every j in 0..i {
      if is_clear(barriers, target, result[j].value)
          and is_clear(barriers, target, result[i].value) {
        ranks_with(preferred, target, result[j].value, result[i].value)
      }
    }
  }

  // Only a preferred frame that isn't cut off goes ahead of a nearer one.
  claim every i in 0..result.size {
    every j in 0..i {
      gap(target, result[j].value) <= gap(target, result[i].value)
        or (preferred.has(result[j].value) and is_clear(barriers, target, result[j].value))
    }
  }

  var ranked = candidates.filter(frame => need.accepts(preferred, target, frame.value, days))
  ranked.sort_by(frame => frame.id[..])
  ranked.sort_by_int(frame => distance(target, frame.value).micros())
  if preferred.records.is_empty() { return ranked }

  ranked.sort_by_int(frame => if goes_first(preferred, target, barriers, frame.value) {
    0
  } else {
    1
  })

  ranked
}

fn goes_first(preferred: Preferences, target: Frame, barriers: [Change], frame: Frame) -> Bool {
  claim result == (preferred.has(frame) and is_clear(barriers, target, frame))

  preferred.has(frame) and not barriers.any(change => change.comes_between(target, frame))
}

// For each value of the `at_least` setting, the checksums of the frames that no change cuts off.
type Supply = Map<Number, Set<Checksum>>

fn supply_of(need: Need, target: Frame, barriers: [Change], accepted: [Frozen<Frame>]) -> Supply {
  claim is_supply(result, need, target, barriers, accepted)

  var supply = Map<Number, Set<Checksum>>()
  if need.at_least is none { return supply }

  for done, frame in accepted {
    invariant is_supply(supply, need, target, barriers, accepted[..done])

    if barriers.any(change => change.comes_between(target, frame.value)) { continue }
    value = need.value_of(frame.value) else panic("a frame that's accepted has a number")
    supply.get_or_insert(value, Set()).add(frame.sha256)
  }

  supply
}

// Returns the value that fills most of a set of `count` frames, and the smaller in a tie.
fn best_value(supply: Supply, count: Count) -> Number? {
  claim is_best_value(result, supply, count)

  var best: Number? = none, most = 0
  for value, checksums in supply {
    invariant if best is some(chosen) {
      supply.get(chosen) is some(its) and most == min(its.size, count)
    }

    invariant every other, its in supply {
      _rest.has(other)
        or (best is some(chosen)
          and (min(its.size, count) < most
            or (min(its.size, count) == most and chosen.exact() <= other.exact())))
    }

    size = min(checksums.size, count)
    if best is not some(other) or size > most or (size == most and value.is_below(other)) {
      best = value
      most = size
    }
  }

  best
}

// Returns the best set that can be made of the candidates that are preferred, or start within
// `days` of the target.
pub fn choose(
  target: Frozen<Frame>,
  need: Need,
  log: Frozen<History>,
  barriers: [Change],
  preferred: Frozen<Preferences>,
  candidates: [Frozen<Frame>],
  days: Days,
) -> FrameSet {
  require days <= need.max_days
  proved require log.instrument == target.instrument
  proved require changes.stand_for(barriers, log.changes, target.value, need.kind)
  proved require are_consistent(candidates)
  claim identical(result.target, target) and identical(result.need, need) and result.log == log
  claim identical(result.preferred, preferred)

  claim every frame in result.frames {
    candidates.has(frame) and meets(need, preferred.value, target.value, frame.value, days)
  }

  // **No usable candidate is passed over** for one that ranks lower, or for none.
  claim every candidate in candidates {
    if meets(need, preferred.value, target.value, candidate.value, days)
        and result.can_use(candidate.value) {
      result.is_as_good_as(candidate.value)
    }
  }

  // **No other value would give a fuller set,** and no smaller one would give a set as full.
  claim every rival: List<Frame> {
    if result.has_rival(rival) and every frame in rival {
      includes(candidates, frame) and meets(need, preferred.value, target.value, frame, days)
    } {
      result.holds_against(rival)
    }
  }

  var frames = List<Frozen<Frame>>(), cut_off_by = List<Change>()
  ranked = rank(need, preferred.value, target.value, barriers, candidates, days)
  supply = supply_of(need, target.value, barriers, ranked)
  value = best_value(supply, need.count)
  for at, frame in ranked {
    // Only frames of the best value go in, even if others are preferred.
    invariant every chosen in frames { need.value_of(chosen.value) == value }
    invariant every chosen in frames {
      every later in at..ranked.size {
        if is_clear(barriers, target.value, ranked[later].value) {
          ranks_with(preferred.value, target.value, chosen.value, ranked[later].value)
        }
      }
    }

    invariant every seen in 0..at {
      if is_clear(log.changes, target.value, ranked[seen].value)
          and need.value_of(ranked[seen].value) == value {
        any chosen in frames {
          is_repeat(chosen.value, ranked[seen].value)
            and ranks_with(preferred.value, target.value, chosen.value, ranked[seen].value)
        }
      }
    }

    if frames.size == need.count { break }
    if frames.any(chosen => chosen.id == frame.id or chosen.sha256 == frame.sha256) { continue }

    if barriers.first_where(change => change.comes_between(target.value, frame.value))
        is some(change) {
      cut_off_by.push_unique(change)
    } else if need.value_of(frame.value) == value {
      frames.push(frame)
    }
  }

  set = FrameSet { target, need, log, preferred, frames, cut_off_by }

  prove are_consistent(ranked)
  prove every candidate in candidates {
    if meets(need, preferred.value, target.value, candidate.value, days)
        and set.can_use(candidate.value) {
      set.is_as_good_as(candidate.value)
    }
  } by {
    ranked_frame_is_not_passed_over(set, barriers, ranked, supply, value, candidate)
  }

  // A rival has no more frames than the supply of its value, and the set has all that it can of the
  // best supply.
  prove every rival: List<Frame> {
    if set.has_rival(rival) and every frame in rival {
      includes(candidates, frame) and meets(need, preferred.value, target.value, frame, days)
    } {
      set.holds_against(rival)
    }
  } by {
    ranking_keeps_rival(set, candidates, ranked, days, rival)
    no_rival_is_better(set, barriers, ranked, supply, value, rival)
  }

  set
}
