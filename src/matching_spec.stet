// What makes a set right, and better than another. Only claims use this, and none of it runs.
part of matching

pub spec fn is_clear(log: [Change], target: Frame, frame: Frame) -> Bool {
  every change in log { not changes.separates(change, target, frame) }
}

spec fn gap(a: Frame, b: Frame) -> Int { (a.start.micros() - b.start.micros()).abs() }

pub spec fn meets(
  need: Need,
  preferred: Preferences,
  target: Frame,
  frame: Frame,
  days: Int,
) -> Bool {
  matches(need, target, frame)
    and (gap(target, frame) <= days * 86_400_000_000 or preferred.has(frame))
}

// Whether the frame matches, and is preferred or starts within `days`. This ignores the log.
pub spec fn Criteria.allows(self, frame: Frame, days: Int) -> Bool {
  meets(@need, @preferred.value, @target.value, frame, days)
}

pub spec fn matches(need: Need, target: Frame, frame: Frame) -> Bool {
  frame.quality == "good"
    and frame.kind == need.kind
    and frame.instrument == target.instrument
    and every name in need.same {
      target.settings.has(name) and frame.settings.get(name) == target.settings.get(name)
    }
    and is_in_tolerance(need, target, frame)
    and is_large_enough(need, target, frame)
}

spec fn is_in_tolerance(need: Need, target: Frame, frame: Frame) -> Bool {
  opaque
  every name, tolerance in need.within {
    target.number(name) is some(own)
      and frame.number(name) is some(value)
      and own.exact() - tolerance.margin.exact()
        <= value.exact()
        <= own.exact() + tolerance.margin.exact()
  }
}

spec fn is_large_enough(need: Need, target: Frame, frame: Frame) -> Bool {
  opaque
  if need.at_least is some(name) {
    target.number(name) is some(own)
      and frame.number(name) is some(value)
      and value.exact() >= own.exact()
  }
}

// The value of the `at_least` setting. If the need has no such setting, all frames are level.
spec fn level(need: Need, frame: Frame) -> Int {
  opaque
  if need.at_least is some(name) and frame.number(name) is some(value) { value.exact() } else { 0 }
}

spec fn is_repeat(a: Frame, b: Frame) -> Bool { a.id == b.id or a.sha256 == b.sha256 }

pub spec fn FrameSet.is_for(self, criteria: Criteria) -> Bool {
  identical(@target, criteria.target)
    and identical(@need, criteria.need)
    and @log == criteria.log
    and identical(@preferred, criteria.preferred)
}

// Whether the rule and the log allow `frame` in this set, beside the frames that it has.
pub spec fn FrameSet.can_use(self, frame: Frame) -> Bool {
  meets(@need, @preferred.value, @target.value, frame, @need.max_days)
    and is_clear(@log.changes, @target.value, frame)
    and every chosen in @frames { level(@need, chosen.value) == level(@need, frame) }
}

// Whether `a` has at least as much right to a place as `b`: it's preferred and `b` isn't, or else
// both or neither are, and it's at least as near.
spec fn ranks_with(preferred: Preferences, target: Frame, a: Frame, b: Frame) -> Bool {
  if preferred.has(a) == preferred.has(b) {
    gap(target, a) <= gap(target, b)
  } else {
    preferred.has(a)
  }
}

// Whether the set would gain nothing from `other`: it has that exposure already, or else it's full.
// Either way, what it has ranks at least as high.
pub spec fn FrameSet.is_as_good_as(self, other: Frame) -> Bool {
  (any frame in @frames {
    is_repeat(frame.value, other)
      and ranks_with(@preferred.value, @target.value, frame.value, other)
  })
    or (@frames.size == @need.count and every frame in @frames {
      ranks_with(@preferred.value, @target.value, frame.value, other)
    })
}

// Whether `rival` is another way to make up this set, in full or in part: distinct frames that the
// rule and the log allow, and that all have one value of any `at_least` setting.
pub spec fn FrameSet.has_rival(self, rival: [Frame]) -> Bool {
  opaque
  1 <= rival.size <= @need.count
    and rival.all_distinct(frame => frame.sha256)
    and every frame in rival {
      meets(@need, @preferred.value, @target.value, frame, @need.max_days)
        and is_clear(@log.changes, @target.value, frame)
        and level(@need, frame) == level(@need, rival[0])
    }
}

// Whether the set has more frames than `rival`, or as many, of a value that's no larger.
pub spec fn FrameSet.holds_against(self, rival: [Frame]) -> Bool {
  opaque
  @frames.size > rival.size
    or (@frames.size == rival.size
      and every i in 0..rival.size { level(@need, @frames[i].value) <= level(@need, rival[i]) })
}

// Whether `plain` is for the same exposure, need and log as `set`, but with no frame preferred.
pub spec fn is_plain_version(plain: FrameSet, set: FrameSet) -> Bool {
  plain.preferred.records.is_empty()
    and identical(plain.target, set.target)
    and identical(plain.need, set.need)
    and plain.log.changes == set.log.changes
}

// Whether each identifier stands for one checksum.
pub spec fn are_consistent(frames: [Frozen<Frame>]) -> Bool {
  every a in frames {
    every b in frames {
      if a.id == b.id { a.sha256 == b.sha256 }
    }
  }
}
