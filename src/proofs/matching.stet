// Why `choose_from_all` takes the best value of an `at_least` setting, and no set could be fuller.
part of matching

// Whether `supply` has the checksums of just those `frames` that are clear of the barriers.
spec fn is_supply(
  supply: Supply,
  need: Need,
  target: Frame,
  barriers: [Change],
  frames: [Frozen<Frame>],
) -> Bool {
  opaque
  (every frame in frames {
    if is_clear(barriers, target, frame.value) and need.value_of(frame.value) is some(value) {
      supply.get(value) is some(checksums) and checksums.has(frame.sha256)
    }
  })
    and every value, checksums in supply {
      checksums.size > 0 and every checksum in checksums {
        any frame in frames {
          frame.sha256 == checksum
            and is_clear(barriers, target, frame.value)
            and need.value_of(frame.value) == value
        }
      }
    }
}

spec fn is_best_value(best: Number?, supply: Supply, count: Int) -> Bool {
  opaque
  if best is some(chosen) {
    supply.get(chosen) is some(own) and every value, checksums in supply {
      min(checksums.size, count) < min(own.size, count)
        or (min(checksums.size, count) == min(own.size, count) and chosen.exact() <= value.exact())
    }
  } else {
    supply.is_empty()
  }
}

// What `choose_from_all` knows once it has filled the set with the highest ranked frames of the
// best value.
spec fn is_chosen(
  set: FrameSet,
  barriers: [Change],
  ranked: [Frozen<Frame>],
  supply: Supply,
  value: Number?,
) -> Bool {
  opaque
  is_supply(supply, set.need, set.target.value, barriers, ranked)
    and is_best_value(value, supply, set.need.count)
    and are_consistent(ranked)
    and (every chosen in set.frames {
      ranked.has(chosen) and set.need.value_of(chosen.value) == value
    })
    and every frame in ranked {
      is_large_enough(set.need, set.target.value, frame.value)
        and is_clear(barriers, set.target.value, frame.value)
          == is_clear(set.log.changes, set.target.value, frame.value)
        and if is_clear(barriers, set.target.value, frame.value)
            and set.need.value_of(frame.value) == value {
              set.is_as_good_as(frame.value)
            }
    }
}

proof fn level_is_value(need: Need, frame: Frame) {
  claim level(need, frame) == if need.value_of(frame) is some(value) { value.exact() } else { 0 }
}

proof fn large_enough_frame_has_value(need: Need, target: Frame, frame: Frame) {
  require is_large_enough(need, target, frame)
  claim (need.value_of(frame) is none) == (need.at_least is none)
  claim level(need, target) <= level(need, frame)
}

// Two equal records may have their settings in different orders, which makes no difference.
proof fn equal_records_match_alike(need: Need, target: Frame, a: Frame, b: Frame) {
  require a == b
  claim is_in_tolerance(need, target, a) == is_in_tolerance(need, target, b)
  claim is_large_enough(need, target, a) == is_large_enough(need, target, b)
  claim level(need, a) == level(need, b)
  claim need.value_of(a) == need.value_of(b)

  prove every name: Name { identical(a.number(name), b.number(name)) }
}

// The set has every checksum of its value, or is full.
proof fn set_takes_its_supply(
  set: FrameSet,
  barriers: [Change],
  ranked: [Frozen<Frame>],
  supply: Supply,
  value: Number?,
) {
  require is_chosen(set, barriers, ranked, supply, value)
  claim if value is some(chosen) and supply.get(chosen) is some(own) {
    set.frames.size >= min(own.size, set.need.count)
  }

  if value is some(chosen)
      and supply.get(chosen) is some(own)
      and set.frames.size < set.need.count {
    taken = set.frames.map(frame => frame.sha256)
    prove every checksum in own.keys() { taken.has(checksum) } by {
      if ranked.first_where(
        frame => frame.sha256 == checksum
          and is_clear(barriers, set.target.value, frame.value)
          and set.need.value_of(frame.value) == value
      ) is some(source) {
        prove set.is_as_good_as(source.value)
        prove any frame in set.frames { frame.sha256 == checksum }
      }
    }

    pigeonhole(own.keys(), checksum => checksum, taken)
  }
}

// The set is only empty if no value has any frames, so a frame that it can use has its value.
proof fn ranked_frame_is_not_passed_over(
  set: FrameSet,
  barriers: [Change],
  ranked: [Frozen<Frame>],
  supply: Supply,
  value: Number?,
  frame: Frozen<Frame>,
) {
  require is_chosen(set, barriers, ranked, supply, value)
  require ranked.has(frame) and set.can_use(frame.value)
  claim set.is_as_good_as(frame.value)

  set_takes_its_supply(set, barriers, ranked, supply, value)
  if ranked.first_where(each => each == frame) is some(same) {
    equal_records_match_alike(set.need, set.target.value, same.value, frame.value)
    large_enough_frame_has_value(set.need, set.target.value, same.value)
    prove is_clear(set.log.changes, set.target.value, same.value)
    if set.frames.first() is some(first) {
      large_enough_frame_has_value(set.need, set.target.value, first.value)
      level_is_value(set.need, first.value)
    }

    prove set.need.value_of(same.value) == value
    prove set.preferred.has(same.value) == set.preferred.has(frame.value)
    prove set.is_as_good_as(same.value)
  }
}

proof fn ranking_keeps_rival(
  set: FrameSet,
  candidates: [Frozen<Frame>],
  ranked: [Frozen<Frame>],
  days: Int,
  rival: [Frame],
) {
  require every frame in candidates {
    if meets(set.need, set.preferred.value, set.target.value, frame.value, days) {
      ranked.has(frame)
    }
  }

  require every frame in rival {
    includes(candidates, frame)
      and meets(set.need, set.preferred.value, set.target.value, frame, days)
  }

  claim every frame in rival { includes(ranked, frame) }

  prove every frame in rival { includes(ranked, frame) } by {
    if candidates.first_where(each => each.value == frame) is some(same) {
      equal_records_match_alike(set.need, set.target.value, same.value, frame)

      // An equal record is just as preferred, and matches just as well.
      prove set.preferred.has(same.value) == set.preferred.has(frame)
        and matches(set.need, set.target.value, same.value)
      prove meets(set.need, set.preferred.value, set.target.value, same.value, days)
    }
  }
}

// Without `at_least`, a short set has every checksum of a rival.
proof fn no_rival_is_fuller(
  set: FrameSet,
  barriers: [Change],
  ranked: [Frozen<Frame>],
  supply: Supply,
  value: Number?,
  rival: [Frame],
) {
  require is_chosen(set, barriers, ranked, supply, value) and set.need.at_least is none
  require set.has_rival(rival) and every frame in rival { includes(ranked, frame) }
  claim set.holds_against(rival)

  prove every frame: Frame { level(set.need, frame) == 0 }

  if set.frames.size < set.need.count {
    taken = set.frames.map(frame => frame.sha256)
    prove every frame in rival { taken.has(frame.sha256) } by {
      if ranked.first_where(each => each.value == frame) is some(same) {
        equal_records_match_alike(set.need, set.target.value, same.value, frame)
        prove set.can_use(same.value)
        ranked_frame_is_not_passed_over(set, barriers, ranked, supply, value, same)
        prove any chosen in set.frames { chosen.sha256 == frame.sha256 }
      }
    }

    pigeonhole(rival, frame => frame.sha256, taken)
  }
}

// A rival can't have more frames than its value has checksums.
proof fn no_rival_is_better(
  set: FrameSet,
  barriers: [Change],
  ranked: [Frozen<Frame>],
  supply: Supply,
  value: Number?,
  rival: [Frame],
) {
  require is_chosen(set, barriers, ranked, supply, value)
  require set.has_rival(rival) and every frame in rival { includes(ranked, frame) }
  claim set.holds_against(rival)

  if set.need.at_least is none {
    no_rival_is_fuller(set, barriers, ranked, supply, value, rival)
  }

  large_enough_frame_has_value(set.need, set.target.value, rival[0])
  set_takes_its_supply(set, barriers, ranked, supply, value)
  if set.need.value_of(rival[0]) is some(other) {
    prove every frame in rival {
      supply.get(other) is some(checksums) and checksums.has(frame.sha256)
    } by {
      large_enough_frame_has_value(set.need, set.target.value, frame)
      prove set.need.value_of(frame) == other
      if ranked.first_where(each => each.value == frame) is some(same) {
        equal_records_match_alike(set.need, set.target.value, same.value, frame)
        prove is_clear(set.log.changes, set.target.value, same.value)
      }
    }

    if supply.get(other) is some(checksums) and value is some(chosen) {
      pigeonhole(rival, frame => frame.sha256, checksums.keys())
      prove every frame in set.frames { level(set.need, frame.value) == chosen.exact() }
    }
  }
}

// A set that was chosen with no preferences is a rival of one that was chosen with any.
pub proof fn plain_set_is_rival(set: FrameSet, plain: FrameSet) {
  require is_plain_version(plain, set) and not plain.frames.is_empty()
  claim set.has_rival(plain.frames.map(frame => frame.value))
  claim if set.holds_against(plain.frames.map(frame => frame.value)) {
    set.frames.size >= plain.frames.size
  }
}

// What's true of a candidate is true of any record that equals it.
pub proof fn equal_record_is_not_passed_over(
  set: FrameSet,
  candidates: [Frozen<Frame>],
  days: Int,
  frame: Frame,
) {
  require every candidate in candidates {
    if meets(set.need, set.preferred.value, set.target.value, candidate.value, days)
        and set.can_use(candidate.value) {
      set.is_as_good_as(candidate.value)
    }
  }

  require includes(candidates, frame)
    and meets(set.need, set.preferred.value, set.target.value, frame, days)
    and set.can_use(frame)
  claim set.is_as_good_as(frame)

  if candidates.first_where(each => each.value == frame) is some(same) {
    equal_records_match_alike(set.need, set.target.value, same.value, frame)
    prove meets(set.need, set.preferred.value, set.target.value, same.value, days)
      and set.can_use(same.value)
    prove set.is_as_good_as(same.value)
  }
}
