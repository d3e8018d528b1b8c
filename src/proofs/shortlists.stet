// Why the frames that are left off a shortlist couldn't have made a better set.
part of matching

spec fn Bounds.is_for(
  self,
  name: Name,
  tolerance: Tolerance,
  target: Frame,
  columns: [Column],
) -> Bool {
  @column < columns.size
    and columns[@column].name == name
    and target.number(name) is some(own)
    and @least.exact() == own.exact() - tolerance.margin.exact()
    and @most.exact() == own.exact() + tolerance.margin.exact()
}

spec fn are_bounds_of(all: [Bounds], need: Need, target: Frame, columns: [Column]) -> Bool {
  (every name, tolerance in need.within {
    any bounds in all { bounds.is_for(name, tolerance, target, columns) }
  })
    and every bounds in all {
      any name, tolerance in need.within { bounds.is_for(name, tolerance, target, columns) }
    }
}

spec fn is_within_days(sieve: Sieve, frame: Frame, days: Int) -> Bool {
  matches(sieve.need, sieve.target, frame) and gap(sieve.target, frame) <= days * 86_400_000_000
}

// Whether a value is filled, and the frame has a larger one, or the same one and is farther away.
spec fn is_beyond(filled: Filled?, need: Need, target: Frame, frame: Frame) -> Bool {
  filled is some(best)
    and (level(need, frame) > best.value.exact()
      or (level(need, frame) == best.value.exact() and gap(target, frame) > best.reach.micros()))
}

spec fn is_listed_or_beyond(list: Shortlist, sieve: Sieve, frame: Frozen<Frame>) -> Bool {
  (any each in list.frames { identical(each, frame) })
    or is_beyond(list.filled, sieve.need, sieve.target, frame.value)
}

// Whether the list's supply, and what it says is filled, are true of its frames.
spec fn is_tallied(list: Shortlist, sieve: Sieve, barriers: [Change]) -> Bool {
  (every value, distinct in list.supply {
    distinct.size <= sieve.need.count and every checksum, frame in distinct {
      frame.sha256 == checksum
        and (any each in list.frames { identical(each, frame) })
        and is_clear(barriers, sieve.target, frame.value)
        and level(sieve.need, frame.value) == value.exact()
    }
  })
    and if list.filled is some(best) {
      list.supply.get(best.value) is some(distinct)
        and distinct.size == sieve.need.count
        and best.is_least == not sieve.has_below(best.value)
        and every frame in list.frames {
          if level(sieve.need, frame.value) == best.value.exact() {
            gap(sieve.target, frame.value) <= best.reach.micros()
          }
        }
    }
}

proof fn skipped_row_is_not_below(list: Shortlist, sieve: Sieve, barriers: [Change], row: Row) {
  require is_tallied(list, sieve, barriers) and row.fits(sieve.columns)
  require matches(sieve.need, sieve.target, row.frame.value)
  claim if list.filled is some(best) and (best.is_least or not sieve.is_below(row, best.value)) {
    level(sieve.need, row.frame.value) >= best.value.exact()
  }

  if list.filled is some(best)
      and list.supply.get(best.value) is some(distinct)
      and distinct.values().first() is some(frame) {
    level_is_value(sieve.need, frame.value)
    level_is_value(sieve.need, row.frame.value)
  }
}

// Whether the set is full, and has no frame that's beyond the filled value, unless it's preferred.
spec fn is_as_full_as(set: FrameSet, filled: Filled?) -> Bool {
  if filled is some(best) {
    set.frames.size == set.need.count and every frame in set.frames {
      level(set.need, frame.value) <= best.value.exact()
        and (set.preferred.has(frame.value)
          or not is_beyond(filled, set.need, set.target.value, frame.value))
    }
  }
}

// The frames that filled a value are a rival of the set.
proof fn filled_value_fills_set(
  set: FrameSet,
  sieve: Sieve,
  barriers: [Change],
  candidates: [Frozen<Frame>],
  list: Shortlist,
  days: Int,
) {
  require identical(sieve.need, set.need) and identical(sieve.target, set.target.value)
  require days <= set.need.max_days and is_tallied(list, sieve, barriers)
  require changes.stand_for(barriers, set.log.changes, set.target.value, set.need.kind)
  require every frame in list.frames {
    includes(candidates, frame.value) and is_within_days(sieve, frame.value, days)
  }

  require every frame in set.frames {
    set.preferred.has(frame.value) or list.filled is none or list.frames.has(frame)
  }

  require every rival: List<Frame> {
    if set.has_rival(rival) and every frame in rival {
      includes(candidates, frame)
        and meets(set.need, set.preferred.value, set.target.value, frame, days)
    } {
      set.holds_against(rival)
    }
  }

  claim is_as_full_as(set, list.filled)

  if list.filled is some(best) and list.supply.get(best.value) is some(distinct) {
    rival = distinct.values().map(frame => frame.value)
    prove rival.all_distinct(frame => frame.sha256)
    prove every frame in rival {
      includes(candidates, frame)
        and is_within_days(sieve, frame, days)
        and is_clear(set.log.changes, set.target.value, frame)
        and level(set.need, frame) == best.value.exact()
    }

    prove set.holds_against(rival)
    prove every frame in set.frames { level(set.need, frame.value) <= best.value.exact() }
    prove every frame in set.frames {
      set.preferred.has(frame.value)
        or not is_beyond(list.filled, set.need, set.target.value, frame.value)
    } by {
      if list.frames.first_where(each => each == frame) is some(same) {
        equal_records_match_alike(set.need, set.target.value, same.value, frame.value)
      }
    }
  }
}

proof fn full_set_outranks_frame_beyond(set: FrameSet, filled: Filled?, frame: Frame) {
  require is_as_full_as(set, filled) and is_beyond(filled, set.need, set.target.value, frame)
  require set.can_use(frame) and not set.preferred.has(frame)
  claim set.is_as_good_as(frame)
}
