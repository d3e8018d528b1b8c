// What a set is chosen by, and how it's chosen from a list of candidates.
part of matching

// All that one set is chosen by, whichever frames there are to choose from.
pub type Criteria {
  pub readonly target: Frozen<Frame>,
  pub readonly need: read Need,
  pub readonly log: Frozen<History>,
  pub readonly preferred: Frozen<Preferences>,
  // The nearest change on each side of the target that spoils the need's kind. They cut off just
  // the frames that the whole log does, so a frame is compared with two changes and not thousands.
  barriers: List<Change>,
}
  claim @log.instrument == @target.instrument
  claim changes.stand_for(@barriers, @log.changes, @target.value, @need.kind)

pub fn Criteria.new(
  target: Frozen<Frame>,
  need: Need,
  log: Frozen<History>,
  preferred: Frozen<Preferences>,
) -> Criteria {
  from need
  proved require log.instrument == target.instrument
  claim identical(result.target, target) and identical(result.need, need)
  claim identical(result.log, log) and identical(result.preferred, preferred)

  barriers = changes.nearest(log.changes, target.value, need.kind)
  Criteria { target, need, log, preferred, barriers }
}

pub fn Criteria.empty_set(self) -> FrameSet {
  claim result.is_for(self) and result.frames.is_empty()

  FrameSet {
    target: @target,
    need: @need,
    log: @log,
    preferred: @preferred,
    frames: [],
    cut_off_by: [],
  }
}

fn distance(a: Frame, b: Frame) -> Duration {
  claim result.micros() == gap(a, b)

  (a.start - b.start).abs()
}

fn Criteria.accepts(self, frame: Frame, days: Days) -> Bool {
  claim result == @allows(frame, days)

  need = @need
  target = @target.value
  if distance(target, frame) > 24h * days and not @preferred.has(frame) { return false }
  need.is_like(target, frame)
    and need.within.all((name, tolerance) => {
      target.number(name) is some(own)
        and frame.number(name) is some(value)
        and value.is_within(tolerance.margin, own)
    })
    and (need.at_least is none
      or (need.value_of(target) is some(own)
        and need.value_of(frame) is some(value)
        and not value.is_below(own)))
}

// Returns the candidates that are accepted: the preferred ones and then the rest, each nearest
// first, and by identifier in a tie. A frame that's cut off gains nothing by being preferred, so
// that a short set still names its changes in the order of the nearest frames that they cut off.
fn Criteria.rank(self, candidates: [Frozen<Frame>], days: Days) -> List<Frozen<Frame>> {
  claim every frame in result { candidates.has(frame) and @allows(frame.value, days) }

  claim every frame in candidates {
    if @allows(frame.value, days) { result.has(frame) }
  }

  claim every i in 0..result.size {
    every j in 0..i {
      if is_clear(@barriers, @target.value, result[j].value)
          and is_clear(@barriers, @target.value, result[i].value) {
        ranks_with(@preferred.value, @target.value, result[j].value, result[i].value)
      }
    }
  }

  // Only a preferred frame that isn't cut off goes ahead of a nearer one.
  claim every i in 0..result.size {
    every j in 0..i {
      gap(@target.value, result[j].value) <= gap(@target.value, result[i].value)
        or (@preferred.has(result[j].value) and is_clear(@barriers, @target.value, result[j].value))
    }
  }

  var ranked = candidates.filter(frame => @accepts(frame.value, days))
  ranked.sort_by(frame => frame.id[..])
  ranked.sort_by_int(frame => distance(@target.value, frame.value).micros())
  if @preferred.records.is_empty() { return ranked }

  ranked.sort_by_int(frame => if @goes_first(frame.value) { 0 } else { 1 })

  ranked
}

fn Criteria.goes_first(self, frame: Frame) -> Bool {
  claim result == (@preferred.has(frame) and is_clear(@barriers, @target.value, frame))

  @preferred.has(frame) and not @cuts_off(frame)
}

fn Criteria.cuts_off(self, frame: Frame) -> Bool {
  @barriers.any(change => change.comes_between(@target.value, frame))
}

// For each value of the `at_least` setting, the checksums of the frames that no change cuts off.
type Supply = Map<Number, Set<Checksum>>

fn Criteria.supply_of(self, accepted: [Frozen<Frame>]) -> Supply {
  claim is_supply(result, @need, @target.value, @barriers, accepted)

  var supply = Map<Number, Set<Checksum>>()
  if @need.at_least is none { return supply }

  for done, frame in accepted {
    invariant is_supply(supply, @need, @target.value, @barriers, accepted[..done])

    if @cuts_off(frame.value) { continue }
    value = @need.value_of(frame.value) else panic("a frame that's accepted has a number")
    supply.get_or_insert(value, Set()).add(frame.sha256)
  }

  supply
}

// Returns the value that fills most of a set of `count` frames, and the smaller in a tie.
fn best_value(supply: Supply, count: Count) -> Number? {
  claim is_best_value(result, supply, count)

  var best: Number? = none, most = 0
  for value, checksums in supply {
    invariant if best is some(chosen) {
      supply.get(chosen) is some(its) and most == min(its.size, count)
    }

    invariant every other, its in supply {
      _rest.has(other)
        or (best is some(chosen)
          and (min(its.size, count) < most
            or (min(its.size, count) == most and chosen.exact() <= other.exact())))
    }

    size = min(checksums.size, count)
    if best is not some(other) or size > most or (size == most and value.is_below(other)) {
      best = value
      most = size
    }
  }

  best
}

// Returns the best set that can be made of the candidates that are preferred, or start within
// `days` of the target. It ranks them all, which is plain but slow if there are many.
pub fn Criteria.choose_from_all(self, candidates: [Frozen<Frame>], days: Days) -> FrameSet {
  require days <= @need.max_days
  proved require are_consistent(candidates)
  claim result.is_for(self)
  claim every frame in result.frames { candidates.has(frame) and @allows(frame.value, days) }

  // **No usable candidate is passed over** for one that ranks lower, or for none.
  claim every candidate in candidates {
    if @allows(candidate.value, days) and result.can_use(candidate.value) {
      result.is_as_good_as(candidate.value)
    }
  }

  // **No other value would give a fuller set,** and no smaller one would give a set as full.
  claim every rival: List<Frame> {
    if result.has_rival(rival)
        and every frame in rival { includes(candidates, frame) and @allows(frame, days) } {
      result.holds_against(rival)
    }
  }

  var frames = List<Frozen<Frame>>(), cut_off_by = List<Change>()
  ranked = @rank(candidates, days)
  supply = @supply_of(ranked)
  value = best_value(supply, @need.count)
  for at, frame in ranked {
    // Only frames of the best value go in, even if others are preferred.
    invariant every chosen in frames { @need.value_of(chosen.value) == value }
    invariant every chosen in frames {
      every later in at..ranked.size {
        if is_clear(@barriers, @target.value, ranked[later].value) {
          ranks_with(@preferred.value, @target.value, chosen.value, ranked[later].value)
        }
      }
    }

    invariant every seen in 0..at {
      if is_clear(@log.changes, @target.value, ranked[seen].value)
          and @need.value_of(ranked[seen].value) == value {
        any chosen in frames {
          is_repeat(chosen.value, ranked[seen].value)
            and ranks_with(@preferred.value, @target.value, chosen.value, ranked[seen].value)
        }
      }
    }

    if frames.size == @need.count { break }
    if frames.any(chosen => chosen.id == frame.id or chosen.sha256 == frame.sha256) { continue }

    if @barriers.first_where(change => change.comes_between(@target.value, frame.value))
        is some(change) {
      cut_off_by.push_unique(change)
    } else if @need.value_of(frame.value) == value {
      frames.push(frame)
    }
  }

  set = FrameSet {
    target: @target,
    need: @need,
    log: @log,
    preferred: @preferred,
    frames,
    cut_off_by,
  }

  prove are_consistent(ranked)
  prove every frame in ranked {
    is_clear(@barriers, @target.value, frame.value)
      == is_clear(@log.changes, @target.value, frame.value)
  }

  prove every candidate in candidates {
    if @allows(candidate.value, days) and set.can_use(candidate.value) {
      set.is_as_good_as(candidate.value)
    }
  } by {
    ranked_frame_is_not_passed_over(set, @barriers, ranked, supply, value, candidate)
  }

  // A rival has no more frames than the supply of its value, and the set has all that it can of the
  // best supply.
  prove every rival: List<Frame> {
    if set.has_rival(rival)
        and every frame in rival { includes(candidates, frame) and @allows(frame, days) } {
      set.holds_against(rival)
    }
  } by {
    ranking_keeps_rival(set, candidates, ranked, days, rival)
    no_rival_is_better(set, @barriers, ranked, supply, value, rival)
  }

  set
}
