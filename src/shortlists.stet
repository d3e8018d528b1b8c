// A search may cover years, but few of its frames could go into a set, or be the reason that it
// names a change. This picks those out cheaply, so that `choose_from_all` has no others to rank.
part of matching

// Whether `choose_from_shortlist` may take this frame.
pub spec fn is_on_offer(window: Window, preferred: Preferences, frame: Frame) -> Bool {
  lists(window.rows, frame) or preferred.has(frame)
}

// Whether the target has a number, and there's a column, for each setting that's compared as one.
pub spec fn has_numbers(need: Need, target: Frame, columns: [Column]) -> Bool {
  every name in need.numeric_settings() {
    target.number(name) is not none and has_column(columns, name)
  }
}

// Returns the set that `choose_from_all` would, for the frames of the window and the preferred
// ones, apart from any that are lost. It only ranks the few that could matter.
pub fn Criteria.choose_from_shortlist(
  self,
  window: Window,
  days: Days,
  is_lost: fn(Id) -> Bool,
) -> FrameSet {
  require days <= @need.max_days
  proved require has_numbers(@need, @target.value, window.columns)
  proved require every id, frame in @preferred.records { frame.id == id }
  proved require are_consistent(@preferred.records.values() + window.rows.map(row => row.frame))
  claim result.is_for(self)
  claim every frame in result.frames { @allows(frame.value, days) and not is_lost(frame.id) }

  // **No usable frame is passed over** for one that ranks lower, or for none.
  claim every frame: Frame {
    if is_on_offer(window, @preferred.value, frame)
        and @allows(frame, days)
        and not is_lost(frame.id)
        and result.can_use(frame) {
      result.is_as_good_as(frame)
    }
  }

  // **No other value would give a fuller set,** and no smaller one would give a set as full.
  claim every rival: List<Frame> {
    if result.has_rival(rival) and every frame in rival {
      is_on_offer(window, @preferred.value, frame)
        and @allows(frame, days)
        and not is_lost(frame.id)
    } {
      result.holds_against(rival)
    }
  }

  sieve = Sieve.new(@need, @target.value, window.columns)
  rows = window.rows
  (from, to) = between_changes(rows, @target.value, @need.kind, @barriers)
  near = shortlist(sieve, rows[from..to], @barriers, days, is_lost)

  var candidates = @preferred.records.values()
  candidates.retain(frame => not is_lost(frame.id))
  candidates.extend(near.frames)
  if near.filled is none {
    candidates.extend(nearest_cut_off(sieve, rows[..from], days, is_lost))
    candidates.extend(nearest_cut_off(sieve, rows[to..], days, is_lost))
  }

  set = @choose_from_all(candidates, days)

  // A frame that was left off the shortlist ranks below enough others to fill the set,
  prove every frame: Frame {
    if is_on_offer(window, @preferred.value, frame)
        and @allows(frame, days)
        and not is_lost(frame.id)
        and is_clear(@log.changes, @target.value, frame) {
      includes(candidates, frame)
        or (not @preferred.has(frame) and is_beyond(near.filled, @need, @target.value, frame))
    }
  } by {
    if not @preferred.has(frame) and rows.find_where(row => row.frame.value == frame) is some(at) {
      equal_records_match_alike(@need, @target.value, rows[at].frame.value, frame)
      prove matches(@need, @target.value, rows[at].frame.value)
      prove from <= at < to
    }
  }

  // and the set is at least as good as those.
  proof filled_value_fills_set(set, sieve, @barriers, candidates, near, days)

  prove every frame: Frame {
    if is_on_offer(window, @preferred.value, frame)
        and @allows(frame, days)
        and not is_lost(frame.id)
        and set.can_use(frame) {
      set.is_as_good_as(frame)
    }
  } by {
    if includes(candidates, frame) {
      equal_record_is_not_passed_over(set, candidates, days, frame)
    } else {
      // It was left off the shortlist, so the set is full of frames that rank above it.
      full_set_outranks_frame_beyond(set, near.filled, frame)
    }
  }

  set
}

// Returns enough of the frames beyond one barrier for a short set to name it. A set names a change
// for the nearest frame that it cut off, unless the set has a copy of that frame, and a short set
// can't have copies of enough frames to fill it.
fn nearest_cut_off(
  sieve: Sieve,
  rows: [Row],
  days: Days,
  is_lost: fn(Id) -> Bool,
) -> List<Frozen<Frame>> {
  proved require are_in_order(rows)
  proved require every row in rows { row.fits(sieve.columns) }

  // The barrier cuts off all of these, so a shortlist that heeded it would never fill, and would
  // take every one.
  no_barriers: [Change] = []
  shortlist(sieve, rows, no_barriers, days, is_lost).frames
}

// Returns the range of rows that the barriers leave, going by when each frame starts.
fn between_changes(rows: [Row], target: Frame, kind: Str, barriers: [Change]) -> (Int, Int) {
  proved require are_in_order(rows)
  proved require every row in rows { row.start == row.frame.start }
  claim 0 <= result.0 <= result.1 <= rows.size
  claim every at, row in rows {
    if row.frame.kind == kind and is_clear(barriers, target, row.frame.value) {
      result.0 <= at < result.1
    }
  }

  middle = rows.partition_point(row => row.start < target.start)
  before = rows[..middle].partition_point(row => changes.cut_off(barriers, target, kind, row.start))
  after =
    rows[middle..].partition_point(row => not changes.cut_off(barriers, target, kind, row.start))
  (before, middle + after)
}

// The numbers that a tolerance allows in one column.
data Bounds { column: Size, least: Number, most: Number }

// One need of one exposure, with its numbers read and its tolerances worked out.
type Sieve {
  need: read Need,
  target: read Frame,
  columns: [Column],
  bounds: List<Bounds>,
  scale: Size?,  // The column of the `at_least` setting,
  own: Number,   // and the target's value of it.
}
  claim are_bounds_of(@bounds, @need, @target, @columns)
  claim if @scale is some(column) {
    column < @columns.size
      and @need.at_least == @columns[column].name
      and @target.number(@columns[column].name) == @own
  } else {
    @need.at_least is none
  }

fn Sieve.new(need: Need, target: Frame, columns: [Column]) -> Sieve {
  proved require has_numbers(need, target, columns)
  claim identical(result.need, need) and identical(result.target, target)
  claim identical(result.columns, columns)

  var bounds = List<Bounds>()
  for name, tolerance in need.within {
    // Each tolerance that's done has its bounds, and there are no others.
    invariant every done, its in need.within {
      _rest.has(done) or any each in bounds { each.is_for(done, its, target, columns) }
    }

    invariant every each in bounds {
      any done, its in need.within { each.is_for(done, its, target, columns) }
    }

    (column, own) = look_up(name, target, columns)
    least = own.minus(tolerance.margin)
    bounds.push(Bounds { column, least, most: own.plus(tolerance.margin) })
  }

  name = need.at_least
    else return Sieve { need, target, columns, bounds, scale: none, own: numbers.zero }
  (scale, own) = look_up(name, target, columns)
  Sieve { need, target, columns, bounds, scale, own }
}

// Returns the setting's column, and the target's number.
fn look_up(name: Name, target: Frame, columns: [Column]) -> (Size, Number) {
  proved require has_column(columns, name) and target.number(name) is not none
  claim result.0 < columns.size and columns[result.0].name == name
  claim target.number(name) == result.1

  column = columns.find_where(each => each.name == name) else panic("each number has a column")
  (column, target.number(name) else panic("there's no search for a target that lacks a number"))
}

fn Sieve.passes(self, row: Row) -> Bool {
  proved require row.fits(@columns)
  claim result == matches(@need, @target, row.frame.value)

  @bounds.all(bounds => {
    row.numbers[bounds.column] is some(number)
      and not number.is_below(bounds.least)
      and not bounds.most.is_below(number)
  })
    and (@scale is not some(column)
      or (row.numbers[column] is some(number) and not number.is_below(@own)))
    and @need.is_like(@target, row.frame.value)
}

// Without `at_least`, all frames have one value.
fn Sieve.value_of(self, row: Row) -> Number {
  proved require row.fits(@columns) and matches(@need, @target, row.frame.value)
  claim result.exact() == level(@need, row.frame.value)

  column = @scale else return numbers.zero
  row.numbers[column] else panic("it matches")
}

fn Sieve.is_below(self, row: Row, value: Number) -> Bool {
  @scale is some(column) and row.numbers[column] is some(number) and number.is_below(value)
}

// Whether any frame at all has a value that's allowed, and is below this one.
fn Sieve.has_below(self, value: Number) -> Bool {
  @scale is some(column)
    and @own.is_below(value)
    and @columns[column].values.any(other => other.is_below(value) and not other.is_below(@own))
}

// The smallest value that has enough frames to fill the set, and how far away the last of those is.
data Filled { value: Number, reach: Duration, is_least: Bool }

// `supply` has the distinct frames of each value that no change cuts off.
data Shortlist {
  frames: List<Frozen<Frame>> = [],
  supply: Map<Number, Map<Checksum, Frozen<Frame>>> = Map(),
  filled: Filled? = none,
}

// Goes outward from the target. Once a value has enough frames, a farther one only matters if its
// value is smaller.
fn shortlist(
  sieve: Sieve,
  rows: [Row],
  barriers: [Change],
  days: Days,
  is_lost: fn(Id) -> Bool,
) -> Shortlist {
  proved require are_in_order(rows)
  proved require every row in rows { row.fits(sieve.columns) }
  claim is_tallied(result, sieve, barriers)
  claim every frame in result.frames {
    (any row in rows { identical(row.frame, frame) })
      and is_within_days(sieve, frame.value, days)
      and not is_lost(frame.id)
  }

  claim every row in rows {
    if is_within_days(sieve, row.frame.value, days) and not is_lost(row.frame.id) {
      is_listed_or_beyond(result, sieve, row.frame)
    }
  }

  start = sieve.target.start
  var list = Shortlist {}
  var left = rows.partition_point(row => row.start < start), right = left
  while left > 0 or right < rows.size {
    invariant 0 <= left <= right <= rows.size
    invariant is_tallied(list, sieve, barriers)
    invariant every frame in list.frames {
      (any row in rows { identical(row.frame, frame) })
        and is_within_days(sieve, frame.value, days)
        and not is_lost(frame.id)
        and (left == 0
          or gap(sieve.target, frame.value) <= gap(sieve.target, rows[left - 1].frame.value))
        and (right == rows.size
          or gap(sieve.target, frame.value) <= gap(sieve.target, rows[right].frame.value))
    }

    invariant every at in left..right {
      if is_within_days(sieve, rows[at].frame.value, days) and not is_lost(rows[at].frame.id) {
        is_listed_or_beyond(list, sieve, rows[at].frame)
      }
    }

    goes_left =
      right == rows.size or (left > 0 and start - rows[left - 1].start <= rows[right].start - start)
    if goes_left { left -= 1 } else { right += 1 }
    row = rows[if goes_left { left } else { right - 1 }]

    reach = (row.start - start).abs()
    prove reach.micros() == gap(sieve.target, row.frame.value)
    prove every at, other in rows {
      if at < left or at >= right { reach.micros() <= gap(sieve.target, other.frame.value) }
    }

    if reach > 24h * days { break }
    if list.filled is some(best) and reach > best.reach {
      prove every other in rows {
        if matches(sieve.need, sieve.target, other.frame.value)
            and (best.is_least or not sieve.is_below(other, best.value)) {
          level(sieve.need, other.frame.value) >= best.value.exact()
        }
      } by {
        skipped_row_is_not_below(list, sieve, barriers, other)
      }

      if best.is_least { break }
      if not sieve.is_below(row, best.value) { continue }
    }

    if sieve.passes(row) and not is_lost(row.frame.id) { list.add(sieve, barriers, row, reach) }
  }

  list
}

fn Shortlist.add(edit self, sieve: Sieve, barriers: [Change], row: Row, reach: Duration) {
  proved require is_tallied(self, sieve, barriers)
  proved require row.fits(sieve.columns) and matches(sieve.need, sieve.target, row.frame.value)
  proved require reach.micros() == gap(sieve.target, row.frame.value)
  proved require every frame in @frames { gap(sieve.target, frame.value) <= reach.micros() }
  proved require not is_beyond(@filled, sieve.need, sieve.target, row.frame.value)
    or (@filled is some(best) and reach <= best.reach)
  claim is_tallied(self, sieve, barriers)
  claim identical(@frames, old @frames + [row.frame])
  claim if old @filled is some(before) {
    @filled is some(best) and (identical(best, before) or best.value.exact() < before.value.exact())
  }

  frame = row.frame
  @frames.push(frame)
  if barriers.any(change => change.comes_between(sieve.target, frame.value)) { return }

  value = sieve.value_of(row)
  edit distinct = @supply.get_or_insert(value, Map())
  if distinct.size == sieve.need.count { return }
  distinct[frame.sha256] = frame
  if distinct.size < sieve.need.count { return }
  if @filled is not some(best) or value.is_below(best.value) {
    @filled = Filled { value, reach, is_least: not sieve.has_below(value) }
  }
}
