// A search may cover years, but few of its frames could go into a set, or give the reason that it's
// short. This picks those out cheaply, so that `choose` only has to rank them.
part of matching

// Like `choose`, for the frames of the window and the preferred ones, apart from any that are lost.
pub fn choose_from(
  target: Frozen<Frame>,
  need: Need,
  log: Frozen<History>,
  barriers: [Change],
  preferred: Frozen<Preferences>,
  window: Window,
  days: Days,
  is_lost: fn(Id) -> Bool,
) -> FrameSet {
  sieve = Sieve.new(need, target.value, window.columns, days)
  entries = window.entries
  (from, to) = between_changes(entries, target.value, need.kind, barriers)
  near = shortlist(sieve, entries[from..to], barriers, is_lost)

  var candidates = preferred.records.values().filter(frame => not is_lost(frame.id))
  candidates.extend(near.frames)
  if near.filled is none {
    // A short set names a change for the nearest frame that it cut off, unless the set has a copy
    // of that frame. It can't have copies of enough frames to fill it.
    candidates.extend(shortlist(sieve, entries[..from], [], is_lost).frames)
    candidates.extend(shortlist(sieve, entries[to..], [], is_lost).frames)
  }

  choose(target, need, log, barriers, preferred, candidates, days)
}

// Returns a range of the entries, outside which every frame of `kind` is cut off.
fn between_changes(entries: [Entry], target: Frame, kind: Str, barriers: [Change]) -> (Int, Int) {
  at = entries.partition_point(entry => entry.start < target.start)
  from =
    entries[..at].partition_point(entry => changes.cut_off(barriers, target, kind, entry.start))
  after =
    entries[at..].partition_point(entry => not changes.cut_off(barriers, target, kind, entry.start))
  (from, at + after)
}

// The numbers that are allowed in one column of the entries.
data Bounds { column: Size, least: Number, most: Number? }

// One need of one exposure, with its numbers read and its tolerances worked out.
type Sieve {
  need: read Need,
  target: read Frame,
  columns: [Column],
  days: Days,
  bounds: List<Bounds>,
  value_column: Size?,
  own: Number,
}

fn Sieve.new(need: Need, target: Frame, columns: [Column], days: Days) -> Sieve {
  var bounds = List<Bounds>(), value_column: Size? = none, own = numbers.zero
  if need.at_least is some(name) {
    column = columns.find_where(each => each.name == name)
      else panic("the window has each of the need's numbers")
    own = target.number(name) else panic("there's no search for a target that lacks a number")
    value_column = column
    bounds.push(Bounds { column, least: own, most: none })
  }

  for name, tolerance in need.within {
    column = columns.find_where(each => each.name == name)
      else panic("the window has each of the need's numbers")
    middle = target.number(name) else panic("there's no search for a target that lacks a number")
    bounds.push(Bounds {
      column,
      least: middle.minus(tolerance.margin),
      most: middle.plus(tolerance.margin),
    })
  }

  Sieve { need, target, columns, days, bounds, value_column, own }
}

fn Sieve.passes(self, entry: Entry) -> Bool {
  @bounds.all(bounds => {
    entry.numbers[bounds.column] is some(number)
      and not number.is_below(bounds.least)
      and not (bounds.most is some(most) and most.is_below(number))
  }) and @need.is_like(@target, entry.frame.value)
}

fn Sieve.is_below(self, entry: Entry, value: Number) -> Bool {
  @value_column is some(column) and entry.numbers[column] is some(number) and number.is_below(value)
}

// Whether any frame at all has a value that's allowed, and is below this one.
fn Sieve.has_below(self, value: Number) -> Bool {
  @value_column is some(column)
    and @own.is_below(value)
    and @columns[column].values.any(other => other.is_below(value) and not other.is_below(@own))
}

fn Sieve.value_of(self, entry: Entry) -> Number {
  column = @value_column else return numbers.zero
  entry.numbers[column] else panic("it passed")
}

// The smallest value that has enough frames to fill the set, and how far away the last of those is.
data Filled { value: Number, reach: Duration }

data Shortlist { frames: List<Frozen<Frame>>, filled: Filled? }

// Goes outward from the target. Once a value has enough distinct frames that are clear of the
// barriers, a farther frame only matters if its value is smaller.
fn shortlist(
  sieve: Sieve,
  entries: [Entry],
  barriers: [Change],
  is_lost: fn(Id) -> Bool,
) -> Shortlist {
  target = sieve.target
  var frames = List<Frozen<Frame>>(), filled: Filled? = none, is_least = false
  var supply = Map<Number, Map<Checksum, Frozen<Frame>>>()
  var left = entries.partition_point(entry => entry.start < target.start), right = left
  while left > 0 or right < entries.size {
    goes_left = right == entries.size
      or (left > 0
        and target.start - entries[left - 1].start <= entries[right].start - target.start)
    if goes_left { left -= 1 } else { right += 1 }
    entry = entries[if goes_left { left } else { right - 1 }]

    reach = (entry.start - target.start).abs()
    if reach > 24h * sieve.days { break }
    if filled is some(best) and reach > best.reach {
      if is_least { break }
      if not sieve.is_below(entry, best.value) { continue }
    }

    if not sieve.passes(entry) or is_lost(entry.frame.id) { continue }
    frames.push(entry.frame)
    if barriers.any(change => change.comes_between(target, entry.frame.value)) { continue }

    value = sieve.value_of(entry)
    edit distinct = supply.get_or_insert(value, Map())
    distinct[entry.frame.sha256] = entry.frame
    if distinct.size == sieve.need.count
        and (filled is not some(best) or value.is_below(best.value)) {
      filled = Filled { value, reach }
      is_least = not sieve.has_below(value)
    }
  }

  Shortlist { frames, filled }
}
