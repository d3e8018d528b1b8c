// Searches the archive for each set, widening the dates until it has enough. It remembers what the
// servers said, since the images of one night ask nearly the same questions.
import time { Date }
import ./archive { Archive, Query }
import ./changes { Change }
import ./engineering_log { EngineeringLog }
import ./exposures { Frame, Id, Name }
import ./matching { Days, FrameSet, Need }

pub type Finder {
  archive: read Archive,
  log: EngineeringLog,
  histories: Map<Name, Frozen<List<Change>>> = Map(),
  records: Map<Id, Frozen<Frame>> = Map(),
  searches: Map<Query, Searched> = Map(),
}

// The dates that have been searched for one query, by day number, and what each of them had.
type Searched = Map<Int, List<Frozen<Frame>>>

// The archive gave two different records for one identifier, so neither can be trusted.
pub data ConflictingRecords { id: Id }

pub fn Finder.new(archive: Archive, take log: EngineeringLog) -> Finder { Finder { archive, log } }

// Returns none if the archive has no such exposure.
pub fn Finder.exposure(edit self, id: Id) -> Frozen<Frame>? {
  if @records.get(id) is some(known) { return known }
  @remember(try @archive.find(id))
}

// Looks within 1, 2, 4 … days of the target, and stops at the first window that fills the set.
pub fn Finder.best_set(
  edit self,
  target: Frozen<Frame>,
  need: Need,
  is_lost: fn(Id) -> Bool,
) -> FrameSet {
  log = @history(target.instrument)
  query = query_for(target.value, need) else return matching.choose(target, need, log, [], 1)

  var days: Days = 1
  loop {
    var candidates = @candidates(query, target.start, days)
    candidates.retain(frame => not is_lost(frame.id))
    set = matching.choose(target, need, log, candidates, days)
    if set.is_full() or days == need.max_days { return set }
    days = min(days * 2, need.max_days)
  }
}

// Returns none if the target lacks a setting that has to match, since then no frame can.
fn query_for(target: Frame, need: Need) -> Query? {
  var settings = List<(Text, Text)>()
  for name in need.same { settings.push((name, try target.settings.get(name))) }
  Query { instrument: target.instrument, kind: need.kind, settings }
}

fn Finder.history(edit self, instrument: Name) -> Frozen<List<Change>> {
  if @histories.get(instrument) is some(known) { return known }
  history = Frozen.of(@log.history(instrument))
  @histories[instrument] = history
  history
}

fn Finder.remember(edit self, take frame: Frame) -> Frozen<Frame> {
  known = @records.get_or_insert_by(frame.id, () => Frozen.of(frame))
  if known.value != frame { fail ConflictingRecords { id: frame.id } }
  known
}

// Returns what the archive has for every date that's within `days` of `around`.
fn Finder.candidates(edit self, query: Query, around: Moment, days: Days) -> List<Frozen<Frame>> {
  first = day_of(around - 24h * days)
  last = day_of(around + 24h * days)
  for (from, to) in gaps(@searches.get_or_insert(query, Map()), first, last) {
    @search(query, from, to)
  }

  var frames = List<Frozen<Frame>>()
  searched = @searches.get(query) else panic("the query was added above")
  for day in first..=last {
    frames.extend(searched.get(day) else panic("every gap was searched"))
  }

  frames
}

// A moment outside the years 0 to 9999, where no frame can be, counts as the nearest day inside.
fn day_of(moment: Moment) -> time.DayNumber {
  moment.ms().clamp(time.min_millis, time.max_millis).floor_div(86_400_000)
}

// Returns each run of days from `first` to `last` that hasn't been searched.
fn gaps(searched: Searched, first: Int, last: Int) -> List<(Int, Int)> {
  var runs = List<(Int, Int)>()
  for day in first..=last {
    if searched.has(day) { continue }
    if edit runs.last() is some(run) and run.1 == day - 1 {
      run.1 = day
    } else {
      runs.push((day, day))
    }
  }

  runs
}

fn Finder.search(edit self, query: Query, first: time.DayNumber, last: time.DayNumber) {
  found = @archive.search(query, Date.from_day_number(first), Date.from_day_number(last))
  frames = found.map(frame => @remember(frame))

  edit searched = @searches.get_or_insert(query, Map())
  for day in first..=last { searched[day] = [] }
  for frame in frames {
    day = day_of(frame.start)
    if first <= day <= last { searched.get_or_insert(day, []).push(frame) }
  }
}

expect gaps(Map(), 3, 5) == [(3, 5)]
expect gaps(Map.of_pairs([(4, []), (7, [])]), 2, 7) == [(2, 3), (5, 6)]
