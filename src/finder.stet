// Searches the archive for each set, widening the dates until it has enough. It remembers what the
// servers said, since the images of one night ask nearly the same questions.
import time { Date }
import ./archive { Archive, Query }
import ./engineering_log { EngineeringLog, History }
import ./exposures { Frame, Id, Name }
import ./matching { Days, FrameSet, Need }
import ./searched { Run, Searched, day_of, gaps }

pub type Finder {
  archive: read Archive,
  log: EngineeringLog,
  histories: Map<Name, Frozen<History>> = Map(),
  records: Map<Id, Frozen<Frame>> = Map(),
  searches: Map<Query, Searched> = Map(),
}
  claim every instrument, history in @histories { history.instrument == instrument }
  claim every id, frame in @records { frame.id == id }

// The archive gave two different records for one identifier, so neither can be trusted.
pub data ConflictingRecords { id: Id }

pub fn Finder.new(archive: Archive, take log: EngineeringLog) -> Finder { Finder { archive, log } }

// Returns none if the archive has no such exposure.
pub fn Finder.exposure(edit self, id: Id) -> Frozen<Frame>? {
  if @records.get(id) is some(known) { return known }
  @remember(try @archive.find(id))
}

// Looks within 1, 2, 4 … days of the target, and stops at the first window that fills the set.
pub fn Finder.best_set(
  edit self,
  target: Frozen<Frame>,
  need: Need,
  is_lost: fn(Id) -> Bool,
) -> FrameSet {
  claim if succeeds { identical(result.target, target) and result.need == need }

  log = @history(target.instrument)
  query = query_for(target.value, need) else return matching.choose(target, need, log, [], 1)

  var days: Days = 1
  loop {
    var candidates = @candidates(query, target.start, days)
    candidates.retain(frame => not is_lost(frame.id))
    set = matching.choose(target, need, log, candidates, days)
    if set.is_full() or days == need.max_days { return set }
    days = min(days * 2, need.max_days)
  }
}

// Returns none if the target lacks a setting that has to match, since then no frame can.
fn query_for(target: Frame, need: Need) -> Query? {
  var settings = List<(Text, Text)>()
  for name in need.same { settings.push((name, try target.settings.get(name))) }
  Query { instrument: target.instrument, kind: need.kind, settings }
}

fn Finder.history(edit self, instrument: Name) -> Frozen<History> {
  claim if succeeds { result.instrument == instrument }

  if @histories.get(instrument) is some(known) { return known }
  history = Frozen.of(@log.history(instrument))
  @histories[instrument] = history
  history
}

fn Finder.remember(edit self, take frame: Frame) -> Frozen<Frame> {
  known = @records.get_or_insert_by(frame.id, () => Frozen.of(frame))
  if known.value != frame { fail ConflictingRecords { id: frame.id } }
  known
}

// Returns what the archive has for every date that's within `days` of `around`.
fn Finder.candidates(edit self, query: Query, around: Moment, days: Days) -> List<Frozen<Frame>> {
  wanted = (day_of(around - 24h * days), day_of(around + 24h * days))
  for run in gaps(@searches.get_or_insert(query, Searched.new()).runs, wanted) {
    @search(query, run)
  }

  known = @searches.get(query) else panic("the query was added above")
  copy known.frames_of(wanted)
}

fn Finder.search(edit self, query: Query, run: Run) {
  found = @archive.search(query, Date.from_day_number(run.0), Date.from_day_number(run.1))
  frames = found.map(frame => @remember(frame))
  @searches.get_or_insert(query, Searched.new()).add(run, frames)
}
