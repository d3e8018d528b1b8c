// Searches the archive for each set, widening the dates until it has enough. It remembers what the
// servers said, since the images of one night ask nearly the same questions.
import time { Date, DayNumber }
import ./archive { Archive, Listing, Query, is_never_withheld }
import ./engineering_log { EngineeringLog, History, UnlistedKind }
import ./exposures { Frame, Id, Name, Value }
import ./matching { Criteria, FrameSet }
import ./needs { Days, Need }
import ./preferences { Preferences }
import ./searched { Run, Searched, has_day, day_of, gaps, has_column, includes, lists }

pub type Finder {
  archive: read Archive,
  pub readonly log: read EngineeringLog,
  pub readonly preferred: Frozen<Preferences>,
  histories: Map<Name, Frozen<History>> = Map(),
  records: Map<Id, Frozen<Frame>> = Map(),
  searches: Map<Query, Searched> = Map(),
  pub readonly listings: ProofOnly<List<Listing>> = proof_only([]),  // Every search so far.
}
  claim every instrument, history in @histories { history.instrument == instrument }
  claim every id, frame in @records { frame.id == id }
  claim every _, known in @searches {
    every row in known.rows { is_recorded(row.frame.value, @records) }
  }
  claim every id, frame in @preferred.records {
    frame.id == id and is_recorded(frame.value, @records)
  }
  claim every method { identical(@preferred, old @preferred) }
  claim every method { (old @listings).is_prefix_of(@listings) }
  // **A server's failure is always passed on.**
  claim every method {
    if succeeds {
      Archive.find never failed
        and Archive.search never failed
        and EngineeringLog.history never failed
    }
  }
  // No good frame is missing from the days that count as searched.
  claim every query, known in @searches {
    every frame: Frame {
      if is_never_withheld(@listings, frame)
          and query.matches(frame)
          and frame.quality == "good"
          and has_day(known.runs, day_of(frame.start)) {
        lists(known.rows, frame)
      }
    }
  }

spec fn is_recorded(frame: Frame, records: Map<Id, Frozen<Frame>>) -> Bool {
  records.get(frame.id) is some(record) and record.sha256 == frame.sha256
}

spec fn is_searched(searches: Map<Query, Searched>, query: Query, day: Int) -> Bool {
  searches.get(query) is some(known) and has_day(known.runs, day)
}

// Whether the archive has said that it has no such exposure.
spec fn is_unknown(id: Id) -> Bool {
  any Archive.find(_, asked) returned found { asked == id and found is none }
}

// The archive gave two different records for one identifier, so neither can be trusted.
pub data ConflictingRecords { id: Id }

// Looks up the preferred frames, since they may be from dates that no search covers.
pub fn Finder.new(archive: Archive, log: EngineeringLog, preferred: [Id]) -> Finder {
  claim if succeeds { Archive.find never failed }

  // **The preferred frames are just those that were named, and that the archive has.**
  claim if succeeds {
    every id, _ in result.preferred.records { preferred.has(id) }
  }

  claim if succeeds {
    every id in preferred { result.preferred.records.has(id) or is_unknown(id) }
  }

  claim if succeeds {
    every id: Id { result.preferred.named.has(id) == preferred.has(id) }
  }

  var records = Map<Id, Frozen<Frame>>()
  named = Set.of(preferred)
  ids = named.keys()
  for done, id in ids {
    invariant every key in ids[..done] { records.has(key) or is_unknown(key) }

    if archive.find(id) is some(frame) { records[id] = Frozen.of(frame) }
  }

  Finder { archive, log, preferred: Frozen.of(Preferences { named, records }), records }
}

// Returns none if the archive has no such exposure.
pub fn Finder.exposure(edit self, id: Id) -> Frozen<Frame>? {
  if @records.get(id) is some(known) { return known }
  @remember(try @archive.find(id))
}

// Looks within 1, 2, 4 … days of the target, and stops when no farther frame could change the set.
pub fn Finder.best_set(
  edit self,
  target: Frozen<Frame>,
  need: Need,
  is_lost: fn(Id) -> Bool,
) -> FrameSet {
  claim if succeeds {
    identical(result.target, target)
      and identical(result.need, need)
      and identical(result.preferred, @preferred)
  }

  claim if succeeds {
    every frame in result.frames { not is_lost(frame.id) }
  }

  // **No usable frame in the whole archive is passed over** for one that ranks lower, or for none.
  claim if succeeds {
    every frame: Frame {
      if is_never_withheld(@listings, frame) and result.can_use(frame) and not is_lost(frame.id) {
        result.is_as_good_as(frame)
      }
    }
  }

  // **No other value in the whole archive would give a fuller set,** or be smaller and as full.
  claim if succeeds {
    every rival: List<Frame> {
      if result.has_rival(rival) and every frame in rival {
        is_never_withheld(@listings, frame) and not is_lost(frame.id)
      } {
        result.holds_against(rival)
      }
    }
  }

  log = @history(target.instrument)
  criteria = Criteria.new(target, need, log, @preferred)
  query = query_for(target.value, need) else return criteria.empty_set()
  numeric_settings = need.numeric_settings()
  var days: Days = 1
  loop {
    dates = dates_within(days, target.start)
    @gather(query, dates, numeric_settings)
    known = @searches.get(query) else panic("it was just searched")
    window = known.window(dates)

    // The window has every frame that's within these days,
    prove every frame: Frame {
      if is_never_withheld(@listings, frame) and criteria.allows(frame, days) {
        matching.is_on_offer(window, @preferred.value, frame)
      }
    }

    prove every row in window.rows { is_recorded(row.frame.value, @records) }
    set = criteria.choose_from_shortlist(window, days, is_lost)

    // and any other ranks below all those in a full set.
    prove every frame: Frame {
      if set.is_full() and set.can_use(frame) and not criteria.allows(frame, days) {
        set.is_as_good_as(frame)
      }
    }

    if set.is_settled(days) or days == need.max_days { return set }
    days = widen(days, need.max_days, target.start, known.runs)
  }
}

// Returns how many days to look within next. Doubling them avoids asking the archive for dates that
// the set turns out not to need. But once all its dates have been searched there's no call left to
// avoid, and each step would only choose the set again, so it goes straight to the last.
fn widen(days: Days, max_days: Days, around: Moment, searched: [Run]) -> Days {
  is_all_searched = gaps(searched, dates_within(max_days, around)).is_empty()
  if is_all_searched { max_days } else { min(days * 2, max_days) }
}

fn dates_within(days: Days, around: Moment) -> Run {
  claim every moment: Moment {
    if (moment - around).abs() <= 24h * days { result.0 <= day_of(moment) <= result.1 }
  }

  (day_of(around - 24h * days), day_of(around + 24h * days))
}

// Returns none if the target lacks a setting or a number that has to match, since then no frame
// can.
fn query_for(target: Frame, need: Need) -> Query? {
  claim every frame: Frame {
    if matching.matches(need, target, frame) { result is some(query) and query.matches(frame) }
  }

  claim if result is not none {
    every name in need.numeric_settings() { target.number(name) is not none }
  }

  if need.missing_number(target) is not none { return none }

  var settings = List<(Text, Value)>()
  for name in need.same { settings.push((name, try target.settings.get(name))) }
  Query { instrument: target.instrument, kind: need.kind, settings }
}

// Returns those of every log that a set has needed.
pub fn Finder.unlisted_kinds(self) -> Set<UnlistedKind> {
  var kinds = Set<UnlistedKind>()
  for _, history in @histories { kinds.add_all(history.unlisted_kinds) }
  kinds
}

fn Finder.history(edit self, instrument: Name) -> Frozen<History> {
  claim if succeeds { result.instrument == instrument }

  if @histories.get(instrument) is some(known) { return known }
  history = Frozen.of(@log.history(instrument))
  @histories[instrument] = history
  history
}

fn Finder.remember(edit self, take frame: Frame) -> Frozen<Frame> {
  claim if succeeds { result.value == frame }
  claim if succeeds { is_recorded(result.value, @records) }
  claim every _, before in old @records { is_recorded(before.value, @records) }

  known = @records.get_or_insert_by(frame.id, () => Frozen.of(frame))
  if known.value != frame { fail ConflictingRecords { id: frame.id } }
  known
}

// Gets all that choosing a set from these days needs. It searches those that haven't been searched
// yet, and has the frames' numbers read for these settings.
fn Finder.gather(edit self, query: Query, wanted: Run, numeric_settings: [Name]) {
  claim if succeeds {
    @searches.get(query) is some(known)
      and every name in numeric_settings { has_column(known.columns, name) }
  }

  claim if succeeds {
    every day in wanted.0..=wanted.1 { is_searched(@searches, query, day) }
  }

  missing = if @searches.get(query) is some(known) { gaps(known.runs, wanted) } else { [wanted] }
  for done, run in missing {
    invariant every day in wanted.0..=wanted.1 {
      is_searched(@searches, query, day) or has_day(missing[done..], day)
    }

    @search(query, run)
  }

  edit known = @searches.get(query) else panic("it has been searched")
  known.add_columns(numeric_settings)
}

fn Finder.search(edit self, query: Query, run: Run) {
  claim if succeeds {
    every day: DayNumber {
      if run.0 <= day <= run.1 or is_searched(old @searches, query, day) {
        is_searched(@searches, query, day)
      }
    }
  }

  listing = @archive.search(query, Date.from_day_number(run.0), Date.from_day_number(run.1))
  frames = listing.frames.map(frame => @remember(frame))
  prove every frame in frames { is_recorded(frame.value, @records) }
  prove listing.first.day_number() == run.0 and listing.last.day_number() == run.1
  prove every frame in listing.frames { includes(frames, frame) }
  prove every frame: Frame {
    if listing.frames.has(frame) { includes(frames, frame) }
  } by {
    equal_record_is_included(frames, listing.frames, frame)
  }

  prove every frame: Frame {
    if is_never_withheld(@listings + [listing], frame) { is_never_withheld(@listings, frame) }
  }

  prove every frame: Frame {
    if is_never_withheld(@listings + [listing], frame)
        and query.matches(frame)
        and run.0 <= day_of(frame.start) <= run.1 {
      includes(frames, frame)
    }
  }

  @searches.get_or_insert(query, Searched.new()).add(run, frames)
  @listings = proof_only(@listings + [listing])
}

// Two equal records may have their settings in different orders, so this takes a step.
proof fn equal_record_is_included(frames: [Frozen<Frame>], listed: [Frame], frame: Frame) {
  require every each in listed { includes(frames, each) }
  claim if listed.has(frame) { includes(frames, frame) }
}
