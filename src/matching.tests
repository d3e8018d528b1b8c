import json
import random { Rng }
import ./searched { Searched, day_of }
import ./samples { checksum, change, frame, history, hour, settings }

fn flats(count: Count) -> Need { Need { kind: "flat", count, same: ["filter"], max_days: 3 } }

fn image() -> Frame { frame("image", "science", 0) }

fn flat(id: Str, at: Int) -> Frame { frame(id, "flat", at) }

fn set_of(
  count: Count,
  candidates: [Frame],
  take log: List<Change> = [],
  prefer: Str = "",
) -> FrameSet {
  shared = candidates.map(candidate => Frozen.of(candidate))
  named = shared.filter(candidate => prefer.words().has(candidate.id))
  preferred = Preferences { records: Map.of(named, each => (each.id, each)) }
  need = flats(count)
  criteria = Criteria.new(Frozen.of(image()), need, Frozen.of(history(log)), Frozen.of(preferred))
  criteria.choose_from_all(shared, 3)
}

fn FrameSet.ids(self) -> Text { @frames.map(chosen => "{chosen.id}").join(" ") }

test "the nearest frames are chosen, before or after, and a tie goes by identifier" {
  set = set_of(3, [flat("far", 30), flat("b", -5), flat("near", 2), flat("a", 5)])
  expect set.ids() == "near a b" and set.is_full()
}

test "a set with too few frames isn't full" {
  expect not set_of(1, []).is_full()
  expect not set_of(2, [flat("a", 1)]).is_full()
}

test "the last day is included, and nothing after it" {
  expect set_of(9, [flat("a", -73), flat("b", -72), flat("c", 72), flat("d", 73)]).ids() == "b c"
}

test "a frame has to be good, and of the right kind, instrument and settings" {
  unsuitable = [
    Frame { ..flat("bad", 1), quality: "bad" },
    Frame { ..flat("unchecked", 1), quality: none },
    Frame { ..flat("elsewhere", 1), instrument: "spectrograph" },
    Frame { ..flat("no-filter", 1), settings: settings([]) },
    frame("dark", "dark", 1),
    frame("green", "flat", 1, filter: "g"),
  ]
  prefer = each("", "bad unchecked elsewhere no-filter dark green")
  expect set_of(9, unsuitable, prefer: prefer).ids() == ""
}

test "a setting that the rule doesn't name may differ" {
  binned = Frame { ..flat("a", 1), settings: settings([("filter", "r"), ("binning", "2x2")]) }
  expect set_of(1, [binned]).ids() == "a"
}

test "a setting that both lack isn't a match" {
  bare = Frozen.of(Frame { ..image(), settings: settings([]) })
  need = flats(1)
  criteria = Criteria.new(bare, need, Frozen.of(history([])), Frozen.of(Preferences {}))
  expect not criteria.accepts(Frame { ..flat("a", 1), settings: settings([]) }, 3)
}

test "an exposure that's listed twice, or under two identifiers, counts once" {
  again = Frame { ..flat("a", 1), id: "a-again" }
  expect set_of(3, [flat("a", 1), flat("a", 1), again, flat("b", 2)]).ids() == "a b"
}

test "a farther frame is chosen over one from across a change" {
  set = set_of(2, [flat("before", -2), flat("after", 40)], [change("old", -90), change("wash", -1)])
  expect set.ids() == "after" and set.cut_off_by == [change("wash", -1)]
}

test "only the nearest change on each side is named, though long work may have begun earlier" {
  long = Change { id: "long", start: hour(-50), end: hour(-2) }
  log = [
    change("old", -20),
    long,
    change("dark", -1, ["dark"]),
    change("far", 20),
    change("near", 5),
  ]
  set = set_of(
    9,
    [flat("a", -60), flat("b", -10), flat("c", -1), flat("d", 12), flat("e", 30)],
    log,
  )
  expect set.ids() == "c" and set.cut_off_by == [long, change("near", 5)]
}

test "preferred frames come first, by nearness and then identifier, from any date" {
  flats = [flat("near", 1), flat("next", 2), flat("b", -30), flat("a", 30), flat("old", -90_000)]
  (count, ids) = each((1, "a"), (3, "a b old"), (4, "a b old near"))
  expect set_of(count, flats, prefer: "old b a").ids() == ids
}

test "a preferred frame takes the place of its copies, unless a nearer one is preferred too" {
  flats = [flat("a", 1), flat("a+copy", 99), flat("b", 2)]
  expect set_of(9, flats, prefer: "a+copy").ids() == "a+copy b"
  expect set_of(9, flats, prefer: "a+copy a").ids() == "a b"
}

test "a preferred frame doesn't cross a change, which a short set then names" {
  set = set_of(2, [flat("a", 1), flat("old", -900)], [change("wash", -800)], prefer: "old")
  expect set.ids() == "a" and set.cut_off_by == [change("wash", -800)]
}

test "preferring a frame that's cut off doesn't reorder the changes, or name one for a copy" {
  log = [change("early", -5), change("late", 5)]
  expect set_of(9, [flat("a", -9), flat("b", 20)], log, prefer: "b").cut_off_by == log
  expect set_of(9, [flat("a", 1), flat("a+copy", 20)], log, prefer: "a+copy").cut_off_by == []
}

// ## Shortlists

// The times, checksums and values are few, so ties and copies are common. Some exposures are long.
fn random_dark(edit rng: Rng, id: Str) -> Frame {
  start = hour(6 * (rng.below(31) - 15))
  Frame {
    ..frame(id, "dark", 0),
    start,
    end: start + if rng.below(8) == 0 { 40h } else { 1m },
    settings: settings([("exptime", "{rng.below(5)}"), ("temp", "{rng.below(4)}")]),
    quality: if rng.below(9) == 0 { "bad" } else { "good" },
    sha256: checksum("{rng.below(12)}"),
  }
}

fn random_change(edit rng: Rng, id: Str) -> Change {
  start = hour(3 * (rng.below(31) - 15))
  Change { id, start, end: if rng.below(9) == 0 { none } else { start + 3h * rng.below(3) } }
}

test "a shortlist gives the set that all the frames would, and the same changes if it's short" (
  seed: u64,
) {
  var rng = random.new(seed)
  target = Frozen.of(Frame { ..image(), settings: settings([("exptime", "1"), ("temp", "1")]) })
  for _ in 0..20 {
    darks = List.filled_by(rng.below(80), n => Frozen.of(random_dark(edit rng, "d{n}")))
    log = Frozen.of(history(List.filled_by(rng.below(5), n => random_change(edit rng, "E{n}"))))
    named = darks.filter(_ => rng.below(25) == 0)
    preferred = Frozen.of(Preferences { records: Map.of(named, each => (each.id, each)) })
    lost = darks.filter(_ => rng.below(9) == 0).map(each => each.id)
    var need = Need { kind: "dark", count: 1 + rng.below(6), same: [], max_days: 3 }
    if rng.below(2) == 0 { need.at_least = "exptime" }
    for name in ["exptime", "temp"] {
      if rng.below(3) == 0 { need.within[name] = json.decode<Tolerance>("{rng.below(3)}") }
    }

    // A column may be added before some frames are, or after.
    var known = Searched.new()
    (first, today, last) = (day_of(hour(-99)), day_of(hour(0)), day_of(hour(99)))
    known.add((today + 1, last), darks)
    known.add_columns(need.numeric_settings())
    known.add((first, today), darks)

    window = known.window((first, last))
    criteria = Criteria.new(target, need, log, preferred)
    quick = criteria.choose_from_shortlist(window, 3, id => lost.has(id))
    sound = darks.filter(each => not lost.has(each.id))
    plain = criteria.choose_from_all(sound, 3)
    expect quick.ids() == plain.ids()
    if not plain.is_full() { expect quick.cut_off_by == plain.cut_off_by }
  }
}
