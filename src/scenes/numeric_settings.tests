// Settings that are compared as numbers, by `within` and `at_least`.
import server/scenarios { CommandResult, FakeResponse, Peers, run_command }
import ../changes { Change }
import ../main { with_tool }
import ../observatory { Observatory }
import ../samples { change, hour }
import ./nights { bias, dark, exposure, image_with, stock_timed_night }
import ./results { files_in, files_of, too_many_lost }
import ./rule_files { Rule, rules_of, scaled_darks }

with scenarios
with Peers = Observatory {}

fn stock_cooled_night(image_settings: Str) {
  Peers.frames = [
    image_with(image_settings),
    dark("a", 1, "temp=-100.41"),
    dark("b", 2, "temp=cold"),
    dark("c", 3, ""),
    dark("d", 4, "temp=-99.8"),
    dark("e", 5, "temp=-1.004E+02"),
    dark("f", 6, "temp=-100.1"),
  ]
  Peers.unquote("d", "-99.8")
}

test "the nearest frames within the tolerance are chosen, by one search that doesn't send it" {
  stock_cooled_night("temp=-100.1")
  expected = """
    s  2027-01-05T00:00:00Z
    └─ dark: 2 of 2
       ├─ d  2027-01-05T04:00:00Z
       └─ e  2027-01-05T05:00:00Z

    1 image, 0 incomplete. 2 frames, 2 newly downloaded.

    """
  with_tool(rules_of([Rule { kind: "dark", within: [("temp", "0.3")] }]), () => {
    expect run_command("s") == CommandResult { stdout: expected }
  })

  expect Peers.searches.size == 1 and not Peers.addresses.any(each => each.contains("temp"))
}

// Runs the image `s`, which has to be incomplete, and returns the line of its first set.
fn short_set_line() -> Text {
  run = run_command("s")
  expect run.exit_code == 1
  run.stdout.lines()[1]
}

test "an image with no number for a setting gets an empty set, and no search" {
  stock_cooled_night(each("temp=n/a", "temp=", ""))
  with_tool(rules_of([Rule { kind: "dark", within: [("temp", "0.3")] }]), () => {
    expect short_set_line() == "└─ dark: 0 of 2  INCOMPLETE: s has no number for temp"
  })

  expect Peers.searches == []
}

test "a missing `same` setting is named, or else the first by bytes that has no number" {
  (settings, reason) = each(
    ("", "no setting zone"),
    ("zone=1", "no number for Z"),
    ("zone=1 Z=1", "no number for exptime"),
    ("zone=1 Z=1 exptime=1", "no number for gain"),
    ("zone=1 Z=1 exptime=1 gain=1", "no number for temp"),
  )
  stock_cooled_night(settings)
  within: List<(Text, Text)> = [("temp", "1"), ("Z", "1"), ("gain", "1")]
  with_tool(rules_of([Rule { ..scaled_darks, same: ["zone"], within }]), () => {
    expect short_set_line() == "└─ dark: 0 of 2  INCOMPLETE: s has {reason}"
  })
}

test "a set takes the smallest value that has enough frames, though a larger one's are nearer" {
  stock_timed_night()
  expected = """
    s  2027-01-05T00:00:00Z
    └─ dark: 2 of 2  exptime 300.0 for 120
       ├─ mid1  2027-01-08T00:00:00Z
       └─ mid2  2027-01-09T00:00:00Z

    1 image, 0 incomplete. 2 frames, 2 newly downloaded.

    """
  with_tool(rules_of([scaled_darks]), () => {
    expect run_command("s") == CommandResult { stdout: expected }
    expect files_in("calibrations") == files_of(["mid1", "mid2"])
  })

  expect not Peers.addresses.any(each => each.contains("exptime"))
}

test "a set of the image's own value says nothing of scaling, however that's written" {
  stock_timed_night()
  Peers.frames.push(dark("own2", 144, "exptime=120.0"))
  with_tool(rules_of([scaled_darks]), () => {
    run = run_command("s")
    expect run.exit_code == 0 and run.stdout.lines()[1] == "└─ dark: 2 of 2"
    expect files_in("calibrations") == files_of(["own1", "own2"])
  })
}

test "the dates stop widening at a full set of the image's own value" {
  stock_timed_night()
  Peers.frames.push(dark("own2", 30, "exptime=1.2e2"))
  with_tool(rules_of([scaled_darks]), () => expect run_command("s").exit_code == 0)

  expect Peers.searches.last() == "dark 2027-01-07 2027-01-07"
}

test "the dates stop widening at a full, scaled set only if changes cut off both sides" {
  stock_timed_night()
  (log, last_search) = each(
    ([change("E1", -9), change("E2", 30)], "dark 2027-01-07 2027-01-07"),
    ([change("E1", -9, ["science"]), change("E2", 30)], "dark 2027-01-10 2027-01-12"),
    ([change("E1", 20), change("E2", 30)], "dark 2027-01-10 2027-01-12"),
  )
  Peers.logs["wfc"] = copy log[..]
  with_tool(rules_of([scaled_darks]), () => {
    expect run_command("s").exit_code == 0
    expect files_in("calibrations") == files_of(["long1", "long2"])
  })

  expect Peers.searches.last() == last_search
}

test "copies count once toward a value's frames" {
  stock_timed_night()
  Peers.frames.push(dark("own1+copy", 3, "exptime=120"))
  with_tool(rules_of([scaled_darks]), () => {
    expect run_command("s").exit_code == 0
    expect files_in("calibrations") == files_of(["mid1", "mid2"])
  })
}

test "if no value has enough, the set takes the one with the most, and the smaller in a tie" {
  stock_timed_night()
  with_tool(rules_of([Rule { ..scaled_darks, count: 3 }]), () => {
    expect short_set_line()
      == "└─ dark: 2 of 3  exptime 300.0 for 120  INCOMPLETE: too few within 7 days"
    expect files_in("calibrations") == files_of(["mid1", "mid2"])
  })
}

test "a short set names a change that cut off frames of another value, and a tolerance caps it" {
  stock_timed_night()
  Peers.logs["wfc"] = [Change { id: "E1", start: hour(60), end: hour(61), spoils: ["dark"] }]
  (within, heading, ids) = each<(List<(Text, Text)>, Str, Str)>(
    ([], "2 of 3  exptime 600 for 120", "long1 long2"),
    ([("exptime", "180")], "1 of 3", "own1"),
  )
  with_tool(rules_of([Rule { ..scaled_darks, count: 3, within }]), () => {
    expect short_set_line()
      == "└─ dark: {heading}  INCOMPLETE: too few within 7 days, others are cut off by E1"
    expect files_in("calibrations") == files_of(ids.words().map(id => copy id))
  })
}

test "a change isn't named for cutting off frames whose value isn't allowed" {
  stock_timed_night()
  Peers.logs["wfc"] = [change("E1", 60)]
  with_tool(rules_of([Rule { ..scaled_darks, count: 3, within: [("exptime", "179.9")] }]), () => {
    expect short_set_line() == "└─ dark: 1 of 3  INCOMPLETE: too few within 7 days"
  })
}

test "a lost frame may move the set to another value, and counts toward the limit" {
  stock_timed_night()
  Peers.bad_data["mid2"] = FakeResponse { status: 404 }
  expected = """
    s  2027-01-05T00:00:00Z
    └─ dark: 2 of 2  exptime 600 for 120
       ├─ long1  2027-01-05T01:00:00Z
       └─ long2  2027-01-05T02:00:00Z

    Left out mid2: the archive has no data for it.
    1 image, 0 incomplete. 2 frames, 2 newly downloaded.

    """
  with_tool(rules_of([scaled_darks]), () => {
    expect run_command("s") == CommandResult { stdout: expected }
    expect run_command("s --max-lost 0") == too_many_lost(0)
  })
}

// The set of `s` abandons mid1, which is the only dark with a bias in reach. `t` is then short.
test "an abandoned frame isn't counted, and its own needs aren't met, unless another set has it" {
  stock_timed_night()
  Peers.frames.extend([bias("b", 73), exposure("t", "science", hour(200), "exptime=300")])
  Peers.bad_data["mid2"] = FakeResponse { body: "noise" }
  (images, counts) = each(("s", "2 frames, 2"), ("s t", "4 frames, 4"))
  one_bias = Rule { target: "dark", kind: "bias", count: 1, max_days: 1 }
  with_tool(rules_of([scaled_darks, one_bias]), () => {
    expect run_command(images).stdout.ends_with("incomplete. {counts} newly downloaded.\n")
  })

  expect Peers.downloads.count(id => id == "mid1") == 1
  expect Peers.downloads.has("b") == (images == "s t")
}

test "a short, scaled set names first the change that cut off the nearer frame" {
  Peers.frames = [
    image_with("exptime=120 temp=-100"),
    dark("early", -20, "exptime=300 temp=-100"),
    dark("near", 1, "exptime=300 temp=-100"),
    dark("cold", 2, "exptime=300 temp=-101"),
    dark("late", 10, "exptime=120 temp=-100"),
  ]
  Peers.logs["wfc"] = [
    Change { id: "E1", summary: "repair", start: hour(-3), end: hour(-2) },
    Change { id: "E2", start: hour(5), end: hour(6) },
  ]
  why = "too few within 7 days, others are cut off by E2, E1 (repair)"
  expected = """
    s  2027-01-05T00:00:00Z  INCOMPLETE
    └─ dark: 1 of 3  exptime 300 for 120  INCOMPLETE: {why}
       └─ near  2027-01-05T01:00:00Z

    1 image, 1 incomplete. 1 frame, 1 newly downloaded.

    """
  with_tool(rules_of([Rule { ..scaled_darks, count: 3, within: [("temp", "0.5")] }]), () => {
    expect run_command("s") == CommandResult { exit_code: 1, stdout: expected }
  })
}
