// Changes in the engineering log that are misspelled, or arrive late.
import server/scenarios { CommandResult, FakeResponse, Peers, run_command }
import ../changes { Change }
import ../exposures { Frame }
import ../main { with_tool }
import ../observatory { News, Observatory }
import ../samples { change, frame, hour }
import ./nights { five_seconds, flat, science }
import ./results { files_in, files_of }
import ./rule_files { any_two_flats, flat_rules, rules_of, two_flats }

with scenarios
with Peers = Observatory {}

// ## Kinds that the rules don't list

// The nearest flat is from before E1.
fn stock_cleaned_night(take spoils: List<Text>) {
  frames = [science("s", 0), flat("before", -3), flat("f1", 5), flat("f2", 6)]
  Peers.frames = frames.map(each => five_seconds(each))
  Peers.logs["wfc"] = [Change { id: "E1", start: hour(-2), end: hour(-1), spoils }]
}

test "a change that names a kind with no entry spoils every kind, and the run says so" {
  (spoils, name) = each(("Flat", "Flat"), ("science arc", "arc"))
  stock_cleaned_night(spoils.words().map(word => copy word))
  expected = """
    s  2027-01-05T00:00:00Z
    └─ flat: 2 of 2
       ├─ f1  2027-01-05T05:00:00Z
       └─ f2  2027-01-05T06:00:00Z

    The rules for wfc have no kind "{name}", so a change that spoils it spoils every kind.
    1 image, 0 incomplete. 2 frames, 2 newly downloaded.

    """
  with_tool(rules_of([any_two_flats]), () => {
    expect run_command("s") == CommandResult { stdout: expected }
    expect files_in("calibrations") == files_of(["f1", "f2"])
  })
}

test "a change to a kind that has an entry leaves the other kinds alone" {
  stock_cleaned_night(["science", "arc"])
  expected = """
    s  2027-01-05T00:00:00Z
    └─ flat: 2 of 2
       ├─ before  2027-01-04T21:00:00Z
       └─ f1  2027-01-05T05:00:00Z

    1 image, 0 incomplete. 2 frames, 2 newly downloaded.

    """
  with_tool(rules_of([any_two_flats], other_kinds: ["arc"]), () => {
    expect run_command("s") == CommandResult { stdout: expected }
  })
}

fn warning(instrument: Str, name: Str) -> Text {
  "The rules for {instrument} have no kind \"{name}\", so a change that spoils it spoils every kind.\n"
}

// No change cuts anything off. The image of "uv" needs nothing, so it has no set.
test "each unlisted kind is named once for each instrument with a set, in order and safely" {
  rules = `
    {"wfc": {"science": [{"kind": "flat", "count": 1, "same": [], "max_days": 1}], "flat": []},
     "wfc 2": {"science": [{"kind": "arc", "count": 1, "same": [], "max_days": 1}], "arc": []},
     "uv": {"science": []}}
    `
  Peers.frames = [science("s", 0), flat("gone", 1), flat("f", 2)]
  Peers.frames.extend([science("t", 0), frame("a", "arc", 1)].map(each => Frame {
    ..each,
    instrument: "wfc 2",
  }))

  Peers.frames.push(Frame { ..science("u", 0), instrument: "uv" })
  Peers.bad_data["gone"] = FakeResponse { status: 404 }
  Peers.logs["wfc"] = [
    change("E1", 50, ["\u{e9}", "arc", "flat", "arc lamp", "arc"]),
    change("E2", 60, ["arc", "Z", "\n\u{1b}[2J", ""]),
  ]
  Peers.logs["wfc 2"] = [change("E3", 50, ["flat", "arc", "Z"])]
  Peers.logs["uv"] = [change("E4", 50, ["Z"])]
  names: [Str] = ["", "\u{fffd}\u{fffd}[2J", "Z", "arc", "arc lamp", "\u{e9}"]
  expected = names.map(name => warning("wfc", name)).join("")
    + warning("wfc 2", "Z")
    + warning("wfc 2", "flat")
    + "Left out gone: the archive has no data for it.\n"
    + "3 images, 0 incomplete. 2 frames, 2 newly downloaded.\n"
  with_tool(rules, () => {
    run = run_command("u t s")
    expect run.exit_code == 0 and run.stdout.cut_text("02:00:00Z\n\n").1 == expected
  })
}

// ## Work that's done during a run

// The window is cleaned after the third call, when the log has been read. Then new flats are taken.
test "a frame from after a change that was logged during the run isn't used" {
  Peers.frames = [science("s", 0), flat("f1", -1)]
  work = each(change("E1", 59), change("E1", 59, ["Flat"]))
  Peers.news = News { after: 3, frames: [flat("new", 60)], changes: [("wfc", work)] }
  with_tool(flat_rules, () => {
    expect run_command("s") == CommandResult {
      exit_code: 3,
      stderr: "calframes: E1 was logged during this run, and comes between s and new\n",
    }

    run = run_command("s")
    expect run.exit_code == 1 and run.stdout.contains("cut off by E1")
  })
}

test "a change that's logged during the run doesn't stop it, unless it comes between a pair" {
  Peers.frames = [science("s", 0), flat("f1", -1), flat("f2", -2)]
  work =
    each(("wfc", change("E1", 1)), ("wfc", change("E1", -1, ["dark"])), ("ir", change("E1", -1)))
  Peers.news = News { after: 3, frames: [], changes: [(copy work.0, work.1)] }
  rules = rules_of([two_flats], other_kinds: ["dark"])
  with_tool(rules, () => expect run_command("s").exit_code == 0)
}

test "an unlisted kind is named, even if only one reading of the log has it" {
  Peers.frames = [science("s", 0), flat("f1", -1), flat("f2", -2)]
  Peers.logs["wfc"] = [change("E1", 9, ["first", "both"])]
  changes: List<(Text, Change)> = [("wfc", change("E1", 9, ["both", "added"]))]
  Peers.news = News { after: 3, frames: [], changes, replaces_logs: true }
  with_tool(flat_rules, () => {
    run = run_command("s")
    expect run.exit_code == 0
      and run.stdout.cut_text("\n\n").1
        == ["added", "both", "first"].map(name => warning("wfc", name)).join("")
          + "1 image, 0 incomplete. 2 frames, 2 newly downloaded.\n"
  })
}
