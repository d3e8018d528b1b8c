// The trees that a run prints.
import server/scenarios { CommandResult, Peers, run_command }
import ../changes { Change }
import ../exposures { Frame, Settings }
import ../main { with_tool }
import ../observatory { Observatory }
import ../samples { change, frame }
import ./nights { flat, night, science }
import ./rule_files { example_rules, flat_rules }

with scenarios
with Peers = Observatory {}

// ## The tree

test "the frames' own needs are followed, and what's shared is drawn once" {
  Peers.frames = night()
  expected = """
    s1  2027-01-05T02:00:00Z
    ├─ flat: 2 of 2
    │  ├─ f1  2027-01-02T22:00:00Z
    │  │  └─ bias: 2 of 2
    │  │     ├─ b3  2027-01-02T20:00:00Z
    │  │     └─ b4  2027-01-02T19:00:00Z
    │  └─ f2  2027-01-02T21:00:00Z
    │     └─ bias: 2 of 2
    │        ├─ b3  2027-01-02T20:00:00Z
    │        └─ b4  2027-01-02T19:00:00Z
    └─ bias: 2 of 2
       ├─ b1  2027-01-05T00:00:00Z
       └─ b2  2027-01-04T23:00:00Z

    s2  2027-01-05T03:00:00Z
    ├─ flat: 2 of 2
    │  ├─ f1  2027-01-02T22:00:00Z  (see above)
    │  └─ f2  2027-01-02T21:00:00Z  (see above)
    └─ bias: 2 of 2
       ├─ b1  2027-01-05T00:00:00Z
       └─ b2  2027-01-04T23:00:00Z

    2 images, 0 incomplete. 6 frames, 6 newly downloaded.

    """
  with_tool(example_rules, () => {
    expect run_command("s1 s2 s1") == CommandResult { stdout: expected }
  })
}

test "a short set marks everything above it, and names the changes that cut it off" {
  Peers.frames = night()
  Peers.logs["wfc"] = [
    change("E1", -53, ["bias"]),
    Change { ..change("E2", -9, ["bias"]), summary: "\n" },
  ]
  expected = """
    s1  2027-01-05T02:00:00Z  INCOMPLETE
    ├─ flat: 2 of 2
    │  ├─ f1  2027-01-02T22:00:00Z  INCOMPLETE
    │  │  └─ bias: 1 of 2  INCOMPLETE: WHY
    │  │     └─ b3  2027-01-02T20:00:00Z
    │  └─ f2  2027-01-02T21:00:00Z  INCOMPLETE
    │     └─ bias: 1 of 2  INCOMPLETE: WHY
    │        └─ b3  2027-01-02T20:00:00Z
    └─ bias: 2 of 2
       ├─ b1  2027-01-05T00:00:00Z
       └─ b2  2027-01-04T23:00:00Z

    1 image, 1 incomplete. 5 frames, 5 newly downloaded.

    """
  why = "too few within 3 days, others are cut off by E1 (maintenance), E2 (\u{fffd})"
  with_tool(example_rules, () => {
    expect run_command("s1") == CommandResult { exit_code: 1, stdout: expected.replace("WHY", why) }
  })
}

test "an image that can't be matched is incomplete, and the others go on" {
  Peers.frames = [
    frame("arc", "arc", 0),
    Frame { ..science("bare", 0), settings: Settings {} },
    flat("f", 1),
  ]
  expected = """
    unknown  INCOMPLETE: not in the archive

    arc  INCOMPLETE: no rules for arc from wfc

    bare  2027-01-05T00:00:00Z  INCOMPLETE
    └─ flat: 0 of 2  INCOMPLETE: bare has no setting filter

    f  2027-01-05T01:00:00Z

    f was taken as an image, but its kind is flat. To prefer it, write --prefer f.
    4 images, 3 incomplete. 0 frames, 0 newly downloaded.

    """
  with_tool(flat_rules, () => {
    expect run_command("unknown arc bare f") == CommandResult { exit_code: 1, stdout: expected }
  })
}

// ## Several instruments

// Both instruments have a flat on each side of their image, and were cleaned on opposite sides.
test "each image gets its own instrument's frames, rules and log, in either order" {
  rules = `
    {"wfc": {"science": [{"kind": "flat", "count": 1, "same": [], "max_days": 1}], "flat": []},
     "ir cam": {"science": [{"kind": "flat", "count": 2, "same": [], "max_days": 2}], "flat": []}}
    `
  infrared = [science("ir", 0), flat("ir-early", -3), flat("ir-late", 2), flat("ir-far", -40)]
  Peers.frames = [science("w", 0), flat("w-early", -2), flat("w-late", 3)]
  Peers.frames.extend(infrared.map(each => Frame { ..each, instrument: "ir cam" }))
  Peers.logs["wfc"] = [change("E1", -1)]
  Peers.logs["ir cam"] = [change("E2", 1)]
  wide_tree = """
    w  2027-01-05T00:00:00Z
    └─ flat: 1 of 1
       └─ w-late  2027-01-05T03:00:00Z

    """
  infrared_tree = """
    ir  2027-01-05T00:00:00Z
    └─ flat: 2 of 2
       ├─ ir-early  2027-01-04T21:00:00Z
       └─ ir-far  2027-01-03T08:00:00Z

    """
  (images, trees) =
    each(("w ir", "{wide_tree}\n{infrared_tree}"), ("ir w", "{infrared_tree}\n{wide_tree}"))
  with_tool(rules, () => {
    expect run_command(images) == CommandResult {
      stdout: "{trees}\n2 images, 0 incomplete. 3 frames, 3 newly downloaded.\n",
    }
  })
}
