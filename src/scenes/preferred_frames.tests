// Frames that are named with --prefer, and images that may have been meant to be.
import server/scenarios { CommandResult, FakeResponse, Peers, run_command }
import ../main { with_tool }
import ../observatory { News, Observatory }
import ../samples { change }
import ./nights { dark, stock_hazy_night, stock_timed_night }
import ./results { files_in, files_of, too_many_lost }
import ./rule_files { Rule, flat_rules, rules_of, scaled_darks, two_flats }

with scenarios
with Peers = Observatory {}

const one_bias_for_a_flat = Rule { target: "flat", kind: "bias", count: 1, max_days: 1 }

test "each preferred frame that's in no set is named once, in the order given, even if it's an image" {
  stock_hazy_night()
  expected = """
    s  2027-01-05T00:00:00Z
    └─ flat: 2 of 2
       ├─ a  2027-01-05T01:00:00Z
       └─ b  2027-01-05T02:00:00Z

    g  2027-01-05T03:00:00Z

    Preferred frame x wasn't used.
    Preferred frame nobody wasn't used.
    Preferred frame s wasn't used.
    Preferred frame g wasn't used.
    2 images, 0 incomplete. 2 frames, 2 newly downloaded.

    """
  with_tool(rules_of([two_flats], other_kinds: ["bias"]), () => {
    expect run_command(
      "--prefer x --prefer nobody --prefer a --prefer s --prefer g --prefer x --max-lost 0 s g"
    ) == CommandResult { stdout: expected }
  })
}

test "a preferred frame goes ahead of nearer ones, even from beyond the rule's days" {
  stock_hazy_night()
  expected = """
    s  2027-01-05T00:00:00Z
    └─ flat: 2 of 2
       ├─ d  2027-01-15T00:00:00Z
       └─ a  2027-01-05T01:00:00Z

    1 image, 0 incomplete. 2 frames, 2 newly downloaded.

    """
  with_tool(flat_rules, () => {
    expect run_command("--prefer d s") == CommandResult { stdout: expected }
    expect files_in("calibrations") == files_of(["a", "d"])
  })

  expect Peers.searches == ["flat 2027-01-04 2027-01-06"]
}

test "if more frames are preferred than a set has room for, it takes the nearest" {
  stock_hazy_night()
  expected = """
    s  2027-01-05T00:00:00Z
    └─ flat: 2 of 2
       ├─ b  2027-01-05T02:00:00Z
       └─ c  2027-01-08T00:00:00Z

    Preferred frame d wasn't used.
    1 image, 0 incomplete. 2 frames, 2 newly downloaded.

    """
  with_tool(flat_rules, () => {
    expect run_command("--prefer d --prefer c --prefer b s") == CommandResult { stdout: expected }
    expect files_in("calibrations") == files_of(["b", "c"])
  })
}

test "a preferred frame that's lost counts toward the limit, and an unknown one doesn't" {
  stock_hazy_night()
  Peers.bad_data["c"] = FakeResponse { status: 404 }
  expected = """
    s  2027-01-05T00:00:00Z
    └─ flat: 2 of 2
       ├─ a  2027-01-05T01:00:00Z
       └─ b  2027-01-05T02:00:00Z

    Left out c: the archive has no data for it.
    Preferred frame nobody wasn't used.
    Preferred frame g wasn't used.
    Preferred frame c wasn't used.
    1 image, 0 incomplete. 2 frames, 2 newly downloaded.

    """
  with_tool(flat_rules, () => {
    expect run_command("--max-lost 1 --prefer nobody --prefer g --prefer c --prefer g s")
      == CommandResult { stdout: expected }
    expect run_command("--max-lost 0 --prefer c s") == too_many_lost(0)
  })
}

test "a preferred frame goes into each set that it matches, at any depth" {
  stock_hazy_night()
  expected = """
    s  2027-01-05T00:00:00Z
    └─ flat: 2 of 2
       ├─ a  2027-01-05T01:00:00Z
       │  └─ bias: 1 of 1
       │     └─ y  2027-01-05T05:00:00Z
       └─ b  2027-01-05T02:00:00Z
          └─ bias: 1 of 1
             └─ y  2027-01-05T05:00:00Z

    1 image, 0 incomplete. 3 frames, 3 newly downloaded.

    """
  with_tool(rules_of([two_flats, one_bias_for_a_flat]), () => {
    expect run_command("--prefer y s") == CommandResult { stdout: expected }
  })
}

test "a preferred frame isn't used across a change, even one that's logged during the run" {
  stock_hazy_night()
  Peers.news = News { after: 3, frames: [], changes: [("wfc", change("E1", 9 * 24))] }
  with_tool(flat_rules, () => {
    expect run_command("--prefer d s") == CommandResult {
      exit_code: 3,
      stderr: "calframes: E1 was logged during this run, and comes between s and d\n",
    }

    run = run_command("--prefer d s")
    expect run.exit_code == 0 and not run.stdout.contains("─ d")
    expect run.stdout.contains("Preferred frame d wasn't used.")
  })
}

test "a preferred frame counts toward its value from any date, but doesn't choose the value" {
  stock_timed_night()
  Peers.frames.extend([dark("own2", 900, "exptime=120"), dark("lone", 900, "exptime=200")])
  (id, heading, ids, is_used) = each(
    ("own2", "2 of 2", "own1 own2", true),
    ("mid2", "2 of 2  exptime 300 for 120", "mid1 mid2", true),
    ("lone", "2 of 2  exptime 300.0 for 120", "mid1 mid2", false),
    ("long1", "2 of 2  exptime 300.0 for 120", "mid1 mid2", false),
    ("short1", "2 of 2  exptime 300.0 for 120", "mid1 mid2", false),
  )
  with_tool(rules_of([scaled_darks]), () => {
    run = run_command("--prefer {id} s")
    expect run.exit_code == 0 and run.stdout.lines()[1] == "└─ dark: {heading}"
    expect run.stdout.contains("Preferred frame {id} wasn't used.") != is_used
    expect files_in("calibrations") == files_of(ids.words().map(word => copy word))
  })
}

test "a preferred frame that was only fetched for an abandoned value wasn't used" {
  stock_timed_night()
  Peers.bad_data["mid2"] = FakeResponse { status: 404 }
  with_tool(rules_of([scaled_darks]), () => {
    expect run_command("--prefer mid1 s").stdout.contains("Preferred frame mid1 wasn't used.")
    expect files_in("calibrations") == files_of(["long1", "long2", "mid1"])
  })
}

fn reminder(id: Str, kind: Str) -> Text {
  "{id} was taken as an image, but its kind is {kind}. To prefer it, write --prefer {id}.\n"
}

test "a flat that's named as an image gets a line, since a --prefer may have been forgotten" {
  stock_hazy_night()
  expected = """
    d  2027-01-15T00:00:00Z

    s  2027-01-05T00:00:00Z
    └─ flat: 2 of 2
       ├─ c  2027-01-08T00:00:00Z
       └─ a  2027-01-05T01:00:00Z

    Preferred frame nobody wasn't used.
    d was taken as an image, but its kind is flat. To prefer it, write --prefer d.
    2 images, 0 incomplete. 2 frames, 2 newly downloaded.

    """
  with_tool(flat_rules, () => {
    expect run_command("--prefer nobody --prefer c d s d") == CommandResult { stdout: expected }
    expect files_in("calibrations") == files_of(["a", "c"])
  })
}

test "an image gets no such line if it's preferred too, or if no need asks for its kind" {
  stock_hazy_night()
  with_tool(rules_of([two_flats], other_kinds: ["bias"]), () => {
    run = run_command(each("--prefer d d s", "--prefer g g", "x s"))
    expect run.exit_code == 0 and not run.stdout.contains("taken as an image")
  })
}

test "those lines are in the order given, and an image's own needs are still met" {
  stock_hazy_night()
  with_tool(rules_of([two_flats, one_bias_for_a_flat]), () => {
    run = run_command("y b a y")
    expect run.exit_code == 0 and files_in("calibrations") == files_of(["x"])
    expect run.stdout.ends_with(
      "\n\n{reminder("y", "bias")}{reminder("b", "flat")}{reminder("a", "flat")}"
        + "3 images, 0 incomplete. 1 frame, 1 newly downloaded.\n"
    )
  })
}
