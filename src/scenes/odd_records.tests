// Records and changes whose JSON is unusual, or malformed.
import time
import server/scenarios { CommandResult, FakeResponse, Peers, run_command }
import ../changes { Change }
import ../exposures { Frame }
import ../main { with_tool }
import ../observatory { Observatory }
import ../samples { checksum, hour, pixels }
import ./nights { exposure, stock_hazy_night }
import ./rule_files { Rule, flat_rules, rules_of, two_flats }

with scenarios
with Peers = Observatory {}

// The settings come from FITS headers, and the log is typed by hand.
fn stock_odd_night() {
  Peers.frames = [
    exposure("s", "science", hour(0), "filter=r moon=true"),
    exposure("a", "flat", hour(1), "filter=r moon=null"),
    exposure("b", "flat", hour(2), "filter=r moon=[1]"),
    exposure("c", "flat", hour(72), "filter=r moon=true"),
    exposure("d", "flat", hour(240), "filter=r"),
    Frame { ..exposure("flat-z", "flat", hour(3), "filter=r moon=false"), quality: "bad" },
  ]
  Peers.unquote("s", "true")
  Peers.unquote("a", "null")
  Peers.unquote("b", "[1]")
  Peers.unquote("flat-z", "false")

  start = time.parse("2017-01-04T14:00:00Z") else panic("it's a time")
  Peers.logs["wfc"] = [Change { id: "E1", summary: "null", start, end: start + 2h }]
  Peers.unquote("E1", "null")
}

test "flags, blanks and lists in settings, and a null summary, don't stop a run" {
  stock_odd_night()
  expected = """
    s  2027-01-05T00:00:00Z
    └─ flat: 2 of 2
       ├─ a  2027-01-05T01:00:00Z
       └─ b  2027-01-05T02:00:00Z

    1 image, 0 incomplete. 2 frames, 2 newly downloaded.

    """
  with_tool(flat_rules, () => expect run_command("s") == CommandResult { stdout: expected })
}

test "a flag counts as its text, in matching and in searches" {
  stock_odd_night()
  Peers.ignores_filters = each(false, true)
  expected = """
    s  2027-01-05T00:00:00Z  INCOMPLETE
    └─ flat: 1 of 2  INCOMPLETE: too few within 7 days
       └─ c  2027-01-08T00:00:00Z

    1 image, 1 incomplete. 1 frame, 1 newly downloaded.

    """
  with_tool(rules_of([Rule { ..two_flats, same: ["filter", "moon"] }]), () => {
    expect run_command("s") == CommandResult { exit_code: 1, stdout: expected }
  })

  expect Peers.addresses.any(each => each.ends_with("&setting=moon%3Dtrue"))
}

test "a malformed frame or change stops the run, and the message says which" {
  stock_odd_night()
  (id, from, to) = each(("E1", "T16:00", "T13:00"), ("flat-z", checksum(pixels("flat-z")), "abc"))
  Peers.edit_json(id, from, to)
  with_tool(flat_rules, () => {
    run = run_command("s")
    expect (run.exit_code, run.stdout) == (3, "") and run.stderr.contains(id)
  })
}

test "a null list of changes stops the run, with no advice for a programmer" {
  stock_hazy_night()
  Peers.bad_answers["/changes?instrument=wfc"] = FakeResponse { body: `{"changes":null}` }
  with_tool(flat_rules, () => {
    expect run_command("s") == CommandResult {
      exit_code: 3,
      stderr: "calframes: can't ask the engineering log: its answer is malformed: changes: is null\n",
    }
  })
}
