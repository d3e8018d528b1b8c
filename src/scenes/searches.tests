// Which searches a run makes, and what they find.
import server/scenarios { Peers, run_command }
import ../exposures { Frame }
import ../main { with_tool }
import ../observatory { Observatory }
import ../samples { frame }
import ./nights { flat, science }
import ./results { files_in, files_of }
import ./rule_files { Rule, flat_rules, rules_of, two_flats }

with scenarios
with Peers = Observatory {}

test "the dates widen until there are enough, and no date is searched twice" {
  Peers.frames = [science("s1", 3), science("s2", 4), flat("f1", -2), flat("f2", -80)]
  with_tool(flat_rules, () => expect run_command("s1 s2").exit_code == 0)

  expect Peers.searches == [
    "flat 2027-01-04 2027-01-06",
    "flat 2027-01-03 2027-01-03",
    "flat 2027-01-07 2027-01-07",
    "flat 2027-01-01 2027-01-02",
    "flat 2027-01-08 2027-01-09",
  ]
}

test "the dates widen no further than the rule allows" {
  Peers.frames = [science("s", 3), flat("f1", -2), flat("f2", 3 + 7 * 24 + 1)]
  with_tool(flat_rules, () => expect run_command("s").exit_code == 1)

  expect Peers.searches.last() == "flat 2027-01-10 2027-01-12"
}

test "a search finds the frames that have all of the settings, however those are spelled" {
  (name, value) =
    each(("read mode", "H\u{3b1} + [N II]"), ("a&b", "50% &page=9"), ("grism", ""), ("a=b", "c"))
  settings = samples.settings([(copy name, copy value), ("filter", "r")])
  matching = [science("s", 3), flat("f1", 1), flat("f2", 2)]
  Peers.frames = matching.map(each => Frame { ..each, settings }) + [flat("nearer", 3)]
  with_tool(rules_of([Rule { ..two_flats, same: [name, "filter"] }]), () => {
    run = run_command("s")
    expect run.exit_code == 0 and not run.stdout.contains("nearer")
  })
}

test "`same` compares the text of a JSON number, and not its value" {
  Peers.frames = [
    frame("s", "science", 0, filter: "1.50"),
    frame("nearer", "flat", 1, filter: "1.5"),
    frame("f1", "flat", 2, filter: "1.50"),
    frame("f2", "flat", 3, filter: "1.50"),
  ]
  Peers.unquote("nearer", "1.5")
  for id in ["s", "f1", "f2"] { Peers.unquote(id, "1.50") }
  Peers.ignores_filters = each(false, true)
  with_tool(flat_rules, () => {
    expect run_command("s").exit_code == 0
    expect files_in("calibrations") == files_of(["f1", "f2"])
  })
}

test "the search stops at the ends of the calendar" {
  year = each(-2027, 7972)
  Peers.frames = [science("s", year * 8765), flat("f", year * 8765 + 1)]
  with_tool(
    rules_of([Rule { ..two_flats, max_days: 3652425 }]),
    () => expect run_command("s").exit_code == 1,
  )
}
