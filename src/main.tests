// These tests run the real main against a fake observatory, on a simulated network and disk.
import server/scenarios { CommandResult, Peers, peer_address, run_command, set_peer, write_file }
import ./exposures { Frame }
import ./observatory { Observatory }
import ./samples { change, frame }

with scenarios
with Peers = Observatory {}

// Science images need two flats and two biases, and each flat needs two biases.
const example_rules: [u8] = embed "../example/rules.json"

// Science images need two flats, which need nothing.
const flat_rules = `
  {"wfc": {
    "science": [{"kind": "flat", "count": 2, "same": ["filter"], "max_days": 7}],
    "flat": []
  }}
  `

fn with_tool(rules: [u8], scene: fn()) {
  variables: [Str] = ["ARCHIVE_URL={peer_address("archive")}", "LOG_URL={peer_address("log")}"]
  scenarios.run(main, autostart: false, settings: variables, files: [("rules.json", rules)], scene)
}

fn science(id: Str, at: Int) -> Frame { frame(id, "science", at) }

fn flat(id: Str, at: Int) -> Frame { frame(id, "flat", at) }

// ## Searching

test "the dates widen until there are enough, and no date is searched twice" {
  Peers.frames = [science("s1", 3), science("s2", 4), flat("f1", -2), flat("f2", -80)]
  with_tool(flat_rules, () => expect run_command("s1 s2").exit_code == 0)

  expect Peers.searches == [
    "flat 2027-01-04 2027-01-06",
    "flat 2027-01-03 2027-01-03",
    "flat 2027-01-07 2027-01-07",
    "flat 2027-01-01 2027-01-02",
    "flat 2027-01-08 2027-01-09",
  ]
}

test "the dates widen no further than the rule allows" {
  Peers.frames = [science("s", 3), flat("f1", -2), flat("f2", 3 + 7 * 24 + 1)]
  with_tool(flat_rules, () => expect run_command("s").exit_code == 1)

  expect Peers.searches.last() == "flat 2027-01-10 2027-01-12"
}

test "the search stops at the ends of the calendar" {
  year = each(-2027, 7972)
  Peers.frames = [science("s", year * 8765), flat("f", year * 8765 + 1)]
  with_tool(flat_rules.replace("7", "40000"), () => expect run_command("s").exit_code == 1)
}

// ## Failures

test "a server that fails stops the run, and nothing is printed" {
  Peers.frames = [science("s", 3), flat("f1", 1), flat("f2", 2)]
  (server, words) = each(("archive", "the archive"), ("log", "the engineering log"))
  with_tool(flat_rules, () => {
    set_peer(server, each(:down, :stall, :drop, :status(500), :status(403)))
    run = run_command("s")
    expect run.exit_code == 3 and run.stdout == ""
    expect run.stderr.contains("calframes: can't ask {words}: ")
  })
}

test "two different records for one identifier stop the run" {
  Peers.frames = [science("s", 3), flat("f", 1), flat("f", 2)]
  with_tool(flat_rules, () => {
    expect run_command("s") == CommandResult {
      exit_code: 3,
      stderr: "calframes: the archive gave two different records for f\n",
    }
  })
}

test "a mistake in the command or the rules exits with 2" {
  with_tool(flat_rules, () => {
    expect run_command("").exit_code == 2
    expect run_command("../s").exit_code == 2
    expect run_command("s --rules other.json") == CommandResult {
      exit_code: 2,
      stderr: "calframes: can't read the rules: \"other.json\": no such file or folder\n",
    }

    write_file("other.json", flat_rules.replace("2", "0"))
    run = run_command("s --rules other.json")
    expect run.exit_code == 2 and run.stderr.contains("wfc.science[0].count")
  })
}

test "both servers have to be named" {
  scenarios.run(
    main,
    autostart: false,
    settings: ["ARCHIVE_URL=http://archive.example"],
    files: [("rules.json", example_rules)],
    () => {
      expect run_command("s")
        == CommandResult { exit_code: 2, stderr: "calframes: LOG_URL isn't set\n" }
    },
  )
}
