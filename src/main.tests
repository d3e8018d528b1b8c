// These tests, and those in scenes/, run the real main against a fake observatory, on a simulated
// network and disk. The ones here are of what's refused before any server is called.
import server/scenarios { CommandResult, Peers, peer_address, run_command, write_file }
import ./observatory { Observatory }
import ./scenes/rule_files { Rule, any_two_flats, example_rules, flat_rules, rules_of, two_flats }

with scenarios
with Peers = Observatory {}

// Runs the scene with these rules, and with the fake observatory at both addresses.
pub fn with_tool(rules: [u8], scene: fn()) {
  variables: [Str] = ["ARCHIVE_URL={peer_address("archive")}", "LOG_URL={peer_address("log")}"]
  scenarios.run(main, autostart: false, settings: variables, files: [("rules.json", rules)], scene)
}

// Runs the command with neither address set. It has to exit with 2, and say these words.
fn expect_refusal(rules: Str, command: Str, words: Str) {
  scenarios.run(main, autostart: false, files: [("rules.json", rules.bytes)], () => {
    run = run_command(command)
    expect (run.exit_code, run.stdout) == (2, "") and run.stderr.contains(words)
  })
}

test "a mistake in the command or the rules exits with 2" {
  with_tool(flat_rules, () => {
    expect run_command("").exit_code == 2
    expect run_command("../s").exit_code == 2
    expect run_command("s --rules other.json") == CommandResult {
      exit_code: 2,
      stderr: "calframes: can't read the rules: \"other.json\": no such file or folder\n",
    }

    write_file("other.json", rules_of([Rule { ..two_flats, count: 0 }]))
    run = run_command("s --rules other.json")
    expect run.exit_code == 2 and run.stderr.contains("wfc.science[0].count")
  })
}

// Neither address is set, so identifiers that are accepted get as far as that.
test "--prefer takes an identifier, any number of times" {
  (command, words) = each(
    ("--prefer d s", "ARCHIVE_URL"),
    ("--prefer c d s d", "ARCHIVE_URL"),
    ("--prefer d --max-lost 0 --prefer WFC.2027-01-04T22:10:00 --prefer d s", "ARCHIVE_URL"),
    ("--prefer ../d s", "--prefer"),
    ("s --prefer", "--prefer"),
    ("s --prefer=", "--prefer"),
    ("--prefer --max-lost 0 s", "--prefer"),
  )
  expect_refusal(flat_rules, command, words)
}

// Neither address is set, so a limit that's accepted gets as far as that.
test "the limit on lost frames is any whole number from 0 up" {
  (limit, words) = each(
    ("-1", "--max-lost"),
    ("2.5", "--max-lost"),
    ("1e3", "--max-lost"),
    ("many", "--max-lost"),
    ("0", "ARCHIVE_URL"),
    ("1000000", "ARCHIVE_URL"),
    ("100000000000000000000", "ARCHIVE_URL"),
  )
  rules = rules_of([any_two_flats], other_kinds: ["arc"])
  expect_refusal(rules, "--max-lost {limit} s", words)
}

// Neither address is set, so rules that are accepted get as far as that.
test "a wrong rule about a number exits with 2, and names the setting" {
  (fields, words) = each(
    (
      `"same": ["binning"], "within": {"ccdtemp": 0.5, "exptime": 180, "gain": 0}, "at_least": "exptime"`,
      "ARCHIVE_URL",
    ),
    (`"same": ["binning", "exptime"], "at_least": "exptime"`, "exptime"),
    (`"same": ["binning"], "within": {"ccdtemp": -0.5}`, "ccdtemp"),
    (`"same": ["binning"], "within": {"ccdtemp": "0.5"}`, "ccdtemp"),
    (`"same": ["filter"], "within": {"moon": true}`, "moon"),
    (`"same": ["filter"], "within": {"moon": null}`, "moon"),
    (`"same": ["filter", true]`, "same"),
  )
  need = `{"kind": "dark", "count": 3, "max_days": 14, ` + fields + "\}"
  rules = `{"wfc": {"dark": [], "science": [` + need + "]\}\}"
  expect_refusal(rules, "s", words)
}

test "a slip in any instrument's rules exits with 2, and is named" {
  circular = rules_of([
    any_two_flats,
    Rule { target: "flat", kind: "dark" },
    Rule { target: "dark", kind: "flat" },
  ])
  misspelled = `
    {"wfc": {"science": [{"kind": "flat", "count": 2, "same": [], "max_days": 7}], "flat": []},
     "ir": {"science": [{"kind": "falt", "count": 2, "same": [], "max_days": 7}], "flat": []}}
    `
  unknown_field = `
    {"wfc": {"science": [{"kind": "flat", "count": 2, "same": [], "max_days": 7, "min_days": 1}],
             "flat": []}}
    `
  (rules, words) = each((circular, "circle"), (misspelled, "falt"), (unknown_field, "min_days"))
  expect_refusal(rules, "s", words)
}

test "--rules is read in place of rules.json" {
  files: [(Str, [u8])] = [
    ("rules.json", "not JSON".bytes),
    ("night/wfc.json", rules_of([any_two_flats]).bytes),
  ]
  scenarios.run(main, autostart: false, files: files, () => {
    run = run_command("--rules night/wfc.json s")
    expect (run.exit_code, run.stdout) == (2, "") and run.stderr.contains("ARCHIVE_URL")
  })
}

test "a preferred frame doesn't stand in for an image" {
  expect_refusal(rules_of([any_two_flats]), "--prefer d", "IMAGE")
}

test "both servers have to be named" {
  scenarios.run(
    main,
    autostart: false,
    settings: ["ARCHIVE_URL=http://archive.example"],
    files: [("rules.json", example_rules)],
    () => {
      expect run_command("s")
        == CommandResult { exit_code: 2, stderr: "calframes: LOG_URL isn't set\n" }
    },
  )
}
