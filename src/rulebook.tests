import ./samples { frame }

const example: [u8] = embed "../example/rules.json"

fn needing(kind: Str) -> Text { `[{"kind":"` + kind + `","count":1,"same":[],"max_days":1}]` }

fn problem(source: Str) -> Text {
  _ = parse(source) catch e { return e.message() }
  "accepted"
}

test "needs are found by instrument and kind" {
  rules = parse(example)
  expect rules.needs_of(frame("a", "science", 0))?.size == 2
  expect rules.needs_of(frame("a", "bias", 0))?.size == 0
  expect rules.needs_of(frame("a", "arc", 0)) is none
  expect rules.needs_of(Frame { ..frame("a", "science", 0), instrument: "other" }) is none
}

test "a kind that's needed has to have an entry" {
  expect problem(`{"wfc":{"flat":[],"science":` + needing("falt") + "\}\}")
    == "wfc needs frames of kind falt, which has no entry (write [] if it needs nothing)"
}

test "a kind can't need itself, even through another" {
  expect problem(`{"wfc":{"flat":` + needing("flat") + "\}\}")
    == "the needs of wfc go round in a circle: flat"
  expect problem(`{"wfc":{"a":` + needing("b") + `,"b":` + needing("a") + "\}\}")
    == "the needs of wfc go round in a circle: a, b"
}

test "every instrument's rules are checked" {
  expect problem(`{"wfc":{"flat":[]},"ir":{"science":` + needing("flat") + "\}\}")
    == "ir needs frames of kind flat, which has no entry (write [] if it needs nothing)"
}

test "a slip in the rules is refused, and not ignored" {
  (right, wrong) = each(
    (`"count": 2`, `"count": 0`),
    (`"max_days": 7`, `"max_days": 0`),
    (`"max_days": 7`, `"max_days": 99999999`),
    (`"same": ["binning"], `, ""),
    (`"max_days": 7`, `"max_days": 7, "min_days": 1`),
    (`"max_days": 7`, `"max_days": 7, "at_least": ["exptime"]`),
    (`"max_days": 7`, `"max_days": 7, "at_least": ""`),
    (`"max_days": 7`, `"max_days": 7, "within": null`),
    (`"max_days": 7`, `"max_days": 7, "within": {"temp": 1, "temp": 2}`),
    (`"bias": []`, `"bias": [], "science": []`),
  )
  expect parse(example.replace(right, wrong)) fails :malformed(_)
}

fn binned_darks(fields: Str) -> Text {
  need = `{"kind":"dark","count":3,"same":["binning"],"max_days":14, ` + fields + " \}"
  `{"wfc":{"dark":[],"science":[` + need + "]\}\}"
}

test "a tolerance is a JSON number from 0 up, in the form that a setting has" {
  good = each("0", "-0.0", "0.5", "5E-01", "1e99", "1234567890123456789012345678901234567890")
  expect problem(binned_darks("\"within\": \{ \"temp\": {good} \}")) == "accepted"
}

test "any other tolerance is refused, with its setting's name" {
  bad = each(
    "-0.5",
    "-1e-99",
    `"0.5"`,
    "null",
    "true",
    "[1]",
    "1e100",
    "1e001",
    "0.{"0".repeat(39)}",
  )
  expect problem(binned_darks("\"within\": \{\"gain\": 0, \"ccd temp\": {bad}\}"))
    .starts_with("wfc.science[0].within.ccd temp: must be a number from 0 up")
}

test "a setting can't be compared both as text and as a number" {
  expect problem(binned_darks(each(`"within": {"temp": 1, "binning": 0}`, `"at_least": "binning"`)))
    == "wfc.science: binning is in same, so it can't be compared as a number too"
}
