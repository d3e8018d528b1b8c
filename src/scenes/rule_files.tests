// The text of rules.json, for tests. It's written without the program's types, which read it.
import json

// Science images need two flats and two biases, and each flat needs two biases.
pub const example_rules: [u8] = embed "../../example/rules.json"

// An exposure of the kind `target` needs frames of `kind`.
pub data Rule {
  target: Text = "science",
  kind: Text,
  count: Int = 2,
  same: List<Text> = [],
  max_days: Int = 7,
  within: List<(Text, Text)> = [],  // Each tolerance is JSON.
  at_least: Text? = none,
}

pub const two_flats = Rule { kind: "flat", same: ["filter"] }
pub const any_two_flats = Rule { kind: "flat" }
pub const scaled_darks = Rule { kind: "dark", at_least: "exptime" }

pub const flat_rules = rules_of([two_flats])

// The rules of wfc. Every kind that they name gets an entry, and so do the `other_kinds`.
pub fn rules_of(rules: [Rule], other_kinds: [Text] = []) -> Text {
  var needs = Map<Text, List<Text>>()
  for rule in rules {
    needs.get_or_insert(rule.target, []).push(rule.json())
    _ = needs.get_or_insert(rule.kind, [])
  }

  for kind in other_kinds { needs[kind] = [] }
  object([("wfc", object(needs.map((kind, list) => (kind, "[{list.join(", ")}]"))))])
}

fn Rule.json(self) -> Text {
  var members: List<(Text, Text)> = [
    ("kind", json.quote(@kind)),
    ("count", "{@count}"),
    ("same", json.encode(@same)),
    ("max_days", "{@max_days}"),
  ]
  if not @within.is_empty() { members.push(("within", object(@within))) }
  if @at_least is some(name) { members.push(("at_least", json.quote(name))) }
  object(members)
}

// Each member is a name and its JSON.
fn object(members: [(Text, Text)]) -> Text {
  "\{{members.map(((name, value)) => "{json.quote(name)}: {value}").join(", ")}\}"
}

expect rules_of([any_two_flats], other_kinds: ["arc"])
  == `{"wfc": {"science": [{"kind": "flat", "count": 2, "same": [], "max_days": 7}], "flat": [], "arc": []}}`
