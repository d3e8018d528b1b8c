// The observatory's matching rules: for each instrument, what each kind of exposure needs.
import graph { Graph }
import json
import ./exposures { Frame, Name }
import ./needs { Need }

type NeedsByKind = Map<Name, List<Need>>

// Every kind that's needed has an entry of its own, and no kind ends up needing itself.
pub type Rulebook { instruments: Map<Name, NeedsByKind> }

pub type Problem =
  | malformed(json.Error)
  | undeclared(instrument: Name, kind: Name)
  | circular(instrument: Name, kinds: List<Name>)
  | text_and_number(instrument: Name, kind: Name, setting: Name)

pub fn Problem.message(self) -> Text {
  match self {
    :malformed(e) => if e.path.is_empty() { "{e}" } else { "{e.path}: {e.reason}" }
    :undeclared(instrument, kind) =>
      "{instrument} needs frames of kind {kind}, which has no entry (write [] if it needs nothing)"
    :circular(instrument, kinds) =>
      "the needs of {instrument} go round in a circle: {kinds.join(", ")}"
    :text_and_number(instrument, kind, setting) =>
      "{instrument}.{kind}: {setting} is in same, so it can't be compared as a number too"
  }
}

pub fn parse(source: [u8]) -> Rulebook {
  instruments = json.decode_strict<Map<Name, NeedsByKind>>(source) catch e {
    fail Problem.malformed(e)
  }

  for instrument, needs in instruments {
    check_order(instrument, needs)
    check_settings(instrument, needs)
  }

  Rulebook { instruments }
}

// Fails unless following the needs of any kind comes to an end.
fn check_order(instrument: Name, needs: NeedsByKind) {
  kinds = needs.keys()
  var needed = List<List<Int>>()
  for _, list in needs {
    needed.push(list.map(need => {
      kinds.find(need.kind) else fail Problem.undeclared(instrument, need.kind)
    }))
  }

  _ = Graph.of_lists(needed).reverse_toposort() catch cycle {
    fail Problem.circular(instrument, cycle.nodes.map(node => kinds[node]))
  }
}

// Fails if a need compares a setting both as text and as a number.
fn check_settings(instrument: Name, needs: NeedsByKind) {
  for kind, list in needs {
    for need in list {
      if need.numeric_settings().first_where(name => need.same.has(name)) is some(name) {
        fail Problem.text_and_number(instrument, kind, name)
      }
    }
  }
}

// Whether the instrument's rules have an entry with exactly this name.
pub fn Rulebook.lists(self, instrument: Name, kind: Str) -> Bool {
  @instruments.get(instrument) is some(needs) and needs.has(kind)
}

// Whether any need in its instrument's rules asks for frames of this one's kind.
pub fn Rulebook.asks_for(self, frame: Frame) -> Bool {
  @instruments.get(frame.instrument) is some(needs)
    and needs.any((_, list) => list.any(need => need.kind == frame.kind))
}

// Returns none if the rules don't cover this frame, which isn't the same as needing nothing.
pub fn Rulebook.needs_of(self, frame: Frame) -> read List<Need>? {
  (try @instruments.get(frame.instrument)).get(frame.kind)
}
