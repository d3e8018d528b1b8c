// What an exposure needs, according to one of the observatory's rules.
import json { Json }
import ./exposures { Frame, Name }
import ./numbers { Number, Tolerance }

pub type Count = Int where it >= 1

// No two dates with four-digit years are further apart than this.
pub type Days = Int where 1 <= it <= 3_652_425

// One of the observatory's rules, such as "five flats with the same filter, from within a week".
pub data Need {
  kind: Name,
  count: Count,
  same: List<Name>,
  max_days: Days,
  within: Map<Name, Tolerance> = Map(),
  at_least: Name? = none,
}

pub Need is Json

// The settings that are compared as numbers.
pub fn Need.numeric_settings(self) -> List<Name> {
  claim every name: Name { result.has(name) == (@within.has(name) or @at_least == name) }

  var names = @within.keys()
  if @at_least is some(name) { names.push(name) }
  names
}

// Returns the first of those, by bytes, that `target` has no number for.
pub fn Need.missing_number(self, target: Frame) -> Name? {
  claim (result is none) == every name in @numeric_settings() { target.number(name) is not none }

  @numeric_settings().filter(name => target.number(name) is none).min()
}

// Returns the frame's value of the `at_least` setting, if there is one.
pub fn Need.value_of(self, frame: Frame) -> Number? { frame.number(try @at_least) }

// Whether the frame matches in all but its numbers.
pub fn Need.is_like(self, target: Frame, frame: Frame) -> Bool {
  if frame.quality != "good" { return false }
  if frame.kind != @kind or frame.instrument != target.instrument { return false }
  @same.all(name => target.settings.get(name) is some(value) and frame.settings.get(name) == value)
}
