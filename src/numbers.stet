// The numbers that settings can be, which compare exactly, as decimals.
import big { Integer }
import json { RawJson }

const max_size = 40
const max_exponent = 99

// No number has as many decimal places as this.
const places = max_size + max_exponent

const powers_of_ten = List.filled_by(places + max_exponent + 1, n => Integer.from_int(10).pow(n))

// Each is a whole count of the last place, so `==` compares values, however they were written.
pub type Number { units: Integer }

pub const zero = Number { units: Integer.from_int(0) }

pub spec fn Number.exact(self) -> Int { @units.value() }

pub proof fn equals_by_value(a: Number, b: Number) {
  about a.exact(), b.exact()
  claim (a == b) == (a.exact() == b.exact())

  a.units.equals_by_value(b.units)
}

// Returns none unless all of `text` is a number, such as 300, +0.5 or -1.004E+02.
pub fn read(text: Str) -> Number? {
  if text.size > max_size { return none }

  (mantissa, exponent) = if text.has('E') { text.cut('E') } else { text.cut('e') }
  (whole, fraction) = mantissa.cut('.')
  if not is_digits(unsigned(whole)) { return none }
  if fraction is some(digits) and not is_digits(digits) { return none }

  decimals = fraction else ""
  shift = places - decimals.size + (try read_exponent(exponent else "0"))
  digits = Integer.parse_decimal("{whole}{decimals}") else panic("it's a sign and digits")
  Number { units: digits.mul(powers_of_ten[shift]) }
}

fn read_exponent(text: Str) -> Int? {
  if unsigned(text).size > 2 { none } else { text.to_int() }
}

fn unsigned(text: Str) -> Str { text.strip_prefix("-") else text.trim_prefix("+") }

fn is_digits(text: Str) -> Bool { not text.is_empty() and text.bytes.all(b => b.is_digit()) }

pub fn Number.is_below(self, other: Number) -> Bool {
  claim result == (@exact() < other.exact())

  @units.compare(other.units) < 0
}

pub fn Number.plus(self, other: Number) -> Number {
  claim result.exact() == @exact() + other.exact()

  Number { units: @units.add(other.units) }
}

pub fn Number.minus(self, other: Number) -> Number {
  claim result.exact() == @exact() - other.exact()

  Number { units: @units.sub(other.units) }
}

pub fn Number.is_within(self, margin: Number, other: Number) -> Bool {
  claim result == ((@exact() - other.exact()).abs() <= margin.exact())

  @units.sub(other.units).abs().compare(margin.units) <= 0
}

// How far apart two values of a setting may be. The rules give it as a JSON number.
pub type Tolerance { pub readonly margin: Number, written: RawJson }

pub Tolerance is StandIn {
  rejection = "must be a number from 0 up, in 40 characters at most, with no more than two digits in an exponent"

  fn stand_in(self) -> RawJson { @written }

  fn from_stand_in(take written: RawJson) -> Tolerance? {
    margin = try read(written.text())
    if margin.units.negative { none } else { Tolerance { margin, written } }
  }
}
