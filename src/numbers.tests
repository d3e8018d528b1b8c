import json
import random { Rng }

fn number(text: Str) -> Number { read(text) else panic("it's a number") }

test "one value can be written in many ways" {
  expect read(each("300.0", "3.0E+02", "+300", "0300", "3e2", "30000e-2", "0.3E03"))
    == number("300")
  expect read(each("-0", "+0.00", "0e99", "-0.0E-99")) == number("0")
}

test "nothing else is a number" {
  expect read(each("", "+", "-", ".", ".5", "-.5", "5.", "1.2.3", "1.-2", "+-1", "-+1", "--1"))
    is none
  expect read(each("e5", "1e", "1e+", "1e100", "1e001", "1e+-1", "1e1.0", "1.e1", "1e1E1")) is none
  expect read(each(" 1", "1 ", "1\n", "1,5", "1_0", "0x10", "1D2", "inf", "NaN", "\u{663}")) is none
}

test "a number has 40 characters at most, and the last of them counts" {
  expect read("9".repeat(41)) is none and read("-" + "9".repeat(40)) is none
  expect number("9".repeat(39) + "8").is_below(number("9".repeat(40)))
  expect number("9".repeat(36) + "8e99").is_below(number("9".repeat(37) + "e99"))
  expect number("0").is_below(number("0." + "0".repeat(33) + "1e-99"))
}

test "a difference isn't rounded" {
  expect number("-100.4").is_within(number("0.3"), number("-100.1"))
  expect number("-99.8").is_within(number("0.3"), number("-100.1"))
  expect not number("-100.400000000000000000001").is_within(number("0.3"), number("-100.1"))
  expect number("1e99").is_within(number("1e99"), number("1e-99"))
  expect not number("1e99").is_within(number("1e99"), number("-1e-99"))
}

fn random_digits(edit rng: Rng, most: Int) -> Text {
  List.filled_by(1 + rng.below(most), _ => "{rng.below(3)}").join("")
}

// It's valid JSON too. Half are short, so that equal values are common.
fn random_number(edit rng: Rng) -> Text {
  (most_digits, most_exponent) = if rng.below(2) == 0 { (1, 1) } else { (16, max_exponent) }
  var text = "{["", "-"][rng.below(2)]}{1 + rng.below(2)}{random_digits(edit rng, most_digits)}"
  if rng.below(2) == 0 { text.add(".{random_digits(edit rng, most_digits)}") }
  if rng.below(2) == 0 {
    text.add("{["e", "E", "e+", "E-"][rng.below(4)]}{rng.below(most_exponent + 1)}")
  }

  text
}

test "numbers are in the order that the JSON library puts them in" (seed: u64) {
  var rng = random.new(seed)
  for _ in 0..50 {
    (a, b) = (random_number(edit rng), random_number(edit rng))
    order = json.decode<json.Number>(a).compare(json.decode<json.Number>(b))
    expect number(a).is_below(number(b)) == (order == -1)
    expect (number(a) == number(b)) == (order == 0)
  }
}

test "no text makes the reader panic" (text: Text) { _ = read(text) }

// Writes each run of digits as its length, each sign as + and each exponent's mark as e.
fn shape(text: Str) -> Text {
  text.bytes
    .chunks_by(b => b.is_digit())
    .map(run => {
      if run[0].is_digit() {
        "{run.size}"
      } else {
        run.utf8_lossy().lower_ascii().replace("-", "+")
      }
    })
    .join("")
}

test "of all short texts, just those in the form that README.md gives are numbers" {
  var shapes = Set<Text>(), texts: List<Text> = [""]
  for sign in ["", "+"] {
    for whole in 1..=6 {
      for fraction in ["", ".1", ".2", ".3", ".4"] {
        for exponent in ["", "e1", "e2", "e+1", "e+2"] {
          shapes.add("{sign}{whole}{fraction}{exponent}")
        }
      }
    }
  }

  for _ in 0..6 {
    texts = texts.flat_map(text => "7+-.eE".char_list().map(char => "{text}{char}"))
    for text in texts {
      expect (text, read(text) is not none) == (text, shapes.has(shape(text)))
    }
  }
}
