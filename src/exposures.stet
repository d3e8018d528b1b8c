// What the archive knows about an exposure, whether it's a science image or a calibration frame.
import json { Json }
import ./numbers { Number }

// The name of an instrument, a kind of frame or a setting. Names are printed as they are.
pub type Name = Text where is_name(it), "must be printable text that isn't empty"

// An identifier also names the frame's file, and is a part of its address in the archive.
pub type Id = Text
  where is_id(it), "must be letters, digits and . _ : + -, and not begin with a dot"

pub type Checksum = Text where is_checksum(it), "must be 64 hexadecimal digits, in lower case"

fn is_name(text: Str) -> Bool {
  for char in text.chars {
    if char.is_unsafe_to_print() or char is '\n' | '\t' { return false }
  }

  not text.is_empty()
}

fn is_id(text: Str) -> Bool {
  not text.is_empty()
    and not text.starts_with(".")
    and text.bytes.all(b => b.is_letter() or b.is_digit() or b is '.' | '_' | ':' | '+' | '-')
}

fn is_checksum(text: Str) -> Bool {
  text.size == 64 and text.bytes.all(b => b is '0'..='9' | 'a'..='f')
}

// A setting's value, as its record writes it, whether that's as a JSON string or a JSON number.
pub data Value { text: Text }

pub Value is Shown, FromText {
  is_number = true

  fn text(self) -> Text { @text }

  fn read(text: Str) -> Value? { Value { text } }
}

pub data Frame {
  id: Id,
  instrument: Name,
  kind: Name,
  start: Moment,
  end: Moment,
  settings: Map<Text, Value>,
  quality: Text? = none,  // Only "good" frames calibrate anything.
  sha256: Checksum,
} where start <= end, "an exposure can't end before it starts"

pub Frame is Json

// Returns none if the record lacks that setting, or it isn't a number.
pub fn Frame.number(self, name: Str) -> Number? { numbers.read((try @settings.get(name)).text) }

expect is_id("WFC.2027-01-05T03:10:00.250") and is_id("a+b_c")
expect not is_id(each("", ".", "..", ".hidden", "a/b", "a b", "a\n", "%2e"))
expect is_name("sky flat") and not is_name(each("", "a\nb", "\u{1b}[2J"))
