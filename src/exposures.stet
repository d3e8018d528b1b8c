// What the archive knows about an exposure, whether it's a science image or a calibration frame.
import json { Json, RawJson }
import ./numbers { Number }

// The name of an instrument, a kind of frame or a setting. Names are printed as they are.
pub type Name = Text where is_name(it), "must be printable text that isn't empty"

// An identifier also names the frame's file, and is a part of its address in the archive.
pub type Id = Text
  where is_id(it), "must be letters, digits and . _ : + -, and not begin with a dot"

pub type Checksum = Text where is_checksum(it), "must be 64 hexadecimal digits, in lower case"

fn is_name(text: Str) -> Bool {
  for char in text.chars {
    if char.is_unsafe_to_print() or char is '\n' | '\t' { return false }
  }

  not text.is_empty()
}

fn is_id(text: Str) -> Bool {
  not text.is_empty()
    and not text.starts_with(".")
    and text.bytes.all(b => b.is_letter() or b.is_digit() or b is '.' | '_' | ':' | '+' | '-')
}

fn is_checksum(text: Str) -> Bool {
  text.size == 64 and text.bytes.all(b => b is '0'..='9' | 'a'..='f')
}

// A setting's value, as its record writes it, whether that's as a string, a number or a flag.
pub data Value { text: Text }

// Returns none for null, a list or an object, which count as missing.
pub fn Value.of(raw: RawJson) -> Value? {
  written = raw.text()
  match written[0] {
    'n' | '[' | '{' => none
    '"' => Value { text: json.unquote(written) else panic("it's a JSON string") }
    else => Value { text: written }
  }
}

// These come from FITS headers, so a record may give any JSON for one.
pub data Settings { values: Map<Text, Value> = Map() }

pub Settings is StandIn {
  fn stand_in(self) -> Map<Text, RawJson> {
    Map.of(@values.entry_list(), each => (each.key, json.encode_raw(each.value.text)))
  }

  fn from_stand_in(take written: Map<Text, RawJson>) -> Settings? {
    var values = Map<Text, Value>()
    values.reserve(written.size)
    for name, raw in take written {
      if Value.of(raw) is some(value) { values[name] = value }
    }

    Settings { values }
  }
}

pub fn Settings.get(self, name: Str) -> read Value? { @values.get(name) }

pub fn Settings.has(self, name: Str) -> Bool { @values.has(name) }

pub data Frame {
  id: Id,
  instrument: Name,
  kind: Name,
  start: Moment,
  end: Moment,
  settings: Settings,
  quality: Text? = none,  // Only "good" frames calibrate anything.
  sha256: Checksum,
} where start <= end, "an exposure can't end before it starts"

pub Frame is Json

// Returns none if the record lacks that setting, or it isn't a number.
pub fn Frame.number(self, name: Str) -> Number? { numbers.read((try @settings.get(name)).text) }

expect is_id("WFC.2027-01-05T03:10:00.250") and is_id("a+b_c")
expect not is_id(each("", ".", "..", ".hidden", "a/b", "a b", "a\n", "%2e"))
expect is_name("sky flat") and not is_name(each("", "a\nb", "\u{1b}[2J"))
