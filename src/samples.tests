// Frames and changes for tests. Times are in hours from the start of 2027-01-05, in UTC.
import codec
import json { RawJson }
import sha256
import web
import ./changes { Change }
import ./engineering_log { History }
import ./exposures { Frame, Settings, Value }
import ./rulebook { Rulebook }

pub fn hour(hours: Int) -> Moment { Moment.from_seconds(1_799_107_200) + 1h * hours }

pub fn checksum(contents: Str) -> Text { codec.hex(sha256.sha256(contents)) }

// A frame such as "a+copy" has the same pixels as "a".
pub fn pixels(id: Str) -> Text { "pixels of {id.cut('+').0}" }

pub fn settings(pairs: [(Text, Text)]) -> Settings {
  Settings { values: Map.of(pairs, ((name, text)) => (name, Value { text })) }
}

// A good exposure of one minute.
pub fn frame(id: Str, kind: Str, at: Int, filter: Str = "r") -> Frame {
  Frame {
    id,
    instrument: "wfc",
    kind,
    start: hour(at),
    end: hour(at) + 1m,
    settings: settings([("binning", "1x1"), ("filter", copy filter)]),
    quality: "good",
    sha256: checksum(pixels(id)),
  }
}

// Work that took ten minutes, from half past the hour.
pub fn change(id: Str, at: Int, take spoils: List<Text> = []) -> Change {
  Change { id, summary: "maintenance", start: hour(at) + 30m, end: hour(at) + 40m, spoils }
}

// Rules for the samples' instrument, which list darks and flats.
pub fn rules() -> Rulebook { rulebook.parse(`{"wfc": {"dark": [], "flat": []}}`) }

// The log of the samples' instrument. A History can only be had from a log server.
pub fn history(changes: List<Change>) -> History {
  page = web.reply(200, "\{\"changes\":{json.encode(changes)}\}")
  with Http = web.FakeHttp { replies: [page] } {
    engineering_log.at("https://log.example", rules()).history("wfc")
  }
}

// Any JSON value. An object may even repeat a name.
pub type AnyJson =
  | null
  | flag(Bool)
  | number(Int)
  | text(Text)
  | list(List<AnyJson>)
  | object(List<(Text, AnyJson)>)

pub fn AnyJson.json(self) -> Text {
  match self {
    :null => "null"
    :flag(flag) => "{flag}"
    :number(number) => "{number}"
    :text(text) => json.quote(text)
    :list(items) => "[{items.map(item => item.json()).join(",")}]"
    :object(members) =>
      "\{{members.map(((name, value)) => "{json.quote(name)}:{value.json()}").join(",")}\}"
  }
}

// Returns the JSON object with another value for one member, or without that member.
pub fn with_member(object: Str, name: Str, value: AnyJson?) -> Text {
  var members = json.decode<Map<Text, RawJson>>(object)
  members.retain((each, _) => each != name)
  if value is some(given) { members[name] = json.decode<RawJson>(given.json()) }
  json.encode(members)
}

// Advice for a programmer quotes code.
pub fn is_for_users(message: Str) -> Bool { not message.contains("`") }
