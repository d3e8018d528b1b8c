// What the calls to the archive and to the engineering log have in common.
import error
import json { Json, RawJson }
import system
import web
import ./exposures { Value }

// Every call only reads, so one that fails can simply be made again.
pub fn client(url: Url) -> web.Client {
  retry = web.Retry { max_attempts: 5, statuses: [429, 500, 502, 503, 504] }
  web.Client { site: web.site(url), timeout: 60s, retry }
}

// Like the client's own `get_json`, but says which frame or change is malformed.
pub fn get_json<T: Json + Owned>(api: web.Client, address: Url) -> T {
  // **An answer only counts if the call succeeded, and all of it could be read.**
  claim if succeeds {
    web.Client.request never failed
      and any web.Response.parse_json<T> returned read { identical(read, result) }
  }

  // It only says that something is missing if the client does.
  claim if fails error.Error(e) and e.cause is :missing {
    (any web.Client.request failed reason { reason.cause is :missing })
      or any web.Response.parse_json<T> failed reason { reason.cause is :missing }
  }

  // JSON that was cut short can't be read, so a server may end its answer just by closing.
  headers: [(Str, Str)] = [("accept", "application/json")]
  call = web.Request { headers, decompress: true, allow_close_delimited: true }
  response = api.request(address, call)
  response.parse_json<T>() catch reason {
    _ = json.decode<T>(response.body) catch e {
      if e.cause is not :not_json { fail malformed(response.body, e) }
    }

    fail reason
  }
}

fn malformed(body: [u8], e: json.Error) -> error.Error {
  id = identifier_at(body, e.path) catch json.Error(_) { none }
  subject = if id is some(known) { "its entry {known.text}" } else { "its answer" }
  place = if e.path.is_empty() { "" } else { "{e.path}: " }

  // For a null list, the library goes on to suggest a change to this program.
  reason = if "{e.reason}".starts_with("is null") { "is null" } else { "{e.reason}" }
  error.other("{system.unquoted_line("{subject} is malformed: {place}{reason}")}")
}

// Returns the identifier of the entry that a path such as `frames[2].sha256` leads into. If the
// path has no index, the entry is the whole body.
fn identifier_at(body: [u8], path: Str) -> Value? {
  var entry = json.decode<RawJson>(body)
  if path.cut('[') is (list, some(rest)) and rest.cut(']').0.to_int() is some(index) {
    members = entry.decode<Map<Text, RawJson>>()
    entries = (try members.get(list)).decode<List<RawJson>>()
    entry = try entries.get(index)
  }

  Value.of(entry.decode<Identified>().id)
}

data Identified is Json { id: RawJson }

// Calls `read_page` with the address of each page of a list. It returns the next page's token, or
// none after the last page. `first` must already have a query.
pub fn each_page(first: Url, read_page: fn(Url) -> Text? fails error.Error) {
  var seen = Set<Text>(), next = read_page(first)
  while next is some(token) {
    if not seen.add(token) { fail error.other("its pages go round in a circle") }
    next = read_page("{first}&page={token}")
  }
}
