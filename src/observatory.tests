// A fake archive and engineering log, which behave well unless a test gives them a bad answer.
import json
import time
import url
import server/scenarios { FakeResponse, PeerRequest, Peers }
import ./changes { Change }
import ./exposures { Frame }
import ./samples { pixels }

pub shared type Observatory {
  pub frames: List<Frame> = [],
  pub logs: Map<Text, List<Change>> = Map(),  // Each instrument's changes.
  pub edits: Map<Text, List<(Text, Text)>> = Map(),  // What `edit_json` was given, by identifier.
  pub ignores_filters: Bool = false,  // Every search returns every frame.
  pub bad_data: Map<Text, FakeResponse> = Map(),  // The answers to these frames' downloads.
  pub bad_answers: Map<Text, FakeResponse> = Map(),  // The answers at these addresses.
  pub first_answers: Map<Text, List<FakeResponse>> = Map(),  // Each is given once, from the last.
  pub download_ms: Int = 0,  // How long each sound download takes.
  pub news: News? = none,
  pub outage: Outage? = none,
  pub has_rate_limit: Bool = false,  // The archive serves 100 calls in 10 seconds.
  pub served: List<Moment> = [],     // When it served each of those.
  pub calls: Int = 0,
  pub addresses: Set<Text> = Set(),
  pub call_times: Map<Text, List<Moment>> = Map(),  // When each address was called.
  pub searches: List<Text> = [],
  pub downloads: List<Text> = [],
  pub download_times: List<Moment> = [],  // When each was asked for.
}

// What the two servers are told during a run, once they've answered `after` calls.
pub data News {
  after: Int,
  frames: List<Frame>,
  changes: List<(Text, Change)>,
  replaces_logs: Bool = false,
}

// After `after` calls, something else answers the next `length` in the archive's place.
pub data Outage { after: Int, length: Int, answer: FakeResponse }

const page_size = 3

pub Observatory is Peers {
  fn respond(edit self, request: PeerRequest) -> FakeResponse {
    if @news is some(news) and news.after == @calls {
      @frames.extend(news.frames)
      if news.replaces_logs { @logs = Map() }
      for (instrument, change) in news.changes { @logs.get_or_insert(instrument, []).push(change) }
    }

    @calls += 1
    @addresses.add(address(request))
    @call_times.get_or_insert(address(request), []).push(request.at)
    if @first_answers.get_or_insert(address(request), []).pop() is some(answer) { return answer }
    if @bad_answers.get(address(request)) is some(answer) { return answer }
    if @outage is some(outage) and request.peer == "archive" {
      if outage.after < @calls <= outage.after + outage.length { return outage.answer }
    }

    if @has_rate_limit and request.peer == "archive" {
      if @served.count(at => at > request.at - 10s) >= 100 { return FakeResponse { status: 429 } }
      @served.push(request.at)
    }

    match request.route {
      ["GET", "changes"] if request.peer == "log" => {
        listed = @logs.get(parameter(request, "instrument")) else List<Change>()
        page("changes", listed.map(change => @edited(change.id, json.encode(change))), request)
      }
      ["GET", "frames"] => {
        if not request.query.has("page") {
          @searches.push(["kind", "from", "to"].map(name => parameter(request, name)).join(" "))
        }

        found = @frames.filter(frame => @ignores_filters or is_asked_for(frame, request))
        page("frames", found.map(frame => @record(frame)), request)
      }
      ["GET", "frames", id]
        if @frames.first_where(frame => frame.id == id) is some(frame) => FakeResponse {
          body: @record(frame),
        }
      ["GET", "frames", id, "data"] => {
        @downloads.push(id)
        @download_times.push(request.at)
        @bad_data.get(id) else FakeResponse { body: pixels(id), delay_ms: @download_ms }
      }
      else => FakeResponse { status: 404 }
    }
  }
}

// Replaces some text in the JSON of this frame or change, whenever that's sent.
pub fn Observatory.edit_json(edit self, id: Str, from: Str, to: Str) {
  @edits.get_or_insert(id, []).push((copy from, copy to))
}

// Sends this string without its quotes, which can make it a number, a flag, null or a list.
pub fn Observatory.unquote(edit self, id: Str, text: Str) { @edit_json(id, json.quote(text), text) }

fn Observatory.record(self, frame: Frame) -> Text { @edited(frame.id, json.encode(frame)) }

fn Observatory.edited(self, id: Str, take text: Text) -> Text {
  edits = @edits.get(id) else return text
  for (from, to) in edits { text = text.replace(from, to) }
  text
}

fn parameter(request: PeerRequest, name: Str) -> Text {
  request.query.get(name) else panic("a parameter is missing")
}

// The request's path and query.
fn address(request: PeerRequest) -> Text {
  request.header_text.words().get(1) else panic("the request line comes first")
}

// `request.query` keeps only one of the settings that were sent, so this reads the address.
fn settings_asked_for(request: PeerRequest) -> List<(Text, Text)> {
  parameters = url.parse_query(address(request).cut('?').1 else "")
  parameters.filter(each => each.name == "setting").map(setting => {
    (name, some(value)) = setting.value.cut('=') else panic("a setting has no value")
    (copy name, copy value)
  })
}

fn is_asked_for(frame: Frame, request: PeerRequest) -> Bool {
  frame.instrument == parameter(request, "instrument")
    and frame.kind == parameter(request, "kind")
    and parameter(request, "from") <= "{time.date(frame.start)}" <= parameter(request, "to")
    and settings_asked_for(request).all(((name, value)) => frame.settings.get(name)?.text == value)
}

fn page(name: Str, items: [Text], request: PeerRequest) -> FakeResponse {
  start = request.query.get("page")?.to_int() else 0
  end = min(start + page_size, items.size)
  next = if end < items.size { json.quote("{end}") } else { "null" }
  FakeResponse { body: "\{\"{name}\":[{items[start..end].join(",")}],\"next\":{next}\}" }
}
