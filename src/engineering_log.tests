import ./samples { AnyJson, change, is_for_users, rules, with_member }

fn read_log() -> History { at("https://log.example", rules()).history("wfc") }

test "every page of the log is read" {
  var http = web.FakeHttp {
    replies: [
      web.reply(200, `{"changes":[{"id":"a","start":"2027-01-05T00:00:00Z"}],"next":"2 &"}`),
      web.reply(200, `{"changes":[],"next":"3"}`),
      web.reply(200, `{"changes":[{"id":"b","start":"2027-01-06T00:00:00+02:00"}]}`),
    ],
  }

  with Http = edit http { expect read_log().changes.map(each => each.id) == ["a", "b"] }

  expect http.sent[1].url == "https://log.example/changes?instrument=wfc&page=2%20%26"
  expect http.sent[1].header("accept") == "application/json"
}

test "an answer that isn't a log is never taken for an empty one" {
  reply = each(
    web.reply(404, `{"changes":[]}`),
    web.reply(200, `{}`),
    web.reply(200, `{"changes":null}`),
    web.reply(200, `<html>`),
    web.reply(200, `{"changes":[{"id":"a","start":"last week"}]}`),
    web.reply(
      200,
      `{"changes":[{"id":"a","start":"2027-01-05T00:00:00Z","end":"2026-01-05T00:00:00Z"}]}`,
    ),
  )
  with Http = web.FakeHttp { replies: [reply] } { expect read_log() fails LogError { .. } }
}

test "whatever is wrong with a change, it's either read or named, and never passed over" (
  value: AnyJson?,
) {
  member = each("summary", "start", "end", "spoils")
  sound = json.encode(change("E1", 0))
  odd = with_member(json.encode(change("odd-one", 0)), member, value)
  with Http = web.FakeHttp { replies: [web.reply(200, "\{\"changes\":[{sound},{odd}]\}")] } {
    history = read_log() catch LogError(e) {
      expect not (member == "summary" and value is none | some(:null | :text(_)))
      message = e.reason.operator_message()
      expect message.contains("odd-one") and is_for_users(message)
      return
    }

    expect history.changes.map(each => each.id) == ["E1", "odd-one"]
  }
}

test "a malformed change is named if it has any identifier, which is made safe to print" {
  (members, subject) = each(
    (`"id":17`, "entry 17"),
    (`"id":"E\u001b[2J"`, `entry E\x1b[2J`),
    (`"summary":"a","summary":"b","id":"E1"`, "entry E1"),
    (`"id":null`, "answer"),
  )
  with Http = web.FakeHttp { replies: [web.reply(200, "\{\"changes\":[\{{members}\}]\}")] } {
    _ = read_log() catch LogError(e) {
      expect e.reason.operator_message().cut_text(" is malformed: changes[0]").0 == "its {subject}"
      return
    }

    panic("it was read")
  }
}

test "pages that never end are refused" {
  page = web.reply(200, `{"changes":[],"next":"same"}`)
  with Http = web.FakeHttp { replies: [page, page] } {
    expect read_log() fails LogError { reason: error.Error { cause: :other, .. } }
  }
}
