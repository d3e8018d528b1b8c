import ./samples { AnyJson, frame, hour, is_for_users, settings, with_member }

fn archive() -> Archive { at("https://archive.example/v1") }

fn record(id: Str) -> Text { json.encode(frame(id, "flat", 0)) }

test "a frame is found by its identifier, and a 404 from a working archive means that there's none" {
  unknown = [web.reply(404), web.reply(200, `{"frames":[]}`), web.reply(404)]
  with Http = web.FakeHttp { replies: [web.reply(200, record("a"))] + unknown } {
    expect archive().find("a") == frame("a", "flat", 0)
    expect archive().find("b") is none
  }
}

test "a refusal, another frame's record or a damaged one is a failure" {
  reply = each(
    web.reply(403),
    web.reply(200, record("b")),
    web.reply(200, record("a").replace("T00:00", "T09:00")),
    web.reply(200, record("a").replace(`"sha256":"`, `"sha256":"00`)),
  )
  with Http = web.FakeHttp { replies: [reply] } {
    expect archive().find("a") fails ArchiveError { .. }
  }
}

test "a record that gives no quality isn't taken for a good one" {
  with Http = web.FakeHttp {
    replies: [web.reply(200, record("a").replace(`"quality":"good",`, ""))],
  } {
    expect archive().find("a") == Frame { ..frame("a", "flat", 0), quality: none }
  }
}

test "a setting that's a JSON number counts as the text that it's written in" {
  written = each("300", "300.0", "-1.004E+02", "-0", "1e400", "12345678901234567890123456789.10")
  with Http = web.FakeHttp { replies: [web.reply(200, record("a").replace(`"r"`, written))] } {
    expect archive().find("a")?.settings == settings([("binning", "1x1"), ("filter", written)])
  }
}

test "a setting may be nested to any depth, or have half a surrogate pair" {
  (written, text) =
    each<(Text, Text?)>(("[".repeat(5000) + "]".repeat(5000), none), (`"\ud83d"`, "\u{fffd}"))
  with Http = web.FakeHttp { replies: [web.reply(200, record("a").replace(`"r"`, written))] } {
    expect archive().find("a")?.settings.get("filter")?.text == text
  }
}

test "a setting has to be JSON" {
  written = each("True", "[1", "01", "NaN")
  with Http = web.FakeHttp { replies: [web.reply(200, record("a").replace(`"r"`, written))] } {
    expect archive().find("a") fails ArchiveError { .. }
  }
}

test "no value in a setting is refused: it counts as its text, or as missing" (value: AnyJson) {
  var expected: List<(Text, Text)> = [("binning", "1x1")]
  match value {
    :text(text) => expected.push(("filter", text))
    :flag(_) | :number(_) => expected.push(("filter", value.json()))
    :null | :list(_) | :object(_) => {}
  }

  with Http = web.FakeHttp { replies: [web.reply(200, record("a").replace(`"r"`, value.json()))] } {
    expect archive().find("a") == Frame { ..frame("a", "flat", 0), settings: settings(expected) }
  }
}

fn read_ids(is_search: Bool) -> Text {
  if not is_search { return "{archive().find("odd-one")?.id else "none"}" }
  query = Query { instrument: "wfc", kind: "flat", settings: [] }
  found = archive().search(query, time.date(hour(0)), time.date(hour(0)))
  found.frames.map(each => "{each.id}").join(" ")
}

test "whatever is wrong with a frame, it's either read or named" (value: AnyJson?) {
  member = each("instrument", "kind", "start", "end", "settings", "quality", "sha256")
  odd = with_member(record("odd-one"), member, value)
  page = "\{\"frames\":[{record("a")},{odd},{record("b")}]\}"
  is_search = each(false, true)
  with Http = web.FakeHttp { replies: [web.reply(200, if is_search { page } else { odd })] } {
    ids = read_ids(is_search) catch ArchiveError(e) {
      message = e.reason.operator_message()
      expect message.contains("odd-one") and is_for_users(message)
      return
    }

    expect ids == if is_search { "a odd-one b" } else { "odd-one" }
  }
}

// A 429 only uses up a try if it says how long to wait. rate_limits.stet waits for any other.
test "a call is tried five times" {
  told_to_wait = web.reply(429, "", [("retry-after", "1")])
  busy = [told_to_wait, web.reply(500), web.reply(502), web.reply(504)]
  with Http = web.FakeHttp { replies: busy + [web.reply(200, record("a"))] } {
    expect archive().find("a") is not none
  }

  with Http = web.FakeHttp { replies: busy + [web.reply(503), web.reply(200, record("a"))] } {
    expect archive().find("a") fails ArchiveError { .. }
  }
}

test "a search sends the settings and the dates, and reads every page" {
  var http = web.FakeHttp {
    replies: [
      web.reply(200, `{"next":"2","frames":[` + record("a") + "]\}"),
      web.reply(200, `{"frames":[` + record("b") + "]\}"),
    ],
  }

  wanted: List<(Text, Value)> = [("filter", Value { text: "r&g" }), ("grism", Value { text: "" })]
  query = Query { instrument: "wfc", kind: "flat", settings: wanted }
  with Http = edit http {
    found = archive().search(query, time.date(hour(0)), time.date(hour(48)))
    expect found.frames.map(each => "{each.id}") == ["a", "b"]
  }

  expect http.sent[1].url
    == "https://archive.example/v1/frames?instrument=wfc&kind=flat"
      + "&from=2027-01-05&to=2027-01-07&setting=filter%3Dr%26g&setting=grism%3D&page=2"
}
