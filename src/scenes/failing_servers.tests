// Servers that fail, go down or contradict themselves.
import server/scenarios { CommandResult, FakeResponse, Peers, run_command, set_peer }
import ../exposures { Frame }
import ../main { with_tool }
import ../observatory { Observatory, Outage }
import ../samples { change, checksum }
import ./nights { bias, flat, science, stock_hazy_night }
import ./results { files_in, files_of }
import ./rule_files { Rule, example_rules, flat_rules, rules_of, two_flats }

with scenarios
with Peers = Observatory {}

test "a server that fails stops the run, and nothing is printed" {
  Peers.frames = [science("s", 3), flat("f1", 1), flat("f2", 2)]
  (server, words) = each(("archive", "the archive"), ("log", "the engineering log"))
  with_tool(flat_rules, () => {
    set_peer(server, each(:down, :stall, :drop, :status(500), :status(403)))
    run = run_command("s")
    expect run.exit_code == 3 and run.stdout == ""
    expect run.stderr.contains("calframes: can't ask {words}: ")
  })
}

// After the first search, a proxy has no route to the archive, or shows a maintenance page.
test "an archive that goes down isn't taken to have lost its frames" {
  Peers.frames = [science("s", 0), flat("f1", 1), flat("f2", 2)]
  answer = each(FakeResponse { status: 404 }, FakeResponse { body: "<h1>Back soon</h1>" })
  Peers.outage = Outage { after: 3, length: 1000, answer }
  with_tool(rules_of([Rule { ..two_flats, max_days: 1 }]), () => {
    run = run_command("s")
    expect (run.exit_code, run.stdout) == (3, "")
  })
}

test "a wrong address isn't taken for an archive without the image" {
  Peers.outage = Outage { after: 0, length: 1000, answer: FakeResponse { status: 404 } }
  with_tool(flat_rules, () => {
    run = run_command("s")
    expect run.exit_code == 3 and run.stderr.contains("can't ask the archive")
  })
}

// Whether the protocol gives this answer a meaning, so that it isn't a failure.
fn is_meaningful(answer: FakeResponse, address: Str) -> Bool {
  if address.contains("?") { return false }
  answer.status is 404 | 410 or (answer.status == 200 and address.ends_with("/data"))
}

// It has a second page of the log and of a search, a wider search, and a frame's own needs.
test "whichever one call fails, its answer isn't taken for an empty one" {
  set_time_limit(120s)
  Peers.frames = [science("s", 0), flat("f1", -2), flat("f2", -47)]
  for at in -28..-24 { Peers.frames.push(bias("b{-at}", at)) }
  Peers.logs["wfc"] = [100, 200, 300, 400].map(at => change("E{at}", at))
  answer = each(
    FakeResponse { status: 404, body: `{"frames":[],"changes":[]}` },
    FakeResponse { status: 410 },
    FakeResponse { status: 403 },
    FakeResponse { status: 503 },
    FakeResponse { status: 204 },
    FakeResponse { status: 0 },
    FakeResponse { body: `{}` },
    FakeResponse { body: `{"frames":null,"changes":null}` },
    FakeResponse { body: `{"frames":[{"id":"f3"}],"changes":[{"id":"E5"}]}` },
    FakeResponse { body: `{"frames":[],"changes":[` },
  )
  with_tool(example_rules, () => {
    expect run_command("s").exit_code == 0
    addresses = Peers.addresses.keys()
    expect addresses.any(each => each.starts_with("/changes?") and each.contains("&page="))
    expect addresses.any(each => each.starts_with("/frames?") and each.contains("&page="))

    for index, address in addresses.filter(each => not is_meaningful(answer, each)) {
      Peers.bad_answers = Map.of_pairs([(address, answer)])
      run = run_command("s --out run-{index}")
      expect (address, run.exit_code, run.stdout) == (address, 3, "")
    }
  })
}

// Leaves out why each frame was lost. An outage can make one that's gone look damaged, or the
// reverse.
fn gist(run: CommandResult) -> (Int, List<Text>) {
  lines = run.stdout.lines().map(line => {
    copy if line.starts_with("Left out") { line.cut(':').0 } else { line }
  })

  (run.exit_code, lines)
}

// Besides sound frames, it has one that's gone, one that's damaged and an image that's unknown.
test "whenever the archive is out, the run either stops or gives the same tree as without that" {
  set_time_limit(120s)
  Peers.frames = [science("s1", 0), science("s2", 5)] + [1, 2, 3, 4, 5].map(at => flat("f{at}", at))
  Peers.bad_data["f1"] = FakeResponse { status: 404 }
  Peers.bad_data["f4"] = FakeResponse { body: "noise" }
  length = each(1, 2, 3, 1000)
  answer = each(
    FakeResponse { status: 404 },
    FakeResponse { status: 410 },
    FakeResponse { body: "<h1>Back soon</h1>" },
    FakeResponse { body: `{"status":"maintenance"}` },
  )
  with_tool(flat_rules, () => {
    usual = run_command("s1 unknown s2")
    expect usual.exit_code == 1

    call_count = Peers.calls
    for after in 0..call_count {
      Peers.outage = Outage { after: Peers.calls + after, length, answer }
      run = run_command("s1 unknown s2 --out run-{after}")
      expect gist(run) == gist(usual) or (run.exit_code, run.stdout) == (3, "")
    }
  })
}

test "a failed lookup isn't taken for a preferred frame that the archive doesn't have" {
  stock_hazy_night()
  Peers.bad_answers["/frames/d"] =
    each(FakeResponse { status: 403 }, FakeResponse { status: 503 }, FakeResponse { body: "\{\}" })
  with_tool(flat_rules, () => {
    run = run_command("--prefer d s")
    expect (run.exit_code, run.stdout) == (3, "") and run.stderr.contains("can't ask the archive")
  })
}

test "a brief outage doesn't make a preferred frame unknown" {
  stock_hazy_night()
  Peers.outage = Outage { after: 0, length: 1, answer: FakeResponse { status: 404 } }
  with_tool(flat_rules, () => {
    expect run_command("--prefer d s").exit_code == 0
    expect files_in("calibrations") == files_of(["a", "d"])
  })
}

test "a search that contradicts a preferred frame's record stops the run" {
  stock_hazy_night()
  Peers.frames.push(flat("d", 3))
  with_tool(flat_rules, () => {
    expect run_command("--prefer d s") == CommandResult {
      exit_code: 3,
      stderr: "calframes: the archive gave two different records for d\n",
    }
  })
}

test "two different records for one identifier stop the run" {
  other = each(
    flat("f", 2),
    Frame { ..flat("f", 1), quality: "saturated" },
    Frame { ..flat("f", 1), sha256: checksum("other pixels") },
  )
  Peers.frames = [science("s", 3), flat("f", 1), other]
  with_tool(flat_rules, () => {
    expect run_command("s") == CommandResult {
      exit_code: 3,
      stderr: "calframes: the archive gave two different records for f\n",
    }
  })
}
