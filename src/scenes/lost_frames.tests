// The limit on frames that are gone or damaged.
import server/scenarios { CommandResult, FakeResponse, Peers, run_command }
import ../exposures { Frame }
import ../main { with_tool }
import ../observatory { Observatory }
import ../samples { frame, hour }
import ./nights { five_seconds, flat, science }
import ./results { files_in, files_of, too_many_lost }
import ./rule_files { Rule, any_two_flats, flat_rules, rules_of, two_flats }

with scenarios
with Peers = Observatory {}

// The nearest flats, from g01 on, have no data.
fn stock_lossy_night(lost_count: Int) {
  Peers.frames = [science("s", 0), flat("f1", 5), flat("f2", 6)].map(each => five_seconds(each))
  for number in 1..=lost_count {
    id = "g{number.zero_pad(2)}"
    start = hour(1) + 1m * number
    Peers.frames.push(Frame { ..flat(id, 1), start, end: start + 5s })
    Peers.bad_data[id] = FakeResponse { status: 404 }
  }
}

test "a run that loses more than 20 frames stops, since the downloads may be down" {
  stock_lossy_night(21)
  with_tool(rules_of([any_two_flats]), () => expect run_command("s") == too_many_lost(20))
}

test "a run may lose as many frames as the limit" {
  (command, lost_count) = each(("s", 20), ("--max-lost 21 s", 21))
  stock_lossy_night(lost_count)
  var expected = """
    s  2027-01-05T00:00:00Z
    └─ flat: 2 of 2
       ├─ f1  2027-01-05T05:00:00Z
       └─ f2  2027-01-05T06:00:00Z


    """
  for number in 1..=lost_count {
    expected.add("Left out g{number.zero_pad(2)}: the archive has no data for it.\n")
  }

  expected.add("1 image, 0 incomplete. 2 frames, 2 newly downloaded.\n")
  with_tool(
    rules_of([any_two_flats]),
    () => expect run_command(command) == CommandResult { stdout: expected },
  )
}

test "at the limit, the downloads that are under way are finished and kept, and no more begin" {
  Peers.frames = [science("s", 0), flat("gone", 0)] + [1, 2, 3, 4].map(at => flat("f{at}", at))
  Peers.bad_data["gone"] = FakeResponse { status: 404 }
  Peers.download_ms = 1000
  with_tool(rules_of([Rule { ..two_flats, count: 5 }]), () => {
    expect run_command("--max-lost 0 s") == too_many_lost(0)
    expect files_in("calibrations") == files_of(["f1", "f2", "f3"])
    expect not Peers.downloads.has("f4")

    Peers.bad_data = Map()
    expect run_command("--max-lost 0 s").stdout.ends_with("5 frames, 2 newly downloaded.\n")
  })
}

test "a download that fails after the limit was passed doesn't hide why the run stopped" {
  Peers.frames = [science("s", 0), flat("busy", 1), flat("gone", 2)]
  Peers.bad_data["busy"] = FakeResponse { status: 503, delay_ms: 1000 }
  Peers.bad_data["gone"] = FakeResponse { status: 404 }
  with_tool(flat_rules, () => expect run_command("--max-lost 0 s") == too_many_lost(0))
}

type FrameCount = Int where 1 <= it <= 30
type ImageCount = Int where 1 <= it <= 3

// Each image has a filter of its own, with `flats` flats.
test "when the downloads are down, the run stops soon after the limit, however its sets are made" (
  images: ImageCount,
  flats: FrameCount,
  needed: FrameCount,
  is_404: Bool,
) {
  set_time_limit(120s)
  answer = if is_404 { FakeResponse { status: 404 } } else { FakeResponse { body: "Back soon" } }
  var command = "unknown"
  for image in 0..images {
    command.add(" s{image}")
    Peers.frames.push(frame("s{image}", "science", 0, filter: "{image}"))
    for at in 0..flats {
      Peers.frames.push(frame("f{image}-{at}", "flat", at, filter: "{image}"))
      Peers.bad_data["f{image}-{at}"] = answer
    }
  }

  with_tool(rules_of([Rule { ..two_flats, count: needed }]), () => {
    run = run_command(command)
    if images * flats > 20 {
      expect run == too_many_lost(20)
    } else {
      expect run.exit_code == 1 and run.stdout.count("Left out") == images * flats
    }

    expect files_in("calibrations") == []
  })

  // Three others may have been under way when the 21st was lost.
  expect Set.of(Peers.downloads).size <= 21 + 3
}
