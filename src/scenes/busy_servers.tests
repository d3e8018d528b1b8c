// Servers that have a rate limit.
import server/scenarios { CommandResult, FakeResponse, Peers, run_command }
import ../main { with_tool }
import ../observatory { Observatory }
import ../samples { change, hour }
import ./nights { exposure, flat, stock_hazy_night }
import ./rule_files { flat_rules }

with scenarios
with Peers = Observatory {}

test "a run waits for a rate limit, and prints what it would have without one" {
  stock_hazy_night()
  images = List.filled_by(150, n => exposure("s{n}", "science", hour(0) + 1s * n, "filter=r"))
  Peers.frames.extend(images)
  ids = images.map(image => "{image.id}").join(" ")
  with_tool(flat_rules, () => {
    usual = run_command(ids)
    expect usual.exit_code == 0
    expect usual.stdout.ends_with("150 images, 0 incomplete. 2 frames, 2 newly downloaded.\n")

    Peers.has_rate_limit = true
    expect run_command("--out limited {ids}") == usual
  })
}

test "a download that always gets 429 stops the run, after two to five minutes" {
  stock_hazy_night()
  Peers.bad_data["a"] = FakeResponse { status: 429 }
  with_tool(flat_rules, () => {
    began = Clock.now()
    run = run_command("s")
    expect run == CommandResult {
      exit_code: 3,
      stderr: "calframes: can't download a: the peer is busy: 429\n",
    }

    expect 2m <= Clock.now() - began <= 5m
  })
}

// This has every kind of call: lookups, the check that the archive is up, later pages of a search
// and of the log, and downloads.
const busy_command = "--prefer d unknown s"

fn stock_busy_night() {
  stock_hazy_night()
  Peers.frames.extend([flat("e", 6), flat("f", 7)])
  Peers.logs["wfc"] = [900, 901, 902, 903].map(at => change("E{at}", at))
}

// Returns the times between the calls to this address.
fn waits_at(address: Str) -> List<Duration> {
  times = Peers.call_times.get(address) else panic("it was called")
  List.filled_by(times.size - 1, n => times[n + 1] - times[n])
}

test "whichever call keeps getting 429, it's tried for two minutes, with growing waits" {
  set_time_limit(120s)
  stock_busy_night()
  answer = FakeResponse {
    status: 429,
    body: `{"frames":[],"changes":[]}`,
    delay_ms: each(0, 59_000),
  }

  with_tool(flat_rules, () => {
    expect run_command(busy_command).exit_code == 1
    expect Peers.addresses.size == 10

    for index, address in Peers.addresses.keys() {
      Peers.bad_answers = Map.of_pairs([(address, answer)])
      Peers.call_times = Map()
      began = Clock.now()
      run = run_command("--out run-{index} {busy_command}")
      expect (address, run.exit_code, run.stdout) == (address, 3, "")
      expect waits_at(address).is_sorted() and waits_at(address).sum(wait => wait.ms()) >= 120_000
      expect Clock.now() - began <= 5m
    }
  })
}

table Refusal | status: Int | retry_after: Int? {
  limited     | 429         | none
  told        | 429         | 70
  unavailable | 503         | none
}

type Refusals = List<Refusal> where it.size <= 12

test "among any 429s, a call has five tries for other failures, and heeds Retry-After" (
  pick: u8,
  refusals: Refusals,
) {
  set_time_limit(120s)
  stock_busy_night()
  with_tool(flat_rules, () => {
    usual = run_command(busy_command)
    address = Peers.addresses.keys()[Int(pick) % Peers.addresses.size]
    Peers.call_times = Map()
    Peers.first_answers[address] = refusals.reversed().map(refusal => FakeResponse {
      status: refusal.status,
      headers: if refusal.retry_after is some(seconds) {
        [("retry-after", "{seconds}")]
      } else {
        []
      },
    })

    run = run_command("--out again {busy_command}")
    if refusals.count(refusal => refusal is not :limited) < 5 {
      expect run == usual
    } else {
      expect (run.exit_code, run.stdout) == (3, "")
    }

    for index, wait in waits_at(address).first_items(refusals.size) {
      expect wait >= 1s * (refusals[index].retry_after else 0)
    }
  })
}
