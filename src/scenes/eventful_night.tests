// One night on which a run has every kind of thing to report.
import server/scenarios { CommandResult, FakeResponse, Peers, run_command }
import ../changes { Change }
import ../main { with_tool }
import ../observatory { Observatory }
import ../samples { hour }
import ./nights { five_seconds, flat, science }
import ./results { files_in, files_of }
import ./rule_files { any_two_flats, rules_of }

with scenarios
with Peers = Observatory {}

// The flat a is gone, and a change with a misspelled kind cuts off d.
fn stock_eventful_night() {
  frames = [science("s", 0), flat("a", 1), flat("b", 2), flat("c", 72), flat("d", 240)]
  Peers.frames = frames.map(each => five_seconds(each))
  Peers.bad_data["a"] = FakeResponse { status: 404 }
  Peers.logs["wfc"] = [Change { id: "E1", start: hour(192), end: hour(193), spoils: ["Flat"] }]
}

const eventful_tree = """
  s  2027-01-05T00:00:00Z
  └─ flat: 2 of 2
     ├─ b  2027-01-05T02:00:00Z
     └─ c  2027-01-08T00:00:00Z

  c  2027-01-08T00:00:00Z

  The rules for wfc have no kind "Flat", so a change that spoils it spoils every kind.
  Left out a: the archive has no data for it.
  Preferred frame d wasn't used.
  c was taken as an image, but its kind is flat. To prefer it, write --prefer c.
  2 images, 0 incomplete. 2 frames, 2 newly downloaded.

  """

test "the four kinds of line below the trees come in a fixed order" {
  stock_eventful_night()
  with_tool(rules_of([any_two_flats]), () => {
    expect run_command("--prefer d s c") == CommandResult { stdout: eventful_tree }
    expect files_in("calibrations") == files_of(["b", "c"])
  })
}

test "after six bare 429s, the log may still fail four times, but not five" {
  stock_eventful_night()
  failures = each(4, 5)
  Peers.first_answers["/changes?instrument=wfc"] = List.filled(failures, FakeResponse {
    status: 503,
  }) + List.filled(6, FakeResponse { status: 429 })

  with_tool(rules_of([any_two_flats]), () => {
    run = run_command("--prefer d s c")
    if failures == 4 {
      expect run == CommandResult { stdout: eventful_tree }
    } else {
      expect (run.exit_code, run.stdout) == (3, "") and run.stderr.contains("engineering log")
    }
  })
}
