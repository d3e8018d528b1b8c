// Downloading frames, and what the folder holds afterward.
import file_trees
import tasks
import server/scenarios {
  Behavior, CommandResult, FakeResponse, Peers, main_host, read_file, run_command, set_peer,
  set_peer_behavior, start_command, wait, write_file,
}
import ../main { with_tool }
import ../observatory { Observatory }
import ../samples { change, frame }
import ./nights { bias, flat, night, science }
import ./results { files_in, files_of }
import ./rule_files { Rule, example_rules, flat_rules, rules_of, two_flats }

with scenarios
with Peers = Observatory {}

const night_frames: List<Text> = ["b1", "b2", "b3", "b4", "f1", "f2"]

test "a frame that serves many is downloaded and stored once" {
  Peers.frames = night()
  with_tool(example_rules, () => {
    expect run_command("s1 s2 --out night/frames").exit_code == 0
    expect files_in("night/frames") == files_of(night_frames)
  })

  expect Peers.downloads.sorted() == night_frames
}

test "four downloads run at once, and no more" {
  Peers.frames = [science("s", 0)]
  for at in 1..=12 { Peers.frames.push(bias("b{at}", at)) }
  Peers.download_ms = 200
  with_tool(
    rules_of([Rule { ..two_flats, kind: "bias", count: 12 }]),
    () => expect run_command("s").exit_code == 0,
  )

  starts = Peers.download_times
  in_hand = starts.map(now => starts.count(start => start <= now < start + 200ms))
  expect starts.size == 12 and in_hand.max() == 4
}

test "a later run only downloads what's missing or damaged" {
  Peers.frames = night()
  with_tool(example_rules, () => {
    expect run_command("f1").exit_code == 0
    write_file("calibrations/b3.fits", "pixels of b")
    Peers.downloads = []
    expect run_command("s2").stdout.ends_with("6 frames, 5 newly downloaded.\n")
    expect files_in("calibrations") == files_of(night_frames)
  })

  expect Peers.downloads.sorted() == ["b1", "b2", "b3", "f1", "f2"]
}

test "a frame that's damaged or gone gives way to the next nearest, and only one set tries it" {
  Peers.frames = [science("s1", 0), science("s2", 1), flat("f1", 2), flat("f2", 3), flat("f3", 99)]
  (answer, why) = each(
    (FakeResponse { body: "noise" }, "its data doesn't match its checksum"),
    (FakeResponse { status: 404 }, "the archive has no data for it"),
    (FakeResponse { status: 410 }, "the archive has no data for it"),
  )
  Peers.bad_data["f1"] = answer
  with_tool(flat_rules, () => {
    run = run_command("s1 s2")
    expect run.exit_code == 0 and run.stdout.count("f1") == 1 and run.stdout.count("f3") == 2
    expect run.stdout.ends_with(
      "Left out f1: {why}.\n2 images, 0 incomplete. 2 frames, 2 newly downloaded.\n"
    )
    expect files_in("calibrations") == files_of(["f2", "f3"])
  })

  expect Peers.downloads.sorted() == ["f1", "f1", "f2", "f3"]
}

test "a damaged frame with no stand-in leaves its set incomplete" {
  Peers.frames = [science("s", 0), flat("f1", 2), flat("f2", 3)]
  Peers.bad_data["f1"] = FakeResponse { body: "" }
  with_tool(flat_rules, () => {
    run = run_command("s")
    expect run.exit_code == 1 and run.stdout.contains("flat: 1 of 2  INCOMPLETE")
  })
}

test "a download that keeps failing stops the run" {
  Peers.frames = night()
  with_tool(example_rules, () => {
    failure = Behavior {
      path: "/frames/b3/data",
      response: each(:status(500), :status(403), :drop),
    }

    set_peer_behavior("archive", failure)
    run = run_command("s1")
    expect run.exit_code == 3 and run.stdout == "" and run.stderr.contains("can't download b3: ")
    expect read_file("calibrations/b3.fits") is none
  })
}

test "a download that breaks off stops the run, and isn't taken for a damaged frame" {
  Peers.frames = [science("s", 0), flat("f1", 1), flat("f2", 2), flat("f3", 3)]
  Peers.bad_data["f1"] = FakeResponse { headers: [("content-length", "12")], body: "pixels" }
  with_tool(flat_rules, () => {
    run = run_command("s")
    expect run.exit_code == 3 and run.stdout == ""
    expect run.stderr.contains("can't download f1: the response was incomplete")
    expect read_file("calibrations/f1.fits") is none
  })
}

test "the next run clears away the download that a kill interrupted, and nothing else" {
  Peers.frames = [science("s", 0), flat("F1", 1), flat("f1", 2)]
  with_tool(flat_rules, () => {
    write_file("calibrations/.mine", "notes")
    set_peer_behavior("archive", Behavior { path: "/frames/f1/data", send_duration: 20s })
    running = start_command("s")
    wait(18s)
    running.signal(:kill)
    expect files_in("calibrations").any(file => file_trees.is_unfinished(file.0))

    set_peer("archive", :ok)
    expect run_command("F1").exit_code == 0  // It downloads nothing, so it can't reuse that file.
    expect files_in("calibrations") == [(".mine", "notes")] + files_of(["F1"])

    expect run_command("s").exit_code == 0
    expect files_in("calibrations") == [(".mine", "notes")] + files_of(["F1", "f1"])
  })
}

// The filters r and R are different ones, and a Mac's disk takes their flats for one file.
test "on a disk that ignores case, a frame doesn't replace one with nearly its name" {
  Peers.frames = [
    frame("s1", "science", 0, filter: "r"),
    frame("s2", "science", 0, filter: "R"),
    frame("flat-r", "flat", 1, filter: "r"),
    frame("flat-R", "flat", 1, filter: "R"),
  ]
  with_tool(rules_of([Rule { ..two_flats, count: 1 }]), () => {
    main_host().edit_disk(disk => disk.ignores_case = true)
    expect run_command("s1 s2") == CommandResult {
      exit_code: 3,
      stderr: "calframes: can't save flat-R.fits beside flat-r.fits, on a disk that ignores case\n",
    }

    expect files_in("calibrations") == files_of(["flat-r"])
  })
}

table FlatName | id: Str {
  lower        | "ab"
  mixed        | "aB"
  upper        | "AB"
  other        | "c"
}

// The two flats that are needed in each of some runs, which share a folder.
type FlatNames = List<(FlatName, FlatName)> where it.size <= 3

test "every frame that any tree has listed is in the folder" (runs: FlatNames, ignores_case: Bool) {
  with_tool(flat_rules, () => {
    main_host().edit_disk(disk => disk.ignores_case = ignores_case)
    var needed = Set<Text>(), listed = Set<Text>()
    for (first, second) in runs {
      Peers.frames = [science("s", 0), flat(first.id, 1), flat(second.id, 1)]
      ids: List<Text> = [first.id, second.id]
      needed.extend(ids)
      have_one_name = Set.of(needed.map(id => id.lower_ascii())).size < needed.size

      run = run_command("s")
      if run.exit_code == 3 { expect ignores_case and have_one_name } else { listed.extend(ids) }
      for file in files_of(listed.keys()) { expect files_in("calibrations").has(file) }
    }
  })
}

test "a full disk, or a file in the folder's place, stops the run" {
  Peers.frames = night()
  with_tool(example_rules, () => {
    write_file("taken", "")
    expect run_command("s1 --out taken").exit_code == 3

    main_host().edit_disk(disk => disk.free_bytes = 0)
    run = run_command("s1")
    expect run.exit_code == 3 and run.stdout == ""
  })
}

test "two runs can share a folder at the same time" {
  Peers.frames = night()
  with_tool(example_rules, () => {
    runs = simulate(only: [], () => tasks.map(["s1", "s2"], image => run_command(image)))
    expect runs.all(run => run.exit_code == 0)
    expect files_in("calibrations") == files_of(night_frames)
  })
}

test "whatever fails, no frame is crossed or half saved, and the next run finishes the job" {
  Peers.frames = [science("s", 3), flat("before", 2), flat("f1", 5), flat("f2", 6)]
  Peers.logs["wfc"] = [change("E1", 2)]
  with_tool(flat_rules, () => {
    whole = files_of(["f1", "f2"])
    run = simulate(() => run_command("s"))
    expect run.exit_code != 1 and not run.stdout.contains("before")

    // A kill may leave a hidden temporary file, but only until the next run.
    expect files_in("calibrations").all(file => whole.has(file) or file_trees.is_unfinished(file.0))
    if run.exit_code == 0 { expect files_in("calibrations") == whole }

    expect run_command("s").exit_code == 0
    expect files_in("calibrations") == whole
  })
}
