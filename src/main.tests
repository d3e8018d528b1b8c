// These tests run the real main against a fake observatory, on a simulated network and disk.
import json
import server/scenarios {
  CommandResult, FakeResponse, Peers, peer_address, run_command, set_peer, write_file,
}
import ./changes { Change }
import ./exposures { Frame, Name }
import ./model { Camera, Kind, Model, Shot, Work }
import ./needs { Need }
import ./numbers { Tolerance }
import ./observatory { News, Observatory, Outage }
import ./random_models { random_model, random_preferences }
import ./samples { change, checksum, hour }
import ./scenes/nights { bias, flat, science, stock_hazy_night }
import ./scenes/results { files_in, files_of, too_many_lost }
import ./scenes/rule_files { Rule, any_two_flats, example_rules, flat_rules, rules_of, two_flats }

with scenarios
with Peers = Observatory {}

// Runs the scene with these rules, and with the fake observatory at both addresses.
pub fn with_tool(rules: [u8], scene: fn()) {
  variables: [Str] = ["ARCHIVE_URL={peer_address("archive")}", "LOG_URL={peer_address("log")}"]
  scenarios.run(main, autostart: false, settings: variables, files: [("rules.json", rules)], scene)
}

// Runs the command with neither address set. It has to exit with 2, and say these words.
fn expect_refusal(rules: Str, command: Str, words: Str) {
  scenarios.run(main, autostart: false, files: [("rules.json", rules.bytes)], () => {
    run = run_command(command)
    expect (run.exit_code, run.stdout) == (2, "") and run.stderr.contains(words)
  })
}

// ## Failures

test "a server that fails stops the run, and nothing is printed" {
  Peers.frames = [science("s", 3), flat("f1", 1), flat("f2", 2)]
  (server, words) = each(("archive", "the archive"), ("log", "the engineering log"))
  with_tool(flat_rules, () => {
    set_peer(server, each(:down, :stall, :drop, :status(500), :status(403)))
    run = run_command("s")
    expect run.exit_code == 3 and run.stdout == ""
    expect run.stderr.contains("calframes: can't ask {words}: ")
  })
}

// After the first search, a proxy has no route to the archive, or shows a maintenance page.
test "an archive that goes down isn't taken to have lost its frames" {
  Peers.frames = [science("s", 0), flat("f1", 1), flat("f2", 2)]
  answer = each(FakeResponse { status: 404 }, FakeResponse { body: "<h1>Back soon</h1>" })
  Peers.outage = Outage { after: 3, length: 1000, answer }
  with_tool(rules_of([Rule { ..two_flats, max_days: 1 }]), () => {
    run = run_command("s")
    expect (run.exit_code, run.stdout) == (3, "")
  })
}

test "a wrong address isn't taken for an archive without the image" {
  Peers.outage = Outage { after: 0, length: 1000, answer: FakeResponse { status: 404 } }
  with_tool(flat_rules, () => {
    run = run_command("s")
    expect run.exit_code == 3 and run.stderr.contains("can't ask the archive")
  })
}

// Whether the protocol gives this answer a meaning, so that it isn't a failure.
fn is_meaningful(answer: FakeResponse, address: Str) -> Bool {
  if address.contains("?") { return false }
  answer.status is 404 | 410 or (answer.status == 200 and address.ends_with("/data"))
}

// It has a second page of the log and of a search, a wider search, and a frame's own needs.
test "whichever one call fails, its answer isn't taken for an empty one" {
  set_time_limit(120s)
  Peers.frames = [science("s", 0), flat("f1", -2), flat("f2", -47)]
  for at in -28..-24 { Peers.frames.push(bias("b{-at}", at)) }
  Peers.logs["wfc"] = [100, 200, 300, 400].map(at => change("E{at}", at))
  answer = each(
    FakeResponse { status: 404, body: `{"frames":[],"changes":[]}` },
    FakeResponse { status: 410 },
    FakeResponse { status: 403 },
    FakeResponse { status: 503 },
    FakeResponse { status: 204 },
    FakeResponse { status: 0 },
    FakeResponse { body: `{}` },
    FakeResponse { body: `{"frames":null,"changes":null}` },
    FakeResponse { body: `{"frames":[{"id":"f3"}],"changes":[{"id":"E5"}]}` },
    FakeResponse { body: `{"frames":[],"changes":[` },
  )
  with_tool(example_rules, () => {
    expect run_command("s").exit_code == 0
    addresses = Peers.addresses.keys()
    expect addresses.any(each => each.starts_with("/changes?") and each.contains("&page="))
    expect addresses.any(each => each.starts_with("/frames?") and each.contains("&page="))

    for index, address in addresses.filter(each => not is_meaningful(answer, each)) {
      Peers.bad_answers = Map.of_pairs([(address, answer)])
      run = run_command("s --out run-{index}")
      expect (address, run.exit_code, run.stdout) == (address, 3, "")
    }
  })
}

// Leaves out why each frame was lost. An outage can make one that's gone look damaged, or the
// reverse.
fn gist(run: CommandResult) -> (Int, List<Text>) {
  lines = run.stdout.lines().map(line => {
    copy if line.starts_with("Left out") { line.cut(':').0 } else { line }
  })

  (run.exit_code, lines)
}

// Besides sound frames, it has one that's gone, one that's damaged and an image that's unknown.
test "whenever the archive is out, the run either stops or gives the same tree as without that" {
  set_time_limit(120s)
  Peers.frames = [science("s1", 0), science("s2", 5)] + [1, 2, 3, 4, 5].map(at => flat("f{at}", at))
  Peers.bad_data["f1"] = FakeResponse { status: 404 }
  Peers.bad_data["f4"] = FakeResponse { body: "noise" }
  length = each(1, 2, 3, 1000)
  answer = each(
    FakeResponse { status: 404 },
    FakeResponse { status: 410 },
    FakeResponse { body: "<h1>Back soon</h1>" },
    FakeResponse { body: `{"status":"maintenance"}` },
  )
  with_tool(flat_rules, () => {
    usual = run_command("s1 unknown s2")
    expect usual.exit_code == 1

    call_count = Peers.calls
    for after in 0..call_count {
      Peers.outage = Outage { after: Peers.calls + after, length, answer }
      run = run_command("s1 unknown s2 --out run-{after}")
      expect gist(run) == gist(usual) or (run.exit_code, run.stdout) == (3, "")
    }
  })
}

test "a failed lookup isn't taken for a preferred frame that the archive doesn't have" {
  stock_hazy_night()
  Peers.bad_answers["/frames/d"] =
    each(FakeResponse { status: 403 }, FakeResponse { status: 503 }, FakeResponse { body: "\{\}" })
  with_tool(flat_rules, () => {
    run = run_command("--prefer d s")
    expect (run.exit_code, run.stdout) == (3, "") and run.stderr.contains("can't ask the archive")
  })
}

test "a brief outage doesn't make a preferred frame unknown" {
  stock_hazy_night()
  Peers.outage = Outage { after: 0, length: 1, answer: FakeResponse { status: 404 } }
  with_tool(flat_rules, () => {
    expect run_command("--prefer d s").exit_code == 0
    expect files_in("calibrations") == files_of(["a", "d"])
  })
}

test "a search that contradicts a preferred frame's record stops the run" {
  stock_hazy_night()
  Peers.frames.push(flat("d", 3))
  with_tool(flat_rules, () => {
    expect run_command("--prefer d s") == CommandResult {
      exit_code: 3,
      stderr: "calframes: the archive gave two different records for d\n",
    }
  })
}

test "two different records for one identifier stop the run" {
  other = each(
    flat("f", 2),
    Frame { ..flat("f", 1), quality: "saturated" },
    Frame { ..flat("f", 1), sha256: checksum("other pixels") },
  )
  Peers.frames = [science("s", 3), flat("f", 1), other]
  with_tool(flat_rules, () => {
    expect run_command("s") == CommandResult {
      exit_code: 3,
      stderr: "calframes: the archive gave two different records for f\n",
    }
  })
}

test "a mistake in the command or the rules exits with 2" {
  with_tool(flat_rules, () => {
    expect run_command("").exit_code == 2
    expect run_command("../s").exit_code == 2
    expect run_command("s --rules other.json") == CommandResult {
      exit_code: 2,
      stderr: "calframes: can't read the rules: \"other.json\": no such file or folder\n",
    }

    write_file("other.json", rules_of([Rule { ..two_flats, count: 0 }]))
    run = run_command("s --rules other.json")
    expect run.exit_code == 2 and run.stderr.contains("wfc.science[0].count")
  })
}

// Neither address is set, so identifiers that are accepted get as far as that.
test "--prefer takes an identifier, any number of times" {
  (command, words) = each(
    ("--prefer d s", "ARCHIVE_URL"),
    ("--prefer c d s d", "ARCHIVE_URL"),
    ("--prefer d --max-lost 0 --prefer WFC.2027-01-04T22:10:00 --prefer d s", "ARCHIVE_URL"),
    ("--prefer ../d s", "--prefer"),
    ("s --prefer", "--prefer"),
    ("s --prefer=", "--prefer"),
    ("--prefer --max-lost 0 s", "--prefer"),
  )
  expect_refusal(flat_rules, command, words)
}

// Neither address is set, so a limit that's accepted gets as far as that.
test "the limit on lost frames is any whole number from 0 up" {
  (limit, words) = each(
    ("-1", "--max-lost"),
    ("2.5", "--max-lost"),
    ("1e3", "--max-lost"),
    ("many", "--max-lost"),
    ("0", "ARCHIVE_URL"),
    ("1000000", "ARCHIVE_URL"),
    ("100000000000000000000", "ARCHIVE_URL"),
  )
  rules = rules_of([any_two_flats], other_kinds: ["arc"])
  expect_refusal(rules, "--max-lost {limit} s", words)
}

// Neither address is set, so rules that are accepted get as far as that.
test "a wrong rule about a number exits with 2, and names the setting" {
  (fields, words) = each(
    (
      `"same": ["binning"], "within": {"ccdtemp": 0.5, "exptime": 180, "gain": 0}, "at_least": "exptime"`,
      "ARCHIVE_URL",
    ),
    (`"same": ["binning", "exptime"], "at_least": "exptime"`, "exptime"),
    (`"same": ["binning"], "within": {"ccdtemp": -0.5}`, "ccdtemp"),
    (`"same": ["binning"], "within": {"ccdtemp": "0.5"}`, "ccdtemp"),
    (`"same": ["filter"], "within": {"moon": true}`, "moon"),
    (`"same": ["filter"], "within": {"moon": null}`, "moon"),
    (`"same": ["filter", true]`, "same"),
  )
  need = `{"kind": "dark", "count": 3, "max_days": 14, ` + fields + "\}"
  rules = `{"wfc": {"dark": [], "science": [` + need + "]\}\}"
  expect_refusal(rules, "s", words)
}

test "a slip in any instrument's rules exits with 2, and is named" {
  circular = rules_of([
    any_two_flats,
    Rule { target: "flat", kind: "dark" },
    Rule { target: "dark", kind: "flat" },
  ])
  misspelled = `
    {"wfc": {"science": [{"kind": "flat", "count": 2, "same": [], "max_days": 7}], "flat": []},
     "ir": {"science": [{"kind": "falt", "count": 2, "same": [], "max_days": 7}], "flat": []}}
    `
  unknown_field = `
    {"wfc": {"science": [{"kind": "flat", "count": 2, "same": [], "max_days": 7, "min_days": 1}],
             "flat": []}}
    `
  (rules, words) = each((circular, "circle"), (misspelled, "falt"), (unknown_field, "min_days"))
  expect_refusal(rules, "s", words)
}

test "--rules is read in place of rules.json" {
  files: [(Str, [u8])] = [
    ("rules.json", "not JSON".bytes),
    ("night/wfc.json", rules_of([any_two_flats]).bytes),
  ]
  scenarios.run(main, autostart: false, files: files, () => {
    run = run_command("--rules night/wfc.json s")
    expect (run.exit_code, run.stdout) == (2, "") and run.stderr.contains("ARCHIVE_URL")
  })
}

test "a preferred frame doesn't stand in for an image" {
  expect_refusal(rules_of([any_two_flats]), "--prefer d", "IMAGE")
}

test "both servers have to be named" {
  scenarios.run(
    main,
    autostart: false,
    settings: ["ARCHIVE_URL=http://archive.example"],
    files: [("rules.json", example_rules)],
    () => {
      expect run_command("s")
        == CommandResult { exit_code: 2, stderr: "calframes: LOG_URL isn't set\n" }
    },
  )
}

// ## Against a plain model

fn rules_file(model: Model) -> Text {
  json.encode(Map.of(Camera.all, camera => {
    var kinds = Map.of(Kind.all, kind => (copy kind.name, needs_of(model, camera, kind)))
    for (owner, name) in model.spare_kinds {
      if owner == camera { kinds[name] = [] }
    }

    (copy camera.name, kinds)
  }))
}

fn needs_of(model: Model, camera: Camera, kind: Kind) -> List<Need> {
  model.needs(camera, kind).map(rule => {
    same = rule.same.map(name => Name(name))
    within =
      Map.of(rule.within, ((name, tenths)) => (Name(name), json.decode<Tolerance>("{tenths}e-1")))
    at_least = rule.at_least.map(name => Name(name))
    Need { kind: rule.kind.name, count: rule.count, same, max_days: rule.days, within, at_least }
  })
}

// Makes a model, and gives the observatory its shots and its work.
fn stock_random_model(
  seed: u64,
  has_numbers: Bool,
  has_preferences: Bool,
  image_count: Int,
) -> Model {
  var model = random_model(seed, image_count, has_numbers)
  if has_preferences { model.preferred = random_preferences(seed, model) }
  for shot in model.shots { archive_shot(shot) }
  for work in model.works { log_work(work) }
  model
}

fn archive_shot(shot: Shot) {
  Peers.frames.push(Frame {
    id: shot.id,
    instrument: shot.camera.name,
    kind: shot.kind.name,
    start: hour(shot.start),
    end: hour(shot.end),
    settings: samples.settings(shot.settings.map((name, value) => (name, value))),
    quality: if shot.fault is :bad_quality { "saturated" } else { "good" },
    sha256: checksum(shot.pixels),
  })

  for number in ["-1E-01", "0.3"] { Peers.unquote(shot.id, number) }
  if shot.fault is :damaged { Peers.bad_data[shot.id] = FakeResponse { body: "noise" } }
  if shot.fault is :gone { Peers.bad_data[shot.id] = FakeResponse { status: 404 } }
}

fn log_work(work: Work) {
  Peers.logs.get_or_insert(work.camera.name, []).push(Change {
    id: "work",
    start: hour(work.start),
    end: work.end.map(end => hour(end)),
    spoils: work.spoils,
  })
}

// Returns the tree's lines in the model's form.
fn outline(stdout: Str) -> List<Text> {
  stdout.lines().filter(line => line.starts_with("x") or line.contains("─")).map(line => {
    depth = (line.char_list().find_where(char => char is 'a'..='z') else panic("it has a name")) / 3
    words = line.cut_text("─ ").1 else line
    scaling = if words.cut_text("  exptime").1 is some(rest) {
      "  exptime{rest.cut_text("  ").0}"
    } else {
      ""
    }

    "{depth} {words.cut_text("  ").0}{scaling}{if line.contains("INCOMPLETE") { "!" } else { "" }}"
  })
}

fn prefer_options(model: Model) -> Text { model.preferred.map(id => " --prefer {id}").join("") }

fn lines_starting(run: CommandResult, words: Str) -> List<Text> {
  run.stdout.lines().filter(line => line.starts_with(words)).map(line => copy line)
}

test "the tree and the folder match a plain model" (
  seed: u64,
  ignores_filters: Bool,
  has_numbers: Bool,
  has_preferences: Bool,
) {
  set_time_limit(120s)
  var model = stock_random_model(seed, has_numbers, has_preferences, image_count: 4)
  Peers.ignores_filters = ignores_filters
  images = copy model.shots[..4]
  for image in images { model.draw(image) }

  if not has_numbers { expect model.fetched == model.stored }

  incomplete = images.count(image => not model.is_complete(image))
  frames = model.stored.size.with_noun("frame", "frames")
  with_tool(rules_file(model), () => {
    run = run_command("x0 x1 x2 x3 --max-lost {model.lost.size}{prefer_options(model)}")
    expect outline(run.stdout) == model.lines
    expect run.stdout.count("Left out") == model.lost.size
    expect lines_starting(run, "The rules") == model.warnings(images)
    expect lines_starting(run, "Preferred") == model.unused()
    expect run.stdout.ends_with(
      "4 images, {incomplete} incomplete. {frames}, {model.stored.size} newly downloaded.\n"
    )
    expect run.exit_code == if incomplete == 0 { 0 } else { 1 }
    expect files_in("calibrations") == files_of(model.fetched.keys()).sorted()
  })

  for id in Peers.downloads {
    expect Peers.downloads.count(each => each == id) == if Peers.bad_data.has(id) { 2 } else { 1 }
  }
}

test "a run stops if it may lose one frame fewer than the plain model does" (
  seed: u64,
  has_numbers: Bool,
  has_preferences: Bool,
) {
  set_time_limit(120s)
  var model = stock_random_model(seed, has_numbers, has_preferences, image_count: 4)
  for image in copy model.shots[..4] { model.draw(image) }
  if model.lost.is_empty() { return }

  limit = model.lost.size - 1
  with_tool(rules_file(model), () => {
    expect run_command("x0 x1 x2 x3 --max-lost {limit}{prefer_options(model)}")
      == too_many_lost(limit)
    expect files_in("calibrations").all(file => files_of(model.fetched.keys()).has(file))
  })
}

// Takes all that happens after `now` out of the observatory, to be told to it after some calls.
fn withhold_future(now: Moment, after: Int) {
  var news = News { after, frames: Peers.frames.filter(each => each.end > now), changes: [] }
  Peers.frames.retain(each => each.end <= now)
  for instrument in Peers.logs.keys() {
    log = Peers.logs.get(instrument) else panic("it was just listed")
    news.changes.extend(log.filter(work => work.start > now).map(work => (copy instrument, work)))
    Peers.logs[instrument] = log.filter(work => work.start <= now)
  }

  Peers.news = news
}

// Returns each exposure in the tree with each frame that calibrates it.
fn pairings(model: Model, stdout: Str) -> List<(Shot, Shot)> {
  var pairs = List<(Shot, Shot)>(), path = List<Shot>()
  for line in outline(stdout) {
    (depth, some(name)) = line.trim_suffix("!").cut(' ') else panic("it has a depth")
    shot = model.shots.first_where(each => each.id == name) else continue
    path.truncate((depth.to_int() else panic("it's a number")) / 2)
    if path.last() is some(target) { pairs.push((target, shot)) }
    path.push(shot)
  }

  pairs
}

// Returns the sizes of each exposure's sets, by the exposure's identifier.
fn set_sizes(stdout: Str) -> Map<Text, List<Int>> {
  var sizes = Map<Text, List<Int>>(), path = List<Text>()
  for line in outline(stdout) {
    words = line.trim_suffix("!").words().list()
    depth = words[0].to_int() else panic("it's a number")
    path.truncate(depth)
    if depth % 2 == 1 {
      sizes.get_or_insert(path[depth - 1], []).push(words[2].to_int() else panic("it's a number"))
    }

    path.push(words[1])
  }

  sizes
}

// The model only supplies the archive here, and has no say in the answers.
test "a preferred frame is used or named, never both, and no set is the shorter for it" (
  seed: u64,
  has_numbers: Bool,
) {
  set_time_limit(120s)
  model = stock_random_model(seed, has_numbers, has_preferences: true, image_count: 2)
  with_tool(rules_file(model), () => {
    plain = run_command("x0 x1 --max-lost 999")
    run = run_command("x0 x1 --max-lost 999{prefer_options(model)}")
    expect plain.exit_code is 0 | 1 and run.exit_code is 0 | 1
    for id in model.preferred {
      expect run.stdout.contains("─ {id}  ") != run.stdout.contains("frame {id} wasn't used")
    }

    sizes = set_sizes(run.stdout)
    for id, before in set_sizes(plain.stdout) {
      after = sizes.get(id) else continue  // A preferred frame took this one's place.
      for index, size in before { expect after[index] >= size }
    }
  })
}

type Picks = List<u8> where 1 <= it.size <= 6

test "whichever shots are named as images, the lines before the summary match the plain model" (
  seed: u64,
  picks: Picks,
  has_preferences: Bool,
) {
  set_time_limit(120s)
  var model =
    stock_random_model(seed, has_numbers: false, has_preferences: has_preferences, image_count: 2)
  images = picks.map(pick => model.shots[Int(pick) % model.shots.size])
  for image in images { model.draw(image) }

  with_tool(rules_file(model), () => {
    ids = images.map(image => image.id).join(" ")
    run = run_command("{ids} --max-lost 999{prefer_options(model)}")
    expect run.exit_code == if images.all(image => model.is_complete(image)) { 0 } else { 1 }

    expected = model.reminders(images)
    expect run.stdout.count("taken as an image") == expected.size
    last_lines = run.stdout.lines().map(line => copy line).last_items(expected.size + 1)
    expect last_lines[..expected.size] == expected
  })
}

type CallCount = Int where 0 <= it <= 12

test "whenever work is done and frames arrive, no tree crosses it" (
  seed: u64,
  after: CallCount,
  is_misspelled: Bool,
  has_numbers: Bool,
  has_preferences: Bool,
) {
  set_time_limit(120s)
  var model = stock_random_model(seed, has_numbers, has_preferences, image_count: 2)
  now = max(model.shots[0].end, model.shots[1].end)
  spoils: List<Text> = if is_misspelled { ["bias", "Flat"] } else { [] }
  for camera in Camera.all {
    work = Work { camera, start: now + 1, end: now + 2, spoils }
    log_work(work)
    model.works.push(work)
  }

  withhold_future(hour(now), after)
  with_tool(rules_file(model), () => {
    run = run_command("x0 x1{prefer_options(model)}")
    expect run.exit_code is 0 | 1 or run.stderr.contains("was logged during this run")
    for (target, shot) in pairings(model, run.stdout) { expect not model.is_crossed(target, shot) }
  })
}
