// The whole command against the plain model, on random rules, archives and logs.
import json
import server/scenarios { CommandResult, FakeResponse, Peers, run_command }
import ../changes { Change }
import ../exposures { Frame, Name }
import ../main { with_tool }
import ../model { Camera, Kind, Model, Shot, Work }
import ../needs { Need }
import ../numbers { Tolerance }
import ../observatory { News, Observatory }
import ../random_models { random_model, random_preferences }
import ../samples { checksum, hour }
import ./results { files_in, files_of, too_many_lost }

with scenarios
with Peers = Observatory {}

fn rules_file(model: Model) -> Text {
  json.encode(Map.of(Camera.all, camera => {
    var kinds = Map.of(Kind.all, kind => (copy kind.name, needs_of(model, camera, kind)))
    for (owner, name) in model.spare_kinds {
      if owner == camera { kinds[name] = [] }
    }

    (copy camera.name, kinds)
  }))
}

fn needs_of(model: Model, camera: Camera, kind: Kind) -> List<Need> {
  model.needs(camera, kind).map(rule => {
    same = rule.same.map(name => Name(name))
    within =
      Map.of(rule.within, ((name, tenths)) => (Name(name), json.decode<Tolerance>("{tenths}e-1")))
    at_least = rule.at_least.map(name => Name(name))
    Need { kind: rule.kind.name, count: rule.count, same, max_days: rule.days, within, at_least }
  })
}

// Makes a model, and gives the observatory its shots and its work.
fn stock_random_model(
  seed: u64,
  has_numbers: Bool,
  has_preferences: Bool,
  image_count: Int,
) -> Model {
  var model = random_model(seed, image_count, has_numbers)
  if has_preferences { model.preferred = random_preferences(seed, model) }
  for shot in model.shots { archive_shot(shot) }
  for work in model.works { log_work(work) }
  model
}

fn archive_shot(shot: Shot) {
  Peers.frames.push(Frame {
    id: shot.id,
    instrument: shot.camera.name,
    kind: shot.kind.name,
    start: hour(shot.start),
    end: hour(shot.end),
    settings: samples.settings(shot.settings.map((name, value) => (name, value))),
    quality: if shot.fault is :bad_quality { "saturated" } else { "good" },
    sha256: checksum(shot.pixels),
  })

  for number in ["-1E-01", "0.3"] { Peers.unquote(shot.id, number) }
  if shot.fault is :damaged { Peers.bad_data[shot.id] = FakeResponse { body: "noise" } }
  if shot.fault is :gone { Peers.bad_data[shot.id] = FakeResponse { status: 404 } }
}

fn log_work(work: Work) {
  Peers.logs.get_or_insert(work.camera.name, []).push(Change {
    id: "work",
    start: hour(work.start),
    end: work.end.map(end => hour(end)),
    spoils: work.spoils,
  })
}

// Returns the tree's lines in the model's form.
fn outline(stdout: Str) -> List<Text> {
  stdout.lines().filter(line => line.starts_with("x") or line.contains("─")).map(line => {
    depth = (line.char_list().find_where(char => char is 'a'..='z') else panic("it has a name")) / 3
    words = line.cut_text("─ ").1 else line
    scaling = if words.cut_text("  exptime").1 is some(rest) {
      "  exptime{rest.cut_text("  ").0}"
    } else {
      ""
    }

    "{depth} {words.cut_text("  ").0}{scaling}{if line.contains("INCOMPLETE") { "!" } else { "" }}"
  })
}

fn prefer_options(model: Model) -> Text { model.preferred.map(id => " --prefer {id}").join("") }

fn lines_starting(run: CommandResult, words: Str) -> List<Text> {
  run.stdout.lines().filter(line => line.starts_with(words)).map(line => copy line)
}

test "the tree and the folder match a plain model" (
  seed: u64,
  ignores_filters: Bool,
  has_numbers: Bool,
  has_preferences: Bool,
) {
  set_time_limit(120s)
  var model = stock_random_model(seed, has_numbers, has_preferences, image_count: 4)
  Peers.ignores_filters = ignores_filters
  images = copy model.shots[..4]
  for image in images { model.draw(image) }

  if not has_numbers { expect model.fetched == model.stored }

  incomplete = images.count(image => not model.is_complete(image))
  frames = model.stored.size.with_noun("frame", "frames")
  with_tool(rules_file(model), () => {
    run = run_command("x0 x1 x2 x3 --max-lost {model.lost.size}{prefer_options(model)}")
    expect outline(run.stdout) == model.lines
    expect run.stdout.count("Left out") == model.lost.size
    expect lines_starting(run, "The rules") == model.warnings(images)
    expect lines_starting(run, "Preferred") == model.unused()
    expect run.stdout.ends_with(
      "4 images, {incomplete} incomplete. {frames}, {model.stored.size} newly downloaded.\n"
    )
    expect run.exit_code == if incomplete == 0 { 0 } else { 1 }
    expect files_in("calibrations") == files_of(model.fetched.keys()).sorted()
  })

  for id in Peers.downloads {
    expect Peers.downloads.count(each => each == id) == if Peers.bad_data.has(id) { 2 } else { 1 }
  }
}

test "a run stops if it may lose one frame fewer than the plain model does" (
  seed: u64,
  has_numbers: Bool,
  has_preferences: Bool,
) {
  set_time_limit(120s)
  var model = stock_random_model(seed, has_numbers, has_preferences, image_count: 4)
  for image in copy model.shots[..4] { model.draw(image) }
  if model.lost.is_empty() { return }

  limit = model.lost.size - 1
  with_tool(rules_file(model), () => {
    expect run_command("x0 x1 x2 x3 --max-lost {limit}{prefer_options(model)}")
      == too_many_lost(limit)
    expect files_in("calibrations").all(file => files_of(model.fetched.keys()).has(file))
  })
}

// Takes all that happens after `now` out of the observatory, to be told to it after some calls.
fn withhold_future(now: Moment, after: Int) {
  var news = News { after, frames: Peers.frames.filter(each => each.end > now), changes: [] }
  Peers.frames.retain(each => each.end <= now)
  for instrument in Peers.logs.keys() {
    log = Peers.logs.get(instrument) else panic("it was just listed")
    news.changes.extend(log.filter(work => work.start > now).map(work => (copy instrument, work)))
    Peers.logs[instrument] = log.filter(work => work.start <= now)
  }

  Peers.news = news
}

// Returns each exposure in the tree with each frame that calibrates it.
fn pairings(model: Model, stdout: Str) -> List<(Shot, Shot)> {
  var pairs = List<(Shot, Shot)>(), path = List<Shot>()
  for line in outline(stdout) {
    (depth, some(name)) = line.trim_suffix("!").cut(' ') else panic("it has a depth")
    shot = model.shots.first_where(each => each.id == name) else continue
    path.truncate((depth.to_int() else panic("it's a number")) / 2)
    if path.last() is some(target) { pairs.push((target, shot)) }
    path.push(shot)
  }

  pairs
}

// Returns the sizes of each exposure's sets, by the exposure's identifier.
fn set_sizes(stdout: Str) -> Map<Text, List<Int>> {
  var sizes = Map<Text, List<Int>>(), path = List<Text>()
  for line in outline(stdout) {
    words = line.trim_suffix("!").words().list()
    depth = words[0].to_int() else panic("it's a number")
    path.truncate(depth)
    if depth % 2 == 1 {
      sizes.get_or_insert(path[depth - 1], []).push(words[2].to_int() else panic("it's a number"))
    }

    path.push(words[1])
  }

  sizes
}

// The model only supplies the archive here, and has no say in the answers.
test "a preferred frame is used or named, never both, and no set is the shorter for it" (
  seed: u64,
  has_numbers: Bool,
) {
  set_time_limit(120s)
  model = stock_random_model(seed, has_numbers, has_preferences: true, image_count: 2)
  with_tool(rules_file(model), () => {
    plain = run_command("x0 x1 --max-lost 999")
    run = run_command("x0 x1 --max-lost 999{prefer_options(model)}")
    expect plain.exit_code is 0 | 1 and run.exit_code is 0 | 1
    for id in model.preferred {
      expect run.stdout.contains("─ {id}  ") != run.stdout.contains("frame {id} wasn't used")
    }

    sizes = set_sizes(run.stdout)
    for id, before in set_sizes(plain.stdout) {
      after = sizes.get(id) else continue  // A preferred frame took this one's place.
      for index, size in before { expect after[index] >= size }
    }
  })
}

type Picks = List<u8> where 1 <= it.size <= 6

test "whichever shots are named as images, the lines before the summary match the plain model" (
  seed: u64,
  picks: Picks,
  has_preferences: Bool,
) {
  set_time_limit(120s)
  var model =
    stock_random_model(seed, has_numbers: false, has_preferences: has_preferences, image_count: 2)
  images = picks.map(pick => model.shots[Int(pick) % model.shots.size])
  for image in images { model.draw(image) }

  with_tool(rules_file(model), () => {
    ids = images.map(image => image.id).join(" ")
    run = run_command("{ids} --max-lost 999{prefer_options(model)}")
    expect run.exit_code == if images.all(image => model.is_complete(image)) { 0 } else { 1 }

    expected = model.reminders(images)
    expect run.stdout.count("taken as an image") == expected.size
    last_lines = run.stdout.lines().map(line => copy line).last_items(expected.size + 1)
    expect last_lines[..expected.size] == expected
  })
}

type CallCount = Int where 0 <= it <= 12

test "whenever work is done and frames arrive, no tree crosses it" (
  seed: u64,
  after: CallCount,
  is_misspelled: Bool,
  has_numbers: Bool,
  has_preferences: Bool,
) {
  set_time_limit(120s)
  var model = stock_random_model(seed, has_numbers, has_preferences, image_count: 2)
  now = max(model.shots[0].end, model.shots[1].end)
  spoils: List<Text> = if is_misspelled { ["bias", "Flat"] } else { [] }
  for camera in Camera.all {
    work = Work { camera, start: now + 1, end: now + 2, spoils }
    log_work(work)
    model.works.push(work)
  }

  withhold_future(hour(now), after)
  with_tool(rules_file(model), () => {
    run = run_command("x0 x1{prefer_options(model)}")
    expect run.exit_code is 0 | 1 or run.stderr.contains("was logged during this run")
    for (target, shot) in pairings(model, run.stdout) { expect not model.is_crossed(target, shot) }
  })
}
