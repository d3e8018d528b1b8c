// Random rules, archives and logs for the plain model.
import random { Rng }
import ./model { Camera, Fault, Kind, Model, Rule, Shot, Work, numbers }
import ./samples { pixels }

const setting_names: List<Text> = ["binning", "filter", "read mode"]
const numeric_names: List<Text> = ["exptime", "temp"]

// Kinds that no shot has. A camera's rules may or may not list them.
const other_kinds: List<Text> = ["arc", "sky"]

// The first `image_count` shots are science images. Rules that compare numbers are choosier, so
// they get a larger archive.
pub fn random_model(seed: u64, image_count: Int, has_numbers: Bool) -> Model {
  var rng = random.new(seed), model = Model { rules: random_rules(edit rng, has_numbers) }
  for _ in 0..image_count {
    model.shots.push(random_shot(edit rng, "x{model.shots.size}", :science))
  }

  for _ in 0..rng.below(if has_numbers { 150 } else { 60 }) {
    original = random_shot(edit rng, "x{model.shots.size}", Kind.all[1 + rng.below(3)])
    model.shots.push(original)
    if one_in(edit rng, 4) { model.shots.push(random_copy(edit rng, original)) }
  }

  for _ in 0..rng.below(5) { model.works.push(random_work(edit rng)) }
  for camera in Camera.all {
    for name in other_kinds.filter(_ => one_in(edit rng, 2)) {
      model.spare_kinds.push((camera, name))
    }
  }

  model
}

// Any of the shots, even an image or one that's named twice, and perhaps one that doesn't exist.
pub fn random_preferences(seed: u64, model: Model) -> List<Text> {
  var rng = random.new(~seed), ids: List<Text> = ["nobody"]
  ids.extend(model.shots.map(shot => shot.id))
  List.filled_by(1 + rng.below(min(ids.size, 40)), _ => ids[rng.below(ids.size)])
}

fn one_in(edit rng: Rng, count: Int) -> Bool { rng.below(count) == 0 }

fn random_camera(edit rng: Rng) -> Camera {
  if one_in(edit rng, 3) { :ir } else { :wfc }
}

// The times are few, so that ties and the exact ends of the windows are common.
fn random_hour(edit rng: Rng) -> Int { (rng.below(41) - 20) * 6 }

fn random_length(edit rng: Rng) -> Int {
  if one_in(edit rng, 3) { 3 * rng.below(12) } else { 0 }
}

// A kind only needs later kinds, so no needs go round in a circle. It may need one kind twice.
fn random_rules(edit rng: Rng, has_numbers: Bool) -> List<Rule> {
  var rules = List<Rule>()
  for camera in Camera.all {
    for index, target in Kind.all[..3] {
      for _ in 0..(if target is :science { 1 + rng.below(3) } else { rng.below(3) }) {
        rules.push(Rule {
          camera,
          target,
          kind: Kind.all[index + 1 + rng.below(3 - index)],
          count: 1 + rng.below(3),
          same: setting_names.filter(_ => one_in(edit rng, 3)),
          days: 1 + rng.below(9),
          within: numeric_names
            .filter(_ => has_numbers and one_in(edit rng, 4))
            .map(name => { (name, [0, 1, 3, 4, 8][rng.below(5)]) }),
          at_least: if has_numbers and not one_in(edit rng, 3) { "exptime" } else { none },
        })
      }
    }
  }

  rules
}

fn random_shot(edit rng: Rng, id: Str, kind: Kind) -> Shot {
  var settings = Map<Text, Text>()
  for name in setting_names {
    if not one_in(edit rng, 20) {
      settings[name] = if one_in(edit rng, 5) { "b" } else { "a" }
    }
  }

  for name in numeric_names {
    if not one_in(edit rng, 20) {
      settings[name] = if one_in(edit rng, 20) { "1." } else { numbers[rng.below(numbers.size)].0 }
    }
  }

  start = random_hour(edit rng)
  Shot {
    id,
    pixels: pixels(id),
    camera: random_camera(edit rng),
    kind,
    start,
    end: start + random_length(edit rng),
    settings,
    fault: if one_in(edit rng, 3) { Fault.all[rng.below(4)] } else { :sound },
  }
}

// The copy has faults of its own, and its record may even give another time, or other settings.
fn random_copy(edit rng: Rng, original: Shot) -> Shot {
  other = random_shot(edit rng, "{original.id}+copy", original.kind)
  if one_in(edit rng, 2) { other } else { Shot { ..original, id: other.id, fault: other.fault } }
}

fn random_work(edit rng: Rng) -> Work {
  start = random_hour(edit rng) + 3 * rng.below(2)
  Work {
    camera: random_camera(edit rng),
    start,
    end: if one_in(edit rng, 5) { none } else { start + random_length(edit rng) },
    spoils: Kind.all.filter(_ => one_in(edit rng, 3)).map(kind => random_spelling(edit rng, kind))
      + other_kinds.filter(_ => one_in(edit rng, 6)),
  }
}

fn random_spelling(edit rng: Rng, kind: Kind) -> Text {
  match rng.below(20) {
    0 => kind.name.upper_ascii()
    1 => "{kind.name}s"
    2 => " {kind.name}"
    3 => copy kind.name[1..]
    4 => ""
    else => copy kind.name
  }
}

test "the models often have scaled sets, both full and short, and values that are abandoned" {
  models = List.filled_by(100, seed => {
    var model = random_model(u64(seed), image_count: 4, has_numbers: true)
    for image in copy model.shots[..4] { model.draw(image) }
    model
  })

  is_short = each(false, true)
  expect models.count(model => {
    model.lines.any(line => line.contains(" for ") and line.ends_with("!") == is_short)
  }) >= 20

  expect models.count(model => model.fetched != model.stored) >= 5
}

test "preferring shots often changes a set's size, or just its shots" {
  var fuller = 0, changed = 0
  for seed in u64(0)..100 {
    plain = random_model(seed, image_count: 4, has_numbers: true)
    model = Model { ..plain, preferred: random_preferences(seed, plain) }
    image = plain.shots[0]
    for rule in plain.needs(image.camera, image.kind) {
      (before, after) = (plain.set(image, rule), model.set(image, rule))
      if after.size > before.size { fuller += 1 } else if after != before { changed += 1 }
    }
  }

  expect fuller >= 5 and changed >= 5
}
