// A slow, plain version of the whole command, written from the spec. It sees the entire archive at
// once, counts in whole hours, and calls none of the program's code.

pub type Camera = wfc | ir
pub type Kind = science | flat | dark | bias
pub type Fault = sound | bad_quality | damaged | gone

// On this camera, an exposure of the kind `target` needs frames of `kind`.
pub data Rule {
  camera: Camera,
  target: Kind,
  kind: Kind,
  count: Int,
  same: List<Text>,
  days: Int,
  within: List<(Text, Int)>,  // Each tolerance is in tenths.
  at_least: Text?,
}

// The only numbers that a setting can be, each with its value in tenths.
pub const numbers: List<(Text, Int)> = [
  ("-0.1", -1),
  ("-1E-01", -1),
  ("0.2", 2),
  ("+00.20", 2),
  ("0.3", 3),
  ("30e-2", 3),
  ("1", 10),
]

// An exposure. Two with the same `pixels` are copies of each other.
pub data Shot {
  id: Text,
  pixels: Text,
  camera: Camera,
  kind: Kind,
  start: Int,
  end: Int,
  settings: Map<Text, Text>,
  fault: Fault,
}

fn Shot.tenths(self, name: Str) -> Int? {
  text = try @settings.get(name)
  (try numbers.first_where(number => number.0 == text)).1
}

// Without `at_least`, all shots have one value.
fn Rule.value(self, shot: Shot) -> Int? {
  if @at_least is some(name) { shot.tenths(name) } else { 0 }
}

// With no end, the work is still going on. `spoils` has whatever the engineer typed.
pub data Work { camera: Camera, start: Int, end: Int?, spoils: List<Text> }

pub data Model {
  rules: List<Rule> = [],
  spare_kinds: List<(Camera, Text)> = [],  // The rules list these too, though nothing needs them.
  shots: List<Shot> = [],
  works: List<Work> = [],
  preferred: List<Text> = [],  // As they're given, with any repeats.
  lines: List<Text> = [],
  stored: Set<Text> = Set(),   // The frames of the tree's sets.
  fetched: Set<Text> = Set(),  // Those, and the sound frames of values that were abandoned.
  lost: Set<Text> = Set(),
  drawn: Set<Text> = Set(),
}

pub fn Model.needs(self, camera: Camera, kind: Kind) -> List<Rule> {
  @rules.filter(rule => rule.camera == camera and rule.target == kind)
}

fn Model.lists(self, camera: Camera, name: Str) -> Bool {
  Kind.from_name(name) is not none or @spare_kinds.has((camera, copy name))
}

// Work is only harmless to a kind if it names some others, and the rules list them all.
fn Model.is_harmless(self, work: Work, kind: Kind) -> Bool {
  not work.spoils.is_empty()
    and work.spoils.all(name => name != kind.name and @lists(work.camera, name))
}

// The lines about the kinds that the rules don't list. Every image has a set.
pub fn Model.warnings(self, images: [Shot]) -> List<Text> {
  var unlisted = List<(Text, Text)>()
  for work in @works {
    if not images.any(image => image.camera == work.camera) { continue }
    for name in work.spoils.filter(each => not @lists(work.camera, each)) {
      unlisted.push_unique((copy work.camera.name, name))
    }
  }

  unlisted.sorted().map(((camera, name)) => {
    "The rules for {camera} have no kind \"{name}\", so a change that spoils it spoils every kind."
  })
}

// The lines about the preferred shots that no set has, once the images have been drawn.
pub fn Model.unused(self) -> List<Text> {
  var lines = List<Text>()
  for id in @preferred {
    if not @stored.has(id) { lines.push_unique("Preferred frame {id} wasn't used.") }
  }

  lines
}

// The lines about the shots that were named as images, but may have been meant for --prefer.
pub fn Model.reminders(self, images: [Shot]) -> List<Text> {
  var lines = List<Text>()
  for image in images.filter(each => not @preferred.has(each.id)) {
    for rule in @rules.filter(each => each.camera == image.camera and each.kind == image.kind) {
      lines.push_unique(
        "{image.id} was taken as an image, but its kind is {rule.kind.name}. "
          + "To prefer it, write --prefer {image.id}."
      )
    }
  }

  lines
}

// Looks at every hour from the first exposure's start to the last one's end.
pub fn Model.is_crossed(self, target: Shot, shot: Shot) -> Bool {
  for work in @works {
    if work.camera != target.camera or @is_harmless(work, shot.kind) { continue }
    for hour in min(target.start, shot.start)..=max(target.end, shot.end) {
      if work.start <= hour <= (work.end else hour) { return true }
    }
  }

  false
}

fn Model.is_suitable(self, target: Shot, rule: Rule, shot: Shot) -> Bool {
  shot.camera == target.camera
    and shot.kind == rule.kind
    and shot.fault is not :bad_quality
    and rule.same.all(name => target.settings.has(name))
    and rule.same.all(name => shot.settings.get(name) == target.settings.get(name))
    and rule.within.all(((name, tolerance)) => {
      shot.tenths(name) is some(a) and target.tenths(name) is some(b) and (a - b).abs() <= tolerance
    })
    and (rule.value(shot) is some(value) and rule.value(target) is some(own) and value >= own)
    and ((shot.start - target.start).abs() <= rule.days * 24 or @preferred.has(shot.id))
    and not @is_crossed(target, shot)
}

// Returns the set that the target would have, if the archive had only these shots, all sound.
fn Model.set_from(self, shots: [Shot], target: Shot, rule: Rule) -> List<Shot> {
  suitable = shots
    .filter(shot => @is_suitable(target, rule, shot))
    .sorted_by(
      each => (not @preferred.has(each.id), (each.start - target.start).abs(), each.id[..])
    )
  var fullest = List<Shot>()
  for value in suitable.filter_map(shot => rule.value(shot)).sorted() {
    var set = List<Shot>()
    for shot in suitable.filter(each => rule.value(each) == value) {
      if not set.any(earlier => earlier.pixels == shot.pixels) { set.push(shot) }
      if set.size == rule.count { return set }
    }

    if set.size > fullest.size { fullest = set }
  }

  fullest
}

pub fn Model.set(self, target: Shot, rule: Rule) -> List<Shot> {
  @set_from(@shots.filter(shot => shot.fault is :sound), target, rule)
}

// Nobody knows that a shot is gone or damaged until a set has tried it.
fn Model.fetch(edit self, target: Shot, rule: Rule) {
  loop {
    tried = @set_from(@shots.filter(shot => not @lost.has(shot.id)), target, rule)
    for shot in tried {
      if shot.fault is :sound { @fetched.add(shot.id) } else { @lost.add(shot.id) }
    }

    if tried.all(shot => shot.fault is :sound) { return }
  }
}

pub fn Model.is_complete(self, target: Shot) -> Bool {
  @needs(target.camera, target.kind).all(rule => {
    set = @set(target, rule)
    set.size == rule.count and set.all(shot => @is_complete(shot))
  })
}

fn scaling(target: Shot, rule: Rule, set: [Shot]) -> Text {
  name = rule.at_least else return ""
  if set.is_empty() or rule.value(set[0]) == rule.value(target) { return "" }
  "  {name} {set[0].settings.get(name) else "?"} for {target.settings.get(name) else "?"}"
}

// Adds the lines of the target's tree, each as its depth, its words before any INCOMPLETE and "!"
// if it's marked.
pub fn Model.draw(edit self, target: Shot, depth: Int = 0) {
  @lines.push("{depth} {target.id}{if @is_complete(target) { "" } else { "!" }}")
  if not @drawn.add(target.id) { return }

  for rule in @needs(target.camera, target.kind) {
    @fetch(target, rule)
    set = @set(target, rule)
    mark = if set.size == rule.count { "" } else { "!" }
    @lines.push(
      "{depth + 1} {rule.kind.name}: {set.size} of {rule.count}{scaling(target, rule, set)}{mark}"
    )
    for shot in set {
      @stored.add(shot.id)
      @draw(shot, depth + 2)
    }
  }
}
