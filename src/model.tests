// A slow, plain version of the whole command, written from the spec. It sees the entire archive at
// once, counts in whole hours, and calls none of the program's code.

pub type Camera = wfc | ir
pub type Kind = science | flat | dark | bias
pub type Fault = sound | bad_quality | damaged | gone

// On this camera, an exposure of the kind `target` needs frames of `kind`.
pub data Rule { camera: Camera, target: Kind, kind: Kind, count: Int, same: List<Text>, days: Int }

// An exposure. Two with the same `pixels` are copies of each other.
pub data Shot {
  id: Text,
  pixels: Text,
  camera: Camera,
  kind: Kind,
  start: Int,
  end: Int,
  settings: Map<Text, Text>,
  fault: Fault,
}

// With no end, the work is still going on. `spoils` has whatever the engineer typed.
pub data Work { camera: Camera, start: Int, end: Int?, spoils: List<Text> }

pub data Model {
  rules: List<Rule> = [],
  spare_kinds: List<(Camera, Text)> = [],  // The rules list these too, though nothing needs them.
  shots: List<Shot> = [],
  works: List<Work> = [],
  lines: List<Text> = [],
  stored: Set<Text> = Set(),
  lost: Set<Text> = Set(),
  drawn: Set<Text> = Set(),
}

pub fn Model.needs(self, camera: Camera, kind: Kind) -> List<Rule> {
  @rules.filter(rule => rule.camera == camera and rule.target == kind)
}

fn Model.lists(self, camera: Camera, name: Str) -> Bool {
  Kind.from_name(name) is not none or @spare_kinds.has((camera, copy name))
}

// Work is only harmless to a kind if it names some others, and the rules list them all.
fn Model.is_harmless(self, work: Work, kind: Kind) -> Bool {
  not work.spoils.is_empty()
    and work.spoils.all(name => name != kind.name and @lists(work.camera, name))
}

// The lines about the kinds that the rules don't list. Every image has a set.
pub fn Model.warnings(self, images: [Shot]) -> List<Text> {
  var unlisted = List<(Text, Text)>()
  for work in @works {
    if not images.any(image => image.camera == work.camera) { continue }
    for name in work.spoils.filter(each => not @lists(work.camera, each)) {
      unlisted.push_unique((copy work.camera.name, name))
    }
  }

  unlisted.sorted().map(((camera, name)) => {
    "The rules for {camera} have no kind \"{name}\", so a change that spoils it spoils every kind."
  })
}

// Looks at every hour from the first exposure's start to the last one's end.
pub fn Model.is_crossed(self, target: Shot, shot: Shot) -> Bool {
  for work in @works {
    if work.camera != target.camera or @is_harmless(work, shot.kind) { continue }
    for hour in min(target.start, shot.start)..=max(target.end, shot.end) {
      if work.start <= hour <= (work.end else hour) { return true }
    }
  }

  false
}

fn Model.is_suitable(self, target: Shot, rule: Rule, shot: Shot) -> Bool {
  shot.camera == target.camera
    and shot.kind == rule.kind
    and shot.fault is not :bad_quality
    and rule.same.all(name => target.settings.has(name))
    and rule.same.all(name => shot.settings.get(name) == target.settings.get(name))
    and (shot.start - target.start).abs() <= rule.days * 24
    and not @is_crossed(target, shot)
}

// Returns the set, and the shots that turn out to be gone or damaged before it's full.
fn Model.set(self, target: Shot, rule: Rule) -> (List<Shot>, List<Shot>) {
  suitable = @shots.filter(shot => @is_suitable(target, rule, shot))
  var set = List<Shot>(), lost = List<Shot>()
  for shot in suitable.sorted_by(each => ((each.start - target.start).abs(), each.id[..])) {
    if set.size == rule.count or set.any(nearer => nearer.pixels == shot.pixels) { continue }
    if shot.fault is :sound { set.push(shot) } else { lost.push(shot) }
  }

  (set, lost)
}

pub fn Model.is_complete(self, target: Shot) -> Bool {
  @needs(target.camera, target.kind).all(rule => {
    (set, _) = @set(target, rule)
    set.size == rule.count and set.all(shot => @is_complete(shot))
  })
}

// Adds the lines of the target's tree, each as its depth, its first words and "!" if it's marked.
pub fn Model.draw(edit self, target: Shot, depth: Int = 0) {
  @lines.push("{depth} {target.id}{if @is_complete(target) { "" } else { "!" }}")
  if not @drawn.add(target.id) { return }

  for rule in @needs(target.camera, target.kind) {
    (set, lost) = @set(target, rule)
    for shot in lost { @lost.add(shot.id) }

    mark = if set.size == rule.count { "" } else { "!" }
    @lines.push("{depth + 1} {rule.kind.name}: {set.size} of {rule.count}{mark}")
    for shot in set {
      @stored.add(shot.id)
      @draw(shot, depth + 2)
    }
  }
}
