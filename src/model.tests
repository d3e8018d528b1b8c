// A slow, plain version of the whole command for example/rules.json, written from the spec. It sees
// the entire archive at once, counts in whole hours, and calls none of the program's code.

pub type Kind = science | flat | bias
pub type Fault = sound | bad_quality | other_filter | damaged

// An exposure of one minute, on the hour.
pub data Shot { id: Text, kind: Kind, hour: Int, fault: Fault }

// Ten minutes' work, from half past the hour. With no kind, it spoils them all.
pub data Work { hour: Int, spoils: Kind? }

pub data Model {
  shots: List<Shot>,
  works: List<Work>,
  lines: List<Text> = [],
  stored: Set<Text> = Set(),
  drawn: Set<Text> = Set(),
}

fn needs(kind: Kind) -> List<Kind> {
  match kind {
    :science => [:flat, :bias]
    :flat => [:bias]
    :bias => []
  }
}

fn Model.is_usable(self, target: Shot, kind: Kind, shot: Shot) -> Bool {
  hours = if kind is :flat { 7 * 24 } else { 3 * 24 }
  is_crossed = @works.any(work => {
    (work.spoils else kind) == kind and (work.hour < shot.hour) != (work.hour < target.hour)
  })

  has_same_filter = (shot.fault is :other_filter) == (target.fault is :other_filter)
  shot.kind == kind
    and not (shot.fault is :bad_quality | :damaged)
    and (kind is :bias or has_same_filter)
    and (shot.hour - target.hour).abs() <= hours
    and not is_crossed
}

fn Model.set(self, target: Shot, kind: Kind) -> List<Shot> {
  var usable = @shots.filter(shot => @is_usable(target, kind, shot))
  usable.sort_by(shot => ((shot.hour - target.hour).abs(), shot.id[..]))
  usable.truncate(2)
  usable
}

pub fn Model.is_complete(self, target: Shot) -> Bool {
  needs(target.kind).all(kind => {
    set = @set(target, kind)
    set.size == 2 and set.all(shot => @is_complete(shot))
  })
}

// Adds the lines of the target's tree, each as its depth, its first words and "!" if it's marked.
pub fn Model.draw(edit self, target: Shot, depth: Int = 0) {
  @lines.push("{depth} {target.id}{if @is_complete(target) { "" } else { "!" }}")
  if not @drawn.add(target.id) { return }

  for kind in needs(target.kind) {
    set = @set(target, kind)
    @lines.push("{depth + 1} {kind.name}: {set.size} of 2{if set.size == 2 { "" } else { "!" }}")
    for shot in set {
      @stored.add(shot.id)
      @draw(shot, depth + 2)
    }
  }
}
