// Draws what calibrates what, and says why anything is incomplete.
import printf
import time
import ./changes { Change }
import ./collector { Collection }
import ./exposures { Frame, Id }
import ./footer
import ./matching { FrameSet }
import ./plans { Plan }

type Drawing { plan: read Plan, text: Text = "", drawn: Set<Id> = Set() }

pub fn draw(collection: Collection) -> Text {
  var drawing = Drawing { plan: collection.plan }
  for image in collection.images {
    match image {
      :planned(id) => drawing.add_exposure(id, "", "")
      :not_found(id) => drawing.text.add("{id}  INCOMPLETE: not in the archive\n")
      :no_rules(frame) => drawing.text.add(
        "{frame.id}  INCOMPLETE: no rules for {frame.kind} from {frame.instrument}\n"
      )
    }

    drawing.text.add("\n")
  }

  drawing.text + footer.draw(collection)
}

// Returns what begins a child's first line, and what begins the lines below it.
fn branch(indent: Str, index: Int, count: Int) -> (Text, Text) {
  if index == count - 1 { ("{indent}└─ ", "{indent}   ") } else { ("{indent}├─ ", "{indent}│  ") }
}

// An exposure's sets are drawn only once, or a night's shared frames would swamp the tree.
fn Drawing.add_exposure(edit self, id: Id, start: Str, indent: Str) {
  plan = @plan
  entry = plan.entry(id)
  is_new = @drawn.add(id)
  @text.add("{start}{id}  {time.Timestamp.of(entry.frame.start)}")
  if not entry.is_complete { @text.add("  INCOMPLETE") }
  if not is_new and not entry.sets.is_empty() { @text.add("  (see above)") }
  @text.add("\n")
  if not is_new { return }

  for set_index, set in entry.sets {
    (set_start, set_indent) = branch(indent, set_index, entry.sets.size)
    @text.add("{set_start}{heading(set)}\n")
    for index, frame in set.frames {
      (frame_start, frame_indent) = branch(set_indent, index, set.frames.size)
      @add_exposure(frame.id, frame_start, frame_indent)
    }
  }
}

fn heading(set: FrameSet) -> Text {
  tally = "{set.need.kind}: {set.frames.size} of {set.need.count}{scaling(set)}"
  if set.is_full() { tally } else { "{tally}  INCOMPLETE: {shortfall(set)}" }
}

fn scaling(set: FrameSet) -> Text {
  if set.need.at_least is some(name) and set.is_scaled() {
    "  {name} {written(set.frames[0].value, name)} for {written(set.target.value, name)}"
  } else {
    ""
  }
}

fn written(frame: Frame, name: Str) -> Str {
  (frame.settings.get(name) else panic("the setting was matched")).text
}

fn shortfall(set: FrameSet) -> Text {
  if set.need.same.first_where(name => not set.target.settings.has(name)) is some(name) {
    return "{set.target.id} has no setting {name}"
  }

  if set.need.missing_number(set.target.value) is some(name) {
    return "{set.target.id} has no number for {name}"
  }

  reason = "too few within {set.need.max_days.with_noun("day", "days")}"
  if set.cut_off_by.is_empty() { return reason }
  "{reason}, others are cut off by {set.cut_off_by.map(change => describe(change)).join(", ")}"
}

fn describe(change: Change) -> Text {
  detail = if change.summary is some(text) and not text.is_empty() { " ({text})" } else { "" }
  printf.replace_control_chars("{change.id}{detail}")
}
