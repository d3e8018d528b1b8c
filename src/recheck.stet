// A run can take hours, in which an instrument may be worked on and new frames may arrive. So when
// the plan is finished, the log is read again.
import ./changes { Change }
import ./engineering_log { EngineeringLog, History, UnlistedKind }
import ./exposures { Id, Name }
import ./matching { FrameSet, is_clear }
import ./plans { Plan }

// A change that wasn't yet in the log when `frame` was chosen for `target`.
pub data LateChange { change: Change, target: Id, frame: Id }

spec fn is_clear_in(history: History, set: FrameSet) -> Bool {
  set.target.instrument == history.instrument
    and every frame in set.frames { is_clear(history.changes, set.target.value, frame.value) }
}

spec fn agrees_with(plan: Plan, history: History) -> Bool {
  every _, entry in plan.entries {
    every set in entry.sets {
      if set.target.instrument == history.instrument { is_clear_in(history, set) }
    }
  }
}

// Fails if the log now has a change between an exposure and one of its frames. Returns the kinds
// that it now names and the rules don't list.
pub fn confirm(plan: Plan, log: EngineeringLog) -> Set<UnlistedKind> {
  // **No frame comes from across a change in a log that was read after it was chosen.**
  claim if succeeds {
    every _, entry in plan.entries {
      every set in entry.sets {
        any EngineeringLog.history returned history { is_clear_in(history, set) }
      }
    }
  }

  claim if succeeds { EngineeringLog.history never failed }

  var unlisted_kinds = Set<UnlistedKind>()
  instruments = instruments_of(plan)
  for done, instrument in instruments {
    invariant every earlier in instruments[..done] {
      any EngineeringLog.history returned history {
        history.instrument == earlier and agrees_with(plan, history)
      }
    }

    latest = log.history(instrument)
    confirm_instrument(plan, latest)
    unlisted_kinds.add_all(latest.unlisted_kinds)
  }

  unlisted_kinds
}

fn instruments_of(plan: Plan) -> List<Name> {
  claim every _, entry in plan.entries {
    every set in entry.sets { result.has(set.target.instrument) }
  }

  var instruments = List<Name>()
  for _, entry in plan.entries {
    if not entry.sets.is_empty() { instruments.push_unique(entry.frame.instrument) }
  }

  instruments
}

fn confirm_instrument(plan: Plan, history: History) {
  claim if succeeds { agrees_with(plan, history) }

  for _, entry in plan.entries {
    for set in entry.sets {
      if set.target.instrument == history.instrument { confirm_set(set, history) }
    }
  }
}

fn confirm_set(set: FrameSet, history: History) {
  claim succeeds
    == every frame in set.frames { is_clear(history.changes, set.target.value, frame.value) }

  for frame in set.frames {
    for change in history.changes {
      if change.comes_between(set.target.value, frame.value) {
        fail LateChange { change, target: set.target.id, frame: frame.id }
      }
    }
  }
}
