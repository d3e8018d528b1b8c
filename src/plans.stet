// What calibrates what. Each exposure has one entry, however many others depend on it.
import ./exposures { Frame, Id }
import ./matching { FrameSet }
import ./needs { Need }
import ./preferences { Preferences }
import ./rulebook { Rulebook }

// An exposure, and a set for each of its needs.
pub data Entry { frame: Frozen<Frame>, sets: List<FrameSet>, is_complete: Bool }

pub type Plan { pub readonly rules: read Rulebook, pub readonly entries: Map<Id, Entry> }
  claim every id, entry in @entries { entry.frame.id == id }
  // **An exposure has one set for each need of its kind, and each was chosen for that exposure.**
  claim every _, entry in @entries {
    @rules.needs_of(entry.frame.value) is some(needs) and are_for(entry.sets, entry.frame, needs)
  }
  // **Every frame in a set has its own entry,** so its needs have been looked for too.
  claim every _, entry in @entries { are_planned(@entries, entry.sets) }
  // **An exposure is complete just if all its sets are full, of frames that are complete.**
  claim every _, entry in @entries { entry.is_complete == are_complete(@entries, entry.sets) }

pub spec fn are_for(sets: [FrameSet], target: Frozen<Frame>, needs: [Need]) -> Bool {
  sets.size == needs.size and every i in 0..sets.size {
    identical(sets[i].target, target) and sets[i].need == needs[i]
  }
}

spec fn are_planned(entries: Map<Id, Entry>, sets: [FrameSet]) -> Bool {
  every set in sets {
    every frame in set.frames {
      entries.get(frame.id) is some(entry) and entry.frame == frame
    }
  }
}

spec fn are_complete(entries: Map<Id, Entry>, sets: [FrameSet]) -> Bool {
  every set in sets {
    set.frames.size == set.need.count
      and every frame in set.frames { entries.get(frame.id) is some(entry) and entry.is_complete }
  }
}

pub fn Plan.new(rules: Rulebook) -> Plan { Plan { rules, entries: Map() } }

pub spec fn Plan.is_complete(self, id: Id) -> Bool {
  @entries.get(id) is some(entry) and entry.is_complete
}

pub fn Plan.entry(self, id: Id) -> read Entry {
  @entries.get(id) else panic("an exposure is added before anything refers to it")
}

spec fn is_in(sets: [FrameSet], id: Id) -> Bool {
  any set in sets {
    any frame in set.frames { frame.id == id }
  }
}

pub spec fn Plan.has_in_a_set(self, id: Id) -> Bool {
  any _, entry in @entries { is_in(entry.sets, id) }
}

pub spec fn Plan.was_chosen_with(self, preferred: Frozen<Preferences>) -> Bool {
  every _, entry in @entries {
    every set in entry.sets { identical(set.preferred, preferred) }
  }
}

pub fn Plan.frames_in_sets(self) -> Set<Id> {
  claim every id: Id { result.has(id) == @has_in_a_set(id) }

  var ids = Set<Id>()
  for _, entry in @entries {
    invariant every id: Id {
      ids.has(id) == any key, seen in @entries { not _rest.has(key) and is_in(seen.sets, id) }
    }

    spec earlier = ids
    for done, set in entry.sets {
      invariant every id: Id {
        ids.has(id) == (earlier.has(id) or is_in(entry.sets[..done], id))
      }

      ids.extend(set.frames.map(frame => frame.id))
    }
  }

  ids
}

// The frames in `sets` have to be added first.
pub fn Plan.add(edit self, frame: Frozen<Frame>, take sets: List<FrameSet>) {
  require not @entries.has(frame.id)
  require sets.all(set => {
    set.frames.all(member => @entries.get(member.id) is some(entry) and entry.frame == member)
  })

  proved require @rules.needs_of(frame.value) is some(needs) and are_for(sets, frame, needs)

  is_complete = sets.all(set => {
    set.is_full() and set.frames.all(member => @entry(member.id).is_complete)
  })

  @entries[frame.id] = Entry { frame, sets, is_complete }
}
