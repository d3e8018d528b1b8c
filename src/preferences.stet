// The frames that the observer prefers.
import ./exposures { Frame, Id }

pub data Preferences {
  named: Set<Id> = Set(),                   // In the order given.
  records: Map<Id, Frozen<Frame>> = Map(),  // Those of them that the archive has.
}

pub fn Preferences.has(self, frame: Frame) -> Bool {
  claim result == any id, record in @records { id == frame.id and record.value == frame }

  @records.get(frame.id) is some(record) and record.value == frame
}
