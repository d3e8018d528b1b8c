// The frames that the observer prefers, of those that the archive has.
import ./exposures { Frame, Id }

pub data Preferences { records: Map<Id, Frozen<Frame>> = Map() }

pub fn Preferences.has(self, frame: Frame) -> Bool {
  claim result == any id, record in @records { id == frame.id and record.value == frame }

  @records.get(frame.id) is some(record) and record.value == frame
}
