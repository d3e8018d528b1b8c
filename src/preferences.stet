// The frames that the observer prefers, of those that the archive has.
import ./exposures { Frame, Id }

pub type Preferences { pub readonly records: Map<Id, Frozen<Frame>> }
  claim every id, frame in @records { frame.id == id }

pub fn Preferences.of(frames: [Frozen<Frame>]) -> Preferences {
  Preferences { records: Map.of(frames, frame => (frame.id, frame)) }
}

pub fn Preferences.has(self, frame: Frame) -> Bool {
  @records.get(frame.id) is some(record) and record.value == frame
}
