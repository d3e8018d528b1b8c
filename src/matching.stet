// A set of frames that meets one need of one exposure. Only this module can make one. Its claims
// use the terms in matching_spec.stet, and chooser.stet and shortlists.stet choose its frames.
part matching_spec, chooser, shortlists, proofs/matching, proofs/shortlists

import ./changes { Change }
import ./engineering_log { History }
import ./exposures { Checksum, Frame, Id, Name }
import ./needs { Count, Days, Need }
import ./numbers { Number, Tolerance }
import ./preferences { Preferences }
import ./searched { Column, Row, Window, are_in_order, has_column, includes, lists }

// The frames that calibrate `target`: the preferred ones and then the rest, each nearest first.
pub type FrameSet {
  pub readonly target: Frozen<Frame>,
  pub readonly need: Need,
  pub readonly log: Frozen<History>,
  pub readonly preferred: Frozen<Preferences>,
  pub readonly frames: List<Frozen<Frame>>,
  // The nearest change on each side, if it ruled out a frame that would have done.
  pub readonly cut_off_by: List<Change>,
}
  // **No frame comes from across a change** in the log of the target's own instrument.
  claim @log.instrument == @target.instrument
  claim every frame in @frames { is_clear(@log.changes, @target.value, frame.value) }
  // **Every frame is good, and matches.** Only a preferred one is from beyond the rule's days.
  claim every frame in @frames {
    meets(@need, @preferred.value, @target.value, frame.value, @need.max_days)
  }
  // **No exposure is counted twice,** even if the archive has it under two identifiers.
  claim every i in 0..@frames.size {
    every j in 0..i { not is_repeat(@frames[i].value, @frames[j].value) }
  }
  claim @frames.size <= @need.count
  // **No set mixes two values** of its `at_least` setting.
  claim every a in @frames {
    every b in @frames { level(@need, a.value) == level(@need, b.value) }
  }

pub fn FrameSet.is_full(self) -> Bool {
  claim result == (@frames.size == @need.count)

  @frames.size >= @need.count
}

// Whether its frames have a larger value of the `at_least` setting than the target has.
pub fn FrameSet.is_scaled(self) -> Bool {
  @frames.first() is some(first) and @need.value_of(first.value) != @need.value_of(@target.value)
}

// Whether no frame that's beyond `days`, and isn't preferred, could change the set. Such frames
// could fill a short one, or give a scaled one a smaller value.
pub fn FrameSet.is_settled(self, days: Days) -> Bool {
  claim if result { @frames.size == @need.count }
  claim every rival: List<Frame> {
    if result and @has_rival(rival) {
      @holds_against(rival)
        or every frame in rival { meets(@need, @preferred.value, @target.value, frame, days) }
    }
  }

  @is_full()
    and (not @is_scaled() or changes.enclose(@log.changes, @target.value, @need.kind, 24h * days))
}
