// What's remembered of one query: the days that have been searched, and the frames that they had.
import time { Date, DayNumber }
import ./exposures { Frame }

// The first and the last of some consecutive days.
pub type Run = (DayNumber, DayNumber)

// Both lists are in order of time.
pub type Searched { pub readonly runs: List<Run>, pub readonly frames: List<Frozen<Frame>> }
  claim every i in 0..@frames.size {
    every j in 0..i { @frames[j].start <= @frames[i].start }
  }

pub spec fn covers(runs: [Run], day: Int) -> Bool {
  any run in runs { run.0 <= day <= run.1 }
}

pub spec fn includes(frames: [Frozen<Frame>], frame: Frame) -> Bool {
  any each in frames { each.value == frame }
}

// A moment outside the years 0 to 9999, where no frame can be, counts as the nearest day inside.
pub fn day_of(moment: Moment) -> DayNumber {
  claim result == time.date(moment).day_number()

  moment.ms().clamp(time.min_millis, time.max_millis).floor_div(86_400_000)
}

pub fn Searched.new() -> Searched { Searched { runs: [], frames: [] } }

// Notes that `run` has been searched. Of what was found, it keeps the frames of those days.
pub fn Searched.add(edit self, run: Run, found: [Frozen<Frame>]) {
  claim every day: DayNumber {
    covers(@runs, day) == (covers(old @runs, day) or run.0 <= day <= run.1)
  }

  claim every frame: Frame {
    if includes(old @frames, frame)
        or (includes(found, frame) and run.0 <= day_of(frame.start) <= run.1) {
      includes(@frames, frame)
    }
  }

  claim every frame in @frames { (old @frames).has(frame) or found.has(frame) }

  @runs.push(run)
  @runs.sort()
  @frames.append(found.filter(frame => run.0 <= day_of(frame.start) <= run.1))
  @frames.sort_by_int(frame => frame.start.micros())
}

pub fn Searched.frames_of(self, run: Run) -> [Frozen<Frame>] {
  claim every frame: Frame {
    if includes(@frames, frame) and run.0 <= day_of(frame.start) <= run.1 {
      includes(result, frame)
    }
  }

  claim every frame in result { @frames.has(frame) }

  from = @frames.partition_point(frame => day_of(frame.start) < run.0)
  to = @frames.partition_point(frame => day_of(frame.start) <= run.1)
  @frames[from..to]
}

// Returns the parts of `wanted` that lie outside `searched`.
pub fn gaps(searched: [Run], wanted: Run) -> List<Run> {
  // **No day is skipped.**
  claim every day in wanted.0..=wanted.1 { covers(searched, day) or covers(result, day) }

  var runs = List<Run>(), next: Int = wanted.0
  for (first, last) in searched {
    // Each wanted day before `next` is accounted for.
    invariant every day in wanted.0..next { covers(searched, day) or covers(runs, day) }

    if first > wanted.1 { break }
    if first > next { runs.push((next, first - 1)) }
    next = max(next, last + 1)
  }

  if next <= wanted.1 { runs.push((next, wanted.1)) }
  runs
}

expect gaps([], (3, 5)) == [(3, 5)]
expect gaps([(0, 0), (4, 4), (7, 8), (11, 12)], (2, 7)) == [(2, 3), (5, 6)]
expect gaps([(1, 3), (4, 9)], (2, 7)) == []
