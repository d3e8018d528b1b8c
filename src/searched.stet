// What's remembered of one query: the days that have been searched, and the frames that they had.
import time { Date, DayNumber }
import ./exposures { Frame, Name }
import ./numbers { Number }

// The first and the last of some consecutive days.
pub type Run = (DayNumber, DayNumber)

// A setting that some need compares as a number, and all the values that the frames have for it.
pub data Column { name: Name, values: Set<Number> }

spec fn Column.has(self, frame: Frame, number: Number?) -> Bool {
  identical(number, frame.number(@name)) and if number is some(value) { @values.has(value) }
}

// A frame, with what a set looks at most: its start, and its number in each column.
pub data Entry { frame: Frozen<Frame>, start: Moment, numbers: List<Number?> }

pub spec fn Entry.fits(self, columns: [Column]) -> Bool {
  @start == @frame.start
    and @numbers.size == columns.size
    and every i in 0..columns.size { columns[i].has(@frame.value, @numbers[i]) }
}

pub spec fn are_in_order(entries: [Entry]) -> Bool {
  every i in 0..entries.size {
    every j in 0..i { entries[j].start <= entries[i].start }
  }
}

// The runs are in order of time.
pub type Searched {
  pub readonly runs: List<Run>,
  pub readonly columns: List<Column>,
  pub readonly entries: List<Entry>,
}
  claim are_in_order(@entries)
  claim every entry in @entries { entry.fits(@columns) }

// The entries of some days.
pub type Window { pub readonly columns: [Column], pub readonly entries: [Entry] }
  claim are_in_order(@entries)
  claim every entry in @entries { entry.fits(@columns) }

pub spec fn has_column(columns: [Column], name: Name) -> Bool {
  any column in columns { column.name == name }
}

pub spec fn covers(runs: [Run], day: Int) -> Bool {
  any run in runs { run.0 <= day <= run.1 }
}

pub spec fn includes(frames: [Frozen<Frame>], frame: Frame) -> Bool {
  any each in frames { each.value == frame }
}

pub spec fn lists(entries: [Entry], frame: Frame) -> Bool {
  any entry in entries { entry.frame.value == frame }
}

// A moment outside the years 0 to 9999, where no frame can be, counts as the nearest day inside.
pub fn day_of(moment: Moment) -> DayNumber {
  claim result == time.date(moment).day_number()

  moment.ms().clamp(time.min_millis, time.max_millis).floor_div(86_400_000)
}

pub fn Searched.new() -> Searched { Searched { runs: [], columns: [], entries: [] } }

// Notes that `run` has been searched. Of what was found, it keeps the good frames of those days.
pub fn Searched.add(edit self, run: Run, found: [Frozen<Frame>]) {
  claim every day: DayNumber {
    covers(@runs, day) == (covers(old @runs, day) or run.0 <= day <= run.1)
  }

  claim every frame: Frame {
    if lists(old @entries, frame)
        or (includes(found, frame)
          and frame.quality == "good"
          and run.0 <= day_of(frame.start) <= run.1) {
      lists(@entries, frame)
    }
  }

  claim every entry in @entries {
    lists(old @entries, entry.frame.value) or found.has(entry.frame)
  }

  @runs.push(run)
  @runs.sort()
  for done, frame in found {
    invariant every entry in @entries {
      entry.fits(@columns) and (lists(old @entries, entry.frame.value) or found.has(entry.frame))
    }

    invariant every seen in found[..done] {
      if seen.quality == "good" and run.0 <= day_of(seen.start) <= run.1 {
        lists(@entries, seen.value)
      }
    }

    if frame.quality != "good" or not (run.0 <= day_of(frame.start) <= run.1) { continue }
    @entries.push(Entry.new(frame, edit @columns))
  }

  @entries.sort_by_int(entry => entry.start.micros())
}

fn Entry.new(frame: Frozen<Frame>, edit columns: List<Column>) -> Entry {
  claim identical(result.frame, frame) and result.fits(columns)
  claim every entry: Entry {
    if entry.fits(old columns) { entry.fits(columns) }
  }

  var numbers = List<Number?>()
  for done, edit column in columns {
    invariant columns.size == (old columns).size and numbers.size == done

    number = frame.number(column.name)
    if number is some(value) { column.values.add(value) }
    numbers.push(number)
  }

  Entry { frame, start: frame.start, numbers }
}

// Reads these settings' numbers in each frame, now and as more are added, so that no set has to.
pub fn Searched.add_columns(edit self, names: [Name]) {
  claim every name in names { has_column(@columns, name) }
  claim has_same_frames(self, old self)

  for done, name in names {
    invariant every earlier in names[..done] { has_column(@columns, earlier) }
    invariant has_same_frames(self, old self)

    @add_column(name)
  }
}

spec fn has_same_frames(a: Searched, b: Searched) -> Bool {
  a.runs == b.runs
    and a.entries.size == b.entries.size
    and (every i in 0..a.entries.size { identical(a.entries[i].frame, b.entries[i].frame) })
    and every frame: Frame { lists(a.entries, frame) == lists(b.entries, frame) }
}

fn Searched.add_column(edit self, name: Name) {
  claim has_column(@columns, name)
  claim every column in old @columns { has_column(@columns, column.name) }
  claim has_same_frames(self, old self)

  if @columns.any(column => column.name == name) { return }
  numbers = @entries.map(entry => entry.frame.number(name))
  column = Column { name, values: Set.of(numbers.filter_map(number => number)) }
  prove every i in 0..@entries.size { column.has(@entries[i].frame.value, numbers[i]) }
  for at, edit entry in @entries { entry.numbers.push(numbers[at]) }
  @columns.push(column)
}

pub fn Searched.window(self, run: Run) -> Window {
  claim every frame: Frame {
    if lists(@entries, frame) and run.0 <= day_of(frame.start) <= run.1 {
      lists(result.entries, frame)
    }
  }

  claim every entry in result.entries { lists(@entries, entry.frame.value) }

  from = @entries.partition_point(entry => day_of(entry.start) < run.0)
  to = @entries.partition_point(entry => day_of(entry.start) <= run.1)
  Window { columns: @columns, entries: @entries[from..to] }
}

// Returns the parts of `wanted` that lie outside `searched`.
pub fn gaps(searched: [Run], wanted: Run) -> List<Run> {
  // **No day is skipped.**
  claim every day in wanted.0..=wanted.1 { covers(searched, day) or covers(result, day) }

  var runs = List<Run>(), next: Int = wanted.0
  for (first, last) in searched {
    // Each wanted day before `next` is accounted for.
    invariant every day in wanted.0..next { covers(searched, day) or covers(runs, day) }

    if first > wanted.1 { break }
    if first > next { runs.push((next, first - 1)) }
    next = max(next, last + 1)
  }

  if next <= wanted.1 { runs.push((next, wanted.1)) }
  runs
}

expect gaps([], (3, 5)) == [(3, 5)]
expect gaps([(0, 0), (4, 4), (7, 8), (11, 12)], (2, 7)) == [(2, 3), (5, 6)]
expect gaps([(1, 3), (4, 9)], (2, 7)) == []
