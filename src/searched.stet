// What's remembered of one query: the days that have been searched, and the frames that they had.
import time { Date, DayNumber }
import ./exposures { Frame, Name }
import ./numbers { Number }

// The first and the last of some consecutive days.
pub type Run = (DayNumber, DayNumber)

// A setting that some need compares as a number, and all the values that the frames have for it.
pub data Column { name: Name, values: Set<Number> }

spec fn Column.has(self, frame: Frame, number: Number?) -> Bool {
  identical(number, frame.number(@name)) and if number is some(value) { @values.has(value) }
}

// A frame, with what a set looks at most: its start, and its number in each column.
pub data Row { frame: Frozen<Frame>, start: Moment, numbers: List<Number?> }

pub spec fn Row.fits(self, columns: [Column]) -> Bool {
  @start == @frame.start
    and @numbers.size == columns.size
    and every i in 0..columns.size { columns[i].has(@frame.value, @numbers[i]) }
}

pub spec fn are_in_order(rows: [Row]) -> Bool {
  every i in 0..rows.size {
    every j in 0..i { rows[j].start <= rows[i].start }
  }
}

// The runs are in order of time.
pub type Searched {
  pub readonly runs: List<Run>,
  pub readonly columns: List<Column>,
  pub readonly rows: List<Row>,
}
  claim are_in_order(@rows)
  claim every row in @rows { row.fits(@columns) }

// The rows of some days.
pub type Window { pub readonly columns: [Column], pub readonly rows: [Row] }
  claim are_in_order(@rows)
  claim every row in @rows { row.fits(@columns) }

pub spec fn has_column(columns: [Column], name: Name) -> Bool {
  any column in columns { column.name == name }
}

pub spec fn has_day(runs: [Run], day: Int) -> Bool {
  any run in runs { run.0 <= day <= run.1 }
}

pub spec fn includes(frames: [Frozen<Frame>], frame: Frame) -> Bool {
  any each in frames { each.value == frame }
}

pub spec fn lists(rows: [Row], frame: Frame) -> Bool {
  any row in rows { row.frame.value == frame }
}

// A moment outside the years 0 to 9999, where no frame can be, counts as the nearest day inside.
pub fn day_of(moment: Moment) -> DayNumber {
  claim result == time.date(moment).day_number()

  moment.ms().clamp(time.min_millis, time.max_millis).floor_div(86_400_000)
}

pub fn Searched.new() -> Searched { Searched { runs: [], columns: [], rows: [] } }

// Notes that `run` has been searched. Of what was found, it keeps the good frames of those days.
pub fn Searched.add(edit self, run: Run, found: [Frozen<Frame>]) {
  claim every day: DayNumber {
    has_day(@runs, day) == (has_day(old @runs, day) or run.0 <= day <= run.1)
  }

  claim every frame: Frame {
    if lists(old @rows, frame)
        or (includes(found, frame)
          and frame.quality == "good"
          and run.0 <= day_of(frame.start) <= run.1) {
      lists(@rows, frame)
    }
  }

  claim every row in @rows { lists(old @rows, row.frame.value) or found.has(row.frame) }

  @runs.push(run)
  @runs.sort()
  for done, frame in found {
    invariant every row in @rows {
      row.fits(@columns) and (lists(old @rows, row.frame.value) or found.has(row.frame))
    }

    invariant every seen in found[..done] {
      if seen.quality == "good" and run.0 <= day_of(seen.start) <= run.1 {
        lists(@rows, seen.value)
      }
    }

    if frame.quality != "good" or not (run.0 <= day_of(frame.start) <= run.1) { continue }
    @rows.push(Row.new(frame, edit @columns))
  }

  @rows.sort_by_int(row => row.start.micros())
}

fn Row.new(frame: Frozen<Frame>, edit columns: List<Column>) -> Row {
  claim identical(result.frame, frame) and result.fits(columns)
  claim every row: Row {
    if row.fits(old columns) { row.fits(columns) }
  }

  var numbers = List<Number?>()
  for edit column in columns {
    number = frame.number(column.name)
    if number is some(value) { column.values.add(value) }
    numbers.push(number)
  }

  Row { frame, start: frame.start, numbers }
}

// Reads these settings' numbers in each frame, now and as more are added, so that no set has to.
pub fn Searched.add_columns(edit self, names: [Name]) {
  claim every name in names { has_column(@columns, name) }
  claim has_same_frames(self, old self)

  for name in names { @add_column(name) }
}

spec fn has_same_frames(a: Searched, b: Searched) -> Bool {
  a.runs == b.runs
    and a.rows.size == b.rows.size
    and (every i in 0..a.rows.size { identical(a.rows[i].frame, b.rows[i].frame) })
    and every frame: Frame { lists(a.rows, frame) == lists(b.rows, frame) }
}

fn Searched.add_column(edit self, name: Name) {
  claim has_column(@columns, name)
  claim every column in old @columns { has_column(@columns, column.name) }
  claim has_same_frames(self, old self)

  if @columns.any(column => column.name == name) { return }
  numbers = @rows.map(row => row.frame.number(name))
  column = Column { name, values: Set.of(numbers.filter_map(number => number)) }
  prove every i in 0..@rows.size { column.has(@rows[i].frame.value, numbers[i]) }
  for at, edit row in @rows { row.numbers.push(numbers[at]) }
  @columns.push(column)
}

pub fn Searched.window(self, run: Run) -> Window {
  claim every frame: Frame {
    if lists(@rows, frame) and run.0 <= day_of(frame.start) <= run.1 { lists(result.rows, frame) }
  }

  claim every row in result.rows { lists(@rows, row.frame.value) }

  from = @rows.partition_point(row => day_of(row.start) < run.0)
  to = @rows.partition_point(row => day_of(row.start) <= run.1)
  Window { columns: @columns, rows: @rows[from..to] }
}

// Returns the parts of `wanted` that lie outside `searched`.
pub fn gaps(searched: [Run], wanted: Run) -> List<Run> {
  // **No day is skipped.**
  claim every day in wanted.0..=wanted.1 { has_day(searched, day) or has_day(result, day) }

  var runs = List<Run>(), next: Int = wanted.0
  for (first, last) in searched {
    // Each wanted day before `next` is accounted for.
    invariant every day in wanted.0..next { has_day(searched, day) or has_day(runs, day) }

    if first > wanted.1 { break }
    if first > next { runs.push((next, first - 1)) }
    next = max(next, last + 1)
  }

  if next <= wanted.1 { runs.push((next, wanted.1)) }
  runs
}

expect gaps([], (3, 5)) == [(3, 5)]
expect gaps([(0, 0), (4, 4), (7, 8), (11, 12)], (2, 7)) == [(2, 3), (5, 6)]
expect gaps([(1, 3), (4, 9)], (2, 7)) == []
