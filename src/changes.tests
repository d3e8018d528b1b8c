import ./samples { change, frame, hour }

fn image() -> Frame { frame("image", "science", 10) }

fn is_crossed(work: Change, flat_at: Int) -> Bool {
  work.comes_between(image(), frame("flat", "flat", flat_at))
}

test "a change cuts off older frames, and newer ones too" {
  expect is_crossed(change("c", 5), 2) and not is_crossed(change("c", 5), 6)
  expect is_crossed(change("c", 15), 16) and not is_crossed(change("c", 15), 15)
}

test "a change only matters to the kinds that it names" {
  expect is_crossed(change("c", 5, ["dark", "flat"]), 2)
  expect not is_crossed(change("c", 5, ["dark"]), 2)
}

test "nothing is paired with an exposure that was taken during the work" {
  expect is_crossed(Change { id: "c", start: hour(1), end: hour(3) }, 2)
  expect is_crossed(Change { id: "c", start: hour(9), end: hour(12) }, each(2, 11, 20))
  expect is_crossed(Change { id: "c", start: hour(10) + 20s, end: hour(10) + 30s }, each(2, 20))
}

test "work that touches an exposure at one instant counts" {
  expect is_crossed(Change { id: "c", start: hour(1), end: hour(2) }, 2)
  expect not is_crossed(Change { id: "c", start: hour(1), end: hour(2) - 1us }, 2)
  expect is_crossed(Change { id: "c", start: image().end, end: hour(11) }, 2)
  expect not is_crossed(Change { id: "c", start: image().end + 1us, end: hour(11) }, 2)
}

test "work with no end is still going on" {
  expect is_crossed(Change { id: "c", start: hour(-1000) }, 9)
  expect not is_crossed(Change { id: "c", start: hour(11) }, 9)
}
