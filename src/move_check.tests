import ./design { Label }
import ./testing/samples { draw, point, two_resistors }

// Asks the check about a drag of R1 that ended where it began.
fn allows(before: Design, after: Design) -> Bool {
  check(before, after, 0) catch _ { return false }
  true
}

test "the check refuses a net that's split, and two that are joined" {
  apart = two_resistors()
  var wired = two_resistors()
  draw(edit wired, [(2, 0), (8, 0)])
  expect allows(wired, wired)
  expect not allows(wired, apart) and not allows(apart, wired)
}

test "the check refuses to join two rails that have no pin, or to part them" {
  var apart = two_resistors()
  apart.put_label(Label { at: point(0, 5), name: "GND", is_rail: true })
  apart.put_label(Label { at: point(4, 5), name: "+9V", is_rail: true })
  var joined = copy apart
  draw(edit joined, [(0, 5), (4, 5)])
  expect not allows(apart, joined) and not allows(joined, apart)
}

test "the check lets a new wire cross one that reaches nothing, but not join it or erase it" {
  var before = two_resistors()
  draw(edit before, [(5, -2), (5, 2)])
  var crossed = copy before
  draw(edit crossed, [(2, 0), (6, 0)])
  expect allows(before, crossed)

  var dotted = crossed, at_its_end = copy before
  dotted.toggle_dot(point(5, 0))
  draw(edit at_its_end, [(2, 0), (2, 2), (6, 2)])
  expect not allows(before, dotted) and not allows(before, at_its_end)
  expect not allows(before, two_resistors())
}
