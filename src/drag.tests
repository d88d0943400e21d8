import ./testing/samples { connections_of, draw, point, two_resistors, wire }

fn shifted(drawn: Design, dx: Int, dy: Int) -> Design {
  section = drawn.parts.sections[0]
  dragged(drawn, 0, section.at.plus(dx, dy), section.orientation)
}

test "a wire stretches, bends, straightens again, and vanishes when the pins meet" {
  var drawn = two_resistors()
  draw(edit drawn, [(2, 0), (8, 0)])
  expect shifted(drawn, -3, 0).wires == [wire(-1, 0, 8, 0)]
  expect shifted(drawn, 0, 3).wires.size == 2
  expect shifted(shifted(drawn, 0, 3), 0, -3) == drawn
  expect shifted(drawn, 6, 0).wires.is_empty()
  expect shifted(shifted(drawn, 6, 0), -6, 0) == drawn
}

test "a part that's turned round keeps its wire on the same pin" {
  var drawn = two_resistors()
  draw(edit drawn, [(2, 0), (8, 0)])
  after = dragged(drawn, 0, point(0, 0), Orientation {}.mirrored())
  expect after.arms_at(point(-2, 0)).size == 1 and after.arms_at(point(2, 0)).is_empty()
}

test "a branch slides along the wire that it hangs from" {
  var drawn = two_resistors()
  draw(edit drawn, [(-9, -4), (9, -4)])
  draw(edit drawn, [(2, 0), (2, -4)])
  expect shifted(drawn, 3, 0).wires == [wire(5, -4, 5, 0), wire(-9, -4, 5, -4), wire(5, -4, 9, -4)]
}

test "a route that cuts a corner leaves no stub" {
  var drawn = two_resistors()
  draw(edit drawn, [(2, 0), (4, 0), (4, 6), (12, 6), (12, 0)])
  expect shifted(drawn, 5, 8).wires == [wire(7, 6, 7, 8), wire(12, 0, 12, 6), wire(7, 6, 12, 6)]
}

test "a label on a pin goes with it, and so does a wire between two of the part's pins" {
  var drawn = two_resistors()
  drawn.put_label(Label { at: point(-2, 0), name: "GND", is_rail: true })
  draw(edit drawn, [(-2, 0), (-2, 2), (2, 2), (2, 0)])
  expect shifted(drawn, 0, -5).labels[0].at == point(-2, -5)
}

test "a wire that's drawn again crosses another without a dot" {
  var drawn = two_resistors()
  draw(edit drawn, [(2, 0), (8, 0)])
  draw(edit drawn, [(-20, -4), (20, -4)])
  after = shifted(drawn, 4, -8)
  expect after.wires.has(wire(-20, -4, 20, -4))
  expect after.wires.count(
    other => after.is_crossing(point(other.from.x, -4)) and not other.is_level()
  ) == 1
}

test "three wires that meet at a pin may come to meet at a dot" {
  var drawn = Design.new()
  drawn.place_new_part(Section.new(:stock(:pnp), point(4, 2)))
  draw(edit drawn, [(2, 2), (-1, 2)])
  draw(edit drawn, [(2, 9), (2, 1)])
  after = dragged(drawn, 0, point(4, 2), Orientation { swaps_axes: true })
  expect wiring.end_counts(after.wires).values().has(4)
}

test "a pin may be put down on a wire that reaches nothing, even where its own wire crossed that" {
  var drawn = two_resistors()
  draw(edit drawn, [(2, 0), (8, 0)])
  draw(edit drawn, [(4, -2), (4, 2)])
  expect shifted(drawn, 2, 0).wires == [wire(4, -2, 4, 0), wire(4, 0, 4, 2), wire(4, 0, 8, 0)]
}

test "a move is refused if a pin would land on another net, or the body on something" {
  var drawn = two_resistors()
  expect shifted(drawn, 6, 0) fails Refusal.changes_connections
  expect shifted(drawn, 9, 0) fails Refusal.on_a_part

  draw(edit drawn, [(8, 0), (8, 9)])
  expect shifted(drawn, 6, 4) fails Refusal.changes_connections
  expect shifted(drawn, 8, 4) fails Refusal.on_a_wire

  drawn.put_label(Label { at: point(2, 7), name: "IN" })
  expect shifted(drawn, 0, 7) fails Refusal.changes_connections
}

test "a move is refused if its wire can't follow" {
  var drawn = two_resistors()
  draw(edit drawn, [(2, 0), (8, 0)])
  for at in [point(2, 19), point(2, 21), point(3, 20)] { drawn.put_label(Label { at, name: "X" }) }
  expect shifted(drawn, 0, 20) fails Refusal.no_route
}

// R1 is at the origin, with a wire from its right pin to the label A.
fn tagged_resistor(label_x: Int) -> Design {
  var drawn = Design.new()
  drawn.place_new_part(Section.new(:stock(:resistor), point(0, 0)))
  draw(edit drawn, [(2, 0), (label_x, 0)])
  drawn.put_label(Label { at: point(label_x, 0), name: "A" })
  drawn
}

fn lists_just_a(drawn: Design) -> Bool { connections_of(drawn).starts_with("A: R1.2\n") }

test "a tag turns and flips with its part" {
  turned = dragged(tagged_resistor(7), 0, point(0, 0), Orientation {}.turned())
  expect turned.labels[0].at == point(0, 7) and turned.wires == [wire(0, 2, 0, 7)]
  flipped = dragged(tagged_resistor(7), 0, point(0, 0), Orientation {}.mirrored())
  expect flipped.labels[0].at == point(-7, 0) and flipped.wires == [wire(-7, 0, -2, 0)]
  expect lists_just_a(turned) and lists_just_a(flipped)
}

test "a wire of six squares isn't a tag" {
  after = shifted(tagged_resistor(8), 0, 2)
  expect after.labels[0].at == point(8, 0) and lists_just_a(after)
}

type Intruder = branch | label | pin

test "nor is one that anything else touches" {
  var drawn = tagged_resistor(6)
  x = each(2, 4, 6)
  match each(Intruder.all) {
    :branch => draw(edit drawn, [(x, 0), (x, -3)])
    :label => drawn.put_label(Label { at: point(min(x, 5), 0), name: "A" })
    :pin => drawn.place_new_part(Section {
      ..Section.new(:stock(:diode), point(x, -2)),
      orientation: Orientation {}.turned(),
    })
  }

  expect shifted(drawn, 0, 4).labels[0].at == point(6, 0)
}

test "a tag may cross a wire, both before a move and after it" {
  var drawn = tagged_resistor(6)
  draw(edit drawn, [(4, -9), (4, 9)])
  expect shifted(drawn, 0, 2).wires == [wire(4, -9, 4, 9), wire(2, 2, 6, 2)]
}

type Obstacle = other_net | bare_wire | same_wire | same_name | body

test "every label stays if one tag would touch something new, or be under a part" {
  var drawn = tagged_resistor(4)
  if each(false, true) {
    draw(edit drawn, [(-2, 0), (-4, 0)])
    drawn.put_label(Label { at: point(-4, 0), name: "GND", is_rail: true })
  }

  match each(Obstacle.all) {
    :other_net => {
      draw(edit drawn, [(4, 2), (8, 2)])
      drawn.put_label(Label { at: point(8, 2), name: "B" })
    }
    :bare_wire => draw(edit drawn, [(3, 2), (3, 5)])
    :same_wire => draw(edit drawn, [(2, 2), (4, 2)])
    :same_name => drawn.put_label(Label { at: point(3, 2), name: "A" })
    :body => drawn.place_new_part(Section.new(:stock(:jack), point(5, 3)))
  }

  after = shifted(drawn, 0, 2)
  expect after.parts.sections[0].at == point(0, 2) and after.labels == drawn.labels
  expect lists_just_a(after)
}

test "a label stays if its tag would leave the sheet" {
  expect shifted(tagged_resistor(4), 999_999_997, 2).labels[0].at == point(4, 0)
}

// Asks the check about a drag of R1 that ended where it began.
fn allows(before: Design, after: Design) -> Bool {
  move_check.check(before, after, 0) catch _ { return false }
  true
}

test "the check refuses a net that's split, and two that are joined" {
  apart = two_resistors()
  var wired = two_resistors()
  draw(edit wired, [(2, 0), (8, 0)])
  expect allows(wired, wired)
  expect not allows(wired, apart) and not allows(apart, wired)
}

test "the check refuses to join two rails that have no pin, or to part them" {
  var apart = two_resistors()
  apart.put_label(Label { at: point(0, 5), name: "GND", is_rail: true })
  apart.put_label(Label { at: point(4, 5), name: "+9V", is_rail: true })
  var joined = copy apart
  draw(edit joined, [(0, 5), (4, 5)])
  expect not allows(apart, joined) and not allows(joined, apart)
}

test "the check lets a new wire cross one that reaches nothing, but not join it or erase it" {
  var before = two_resistors()
  draw(edit before, [(5, -2), (5, 2)])
  var crossed = copy before
  draw(edit crossed, [(2, 0), (6, 0)])
  expect allows(before, crossed)

  var dotted = crossed, at_its_end = copy before
  dotted.toggle_dot(point(5, 0))
  draw(edit at_its_end, [(2, 0), (2, 2), (6, 2)])
  expect not allows(before, dotted) and not allows(before, at_its_end)
  expect not allows(before, two_resistors())
}
