import ./geometry { Direction }
import ./testing/bench { Bench, drawing_after, escape, screen_after, two_diodes }
import ./testing/samples {
  any_orientation, connections_of, draw, pedal_connections, pedal_design, point, shifted,
  two_resistors, wire,
}
import ./testing/steps { Step, play, spot_at }

test "a wire stretches, bends, straightens again, and vanishes when the pins meet" {
  var drawn = two_resistors()
  draw(edit drawn, [(2, 0), (8, 0)])
  expect shifted(drawn, -3, 0).wires == [wire(-1, 0, 8, 0)]
  expect shifted(drawn, 0, 3).wires.size == 2
  expect shifted(shifted(drawn, 0, 3), 0, -3) == drawn
  expect shifted(drawn, 6, 0).wires.is_empty()
  expect shifted(shifted(drawn, 6, 0), -6, 0) == drawn
}

test "a part that's turned round keeps its wire on the same pin" {
  var drawn = two_resistors()
  draw(edit drawn, [(2, 0), (8, 0)])
  after = dragged(drawn, 0, point(0, 0), Orientation {}.mirrored())
  expect after.arms_at(point(-2, 0)).size == 1 and after.arms_at(point(2, 0)).is_empty()
}

test "a branch slides along the wire that it hangs from" {
  var drawn = two_resistors()
  draw(edit drawn, [(-9, -4), (9, -4)])
  draw(edit drawn, [(2, 0), (2, -4)])
  expect shifted(drawn, 3, 0).wires == [wire(5, -4, 5, 0), wire(-9, -4, 5, -4), wire(5, -4, 9, -4)]
}

test "a route that cuts a corner leaves no stub" {
  var drawn = two_resistors()
  draw(edit drawn, [(2, 0), (4, 0), (4, 6), (12, 6), (12, 0)])
  expect shifted(drawn, 5, 8).wires == [wire(7, 6, 7, 8), wire(12, 0, 12, 6), wire(7, 6, 12, 6)]
}

test "a label on a pin goes with it, and so does a wire between two of the part's pins" {
  var drawn = two_resistors()
  drawn.put_label(Label { at: point(-2, 0), name: "GND", is_rail: true })
  draw(edit drawn, [(-2, 0), (-2, 2), (2, 2), (2, 0)])
  expect shifted(drawn, 0, -5).labels[0].at == point(-2, -5)
}

test "a wire that's drawn again crosses another without a dot" {
  var drawn = two_resistors()
  draw(edit drawn, [(2, 0), (8, 0)])
  draw(edit drawn, [(-20, -4), (20, -4)])
  after = shifted(drawn, 4, -8)
  expect after.wires.has(wire(-20, -4, 20, -4))
  expect after.wires.count(
    other => after.is_crossing(point(other.from.x, -4)) and not other.is_level()
  ) == 1
}

test "three wires that meet at a pin may come to meet at a dot" {
  var drawn = Design.new()
  drawn.place_new_part(Section.new(:stock(:pnp), point(4, 2)))
  draw(edit drawn, [(2, 2), (-1, 2)])
  draw(edit drawn, [(2, 9), (2, 1)])
  after = dragged(drawn, 0, point(4, 2), Orientation { swaps_axes: true })
  expect wiring.end_counts(after.wires).values().has(4)
}

test "a pin may be put down on a wire that reaches nothing, even where its own wire crossed that" {
  var drawn = two_resistors()
  draw(edit drawn, [(2, 0), (8, 0)])
  draw(edit drawn, [(4, -2), (4, 2)])
  expect shifted(drawn, 2, 0).wires == [wire(4, -2, 4, 0), wire(4, 0, 4, 2), wire(4, 0, 8, 0)]
}

test "a move is refused if a pin would land on another net, or the body on something" {
  var drawn = two_resistors()
  expect shifted(drawn, 6, 0) fails Refusal.changes_connections
  expect shifted(drawn, 9, 0) fails Refusal.on_a_part

  draw(edit drawn, [(8, 0), (8, 9)])
  expect shifted(drawn, 6, 4) fails Refusal.changes_connections
  expect shifted(drawn, 8, 4) fails Refusal.on_a_wire

  drawn.put_label(Label { at: point(2, 7), name: "IN" })
  expect shifted(drawn, 0, 7) fails Refusal.changes_connections
}

test "a move is refused if its wire can't follow" {
  var drawn = two_resistors()
  draw(edit drawn, [(2, 0), (8, 0)])
  for at in [point(2, 19), point(2, 21), point(3, 20)] { drawn.put_label(Label { at, name: "X" }) }
  expect shifted(drawn, 0, 20) fails Refusal.no_route
}

test "a wired symbol of one's own can be dragged, however it's turned" {
  orientation = any_orientation()
  steps: List<Step> = [
    :place_own([:left, :left, :right, :up, :down], spot_at(0, 0), Orientation {}),
    :place(:resistor, spot_at(9, 9), Orientation {}),
    :wire_from_pin(0, :left, 9),
    :wire_from_pin(3, :up, 9),
    :wire_between_pins(2, 5),
    :label_pin(4, :a, true),
    :drag(0, -1, 1, orientation),
  ]
  expect play(steps) == steps
}

test "wired and marked sections swap and are dragged, however they're turned" (
  orientation: Orientation,
) {
  steps: List<Step> = [
    :place(:dpdt_switch, spot_at(1, 1), Orientation {}),
    :place_section(0, spot_at(8, 8), orientation),
    :wire_from_pin(1, :right, 4),
    :label(spot_at(7, 0), :a, false),
    :label_pin(3, :a, false),
    :mark_unused(5),
    :name_section(0, 0, 1),
    :drag(0, 0, -2, orientation),
  ]
  expect play(steps) == steps
}

// A drag that always refused would keep its claim, so this shows that ordinary ones go through.
test "every part of the pedal can be nudged each way, flipped, and taken far off" {
  pedal = pedal_design()
  index = each(0..pedal.parts.sections.size)
  section = pedal.parts.sections[index]
  for target in Direction.all.map(direction => section.at.step(direction))
      + [section.at.plus(3, 30)] {
    expect connections_of(dragged(pedal, index, target, section.orientation)) == pedal_connections
  }

  expect connections_of(dragged(pedal, index, section.at, section.orientation.mirrored()))
    == pedal_connections
}

test "a dragged part takes its wire along, and Esc puts it back" {
  expect drawing_after("{two_diodes}mhhh\r").contains("○───▶├────────────▶├──○")
  expect screen_after("{two_diodes}mjjr\rkk").contains("Net: D1.K D2.A")
  expect screen_after("{two_diodes}f!").contains("Pin D2.K is loose")

  var bench = Bench.new()
  bench.press("{two_diodes}mjj{escape}")
  expect bench.press("kk").text() == screen_after(two_diodes)
}

test "a drag can pass over a place that's refused, but can't end there" {
  expect screen_after("{two_diodes}mHH").contains("A part is in the way.")
  expect screen_after("{two_diodes}mHH\r").contains("A part is in the way.")
  expect screen_after("{two_diodes}mHH\rLL\r") == screen_after(two_diodes)
  expect screen_after("adio\r\rcLL\rmHh\r").contains("That would change which pins are connected.")
}
