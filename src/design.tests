import ./testing/samples { point, wire }

fn Design.joins(self, a: Point, b: Point) -> Bool {
  found = @nets()
  found.at(:point(a)) == found.at(:point(b))
}

test "a crossing connects only while it has a dot" {
  var drawn = Design.new()
  drawn.add_wires([wire(0, 2, 4, 2), wire(2, 0, 2, 4)])
  expect drawn.joins(point(0, 2), point(4, 2)) and not drawn.joins(point(0, 2), point(2, 0))
  drawn.toggle_dot(point(2, 2))
  expect drawn.joins(point(0, 2), point(2, 0))
  drawn.toggle_dot(point(2, 2))
  expect drawn.joins(point(0, 2), point(4, 2)) and not drawn.joins(point(0, 2), point(2, 0))
}

test "what was once on a wire doesn't join it to one that crosses there later" {
  var drawn = Design.new()
  drawn.add_wires([wire(0, 0, 2, 0)])
  drawn.add_wires([wire(2, 0, 20, 0), wire(5, 0, 5, 1)])
  drawn.put_label(Label { at: point(8, 0), name: "A" })
  drawn.place_new_part(Section.new(:stock(:potentiometer), point(12, 1)))
  for erased in [point(5, 1), point(8, 0), point(12, 1)] { drawn.erase(erased) }
  for x in [2, 5, 8, 12] {
    drawn.add_wires([wire(x, -3, x, 3)])
    expect not drawn.joins(point(x, 3), point(0, 0))
  }
}

test "labels connect across sheets if their names match, and a wire doesn't" {
  elsewhere = point(0, 0, sheet: 2)
  var drawn = Design.new()
  drawn.add_wires([wire(0, 0, 4, 0)])
  drawn.put_label(Label { at: point(2, 0), name: "OUT" })
  drawn.put_label(Label { at: elsewhere, name: "OUT2" })
  expect not drawn.joins(point(4, 0), elsewhere)
  drawn.put_label(Label { at: elsewhere, name: "OUT", is_rail: true })
  expect drawn.joins(point(4, 0), elsewhere)
}
