import ./parts { Part }
import ./wiring { Wire }

fn point(x: Int, sheet: Int = 1) -> Point { Point { sheet, x, y: 0 } }

fn messages(drawn: Design) -> List<Text> { find(drawn).map(warning => "{warning}") }

fn Design.rail(edit self, name: Str, at: Point) { @put_label(Label { at, name, is_rail: true }) }

test "a pin is loose until it reaches another pin, even on a rail" {
  var drawn = Design.new()
  drawn.place(Part.new(:stock(:resistor), point(0)))
  drawn.add_wires([Wire.between(point(2), point(5))])
  drawn.put_label(Label { at: point(5), name: "OUT" })
  expect messages(drawn) == ["Pin R1.1 is loose.", "Pin R1.2 is loose."]

  drawn.rail("GND", point(-2))
  drawn.place(Part.new(:stock(:diode), point(0, sheet: 2)))
  drawn.put_label(Label { at: point(2, sheet: 2), name: "OUT" })
  expect messages(drawn) == ["Pin D1.A is loose.", "Pin R1.1 is loose."]

  drawn.rail("GND", point(-2, sheet: 2))
  expect messages(drawn).is_empty()
}

test "a pin that's marked as unused gets no warning" {
  var drawn = Design.new()
  drawn.place(Part.new(:stock(:resistor), point(0)))
  drawn.toggle_unused(point(2))
  expect messages(drawn) == ["Pin R1.1 is loose."]
  drawn.toggle_unused(point(2))
  expect messages(drawn).size == 2
}

test "rails are joined through a label on another sheet, but not through a part" {
  var drawn = Design.new()
  drawn.place(Part.new(:stock(:resistor), point(0)))
  drawn.add_wires([Wire.between(point(2), point(5))])
  drawn.rail("GND", point(-2))
  drawn.rail("+9V", point(4))
  drawn.put_label(Label { at: point(5), name: "VCC" })
  expect messages(drawn) == ["Pin R1.1 is loose.", "Pin R1.2 is loose."]

  drawn.add_wires([Wire.between(point(0, sheet: 2), point(9, sheet: 2))])
  drawn.put_label(Label { at: point(0, sheet: 2), name: "VCC" })
  for x, name in ["GND", "GND", "VB"] { drawn.rail(name, point(x + 1, sheet: 2)) }
  expect messages(drawn)
    == ["The supply rails GND and +9V are joined.", "The supply rails GND and VB are joined."]
}

test "a section that covers another of its own part is warned of by its letter" {
  var contents = Design.new().contents()
  first = Part.new(:stock(:dual_op_amp), point(0))
  contents.parts.extend([Part { ..first, section: 'C', at: point(3) }, first])
  expect messages(Design.of(contents)).filter(message => message.contains("under"))
    == ["Something is under U1C."]
}

test "missing sections come after marked pins and before loose ones, and lead to the first letter" {
  var drawn = Design.new()
  quad = Part.new(:stock(:quad_op_amp), point(0))
  drawn.place(Part { ..quad, section: 'E' })
  drawn.place_section(Part { ..quad, section: 'C', at: point(10) })
  drawn.place(Part.new(:stock(:resistor), point(14)))
  drawn.toggle_unused(point(16))
  drawn.rail("VB", point(16))
  drawn.rail("VB", point(0).plus(0, 2))
  expect messages(drawn) == [
    "Pin R1.2 is marked as unused, but is connected.",
    "Section U1A isn't placed.",
    "Section U1B isn't placed.",
    "Section U1D isn't placed.",
    "Pin U1.9 is loose.",
    "Pin U1.10 is loose.",
    "Pin U1.4 is loose.",
  ]
  expect find(drawn)[1..4].all(warning => warning.place() == point(10))
}
