// Reads the text on a painted sheet, as a person would.
import extra/tui { Frame }
import ./geometry { Orientation }
import ./picture { Viewport }
import ./snapshot { Snapshot }
import ./wiring { Wire }

fn point(x: Int, y: Int) -> Point { Point { sheet: 1, x, y } }

const viewport = Viewport { corner: point(-20, -15), width: 50, height: 40 }

fn painted(drawn: Design) -> Frame {
  var frame = Frame.new((2 * viewport.width, viewport.height))
  picture.paint_sheet(edit frame, viewport, Snapshot.of(drawn).value, none)
  frame
}

// Resistors that lie side by side, `pitch` squares apart, with a wire at each end.
fn ladder(values: [Str], pitch: Int, is_upright: Bool) -> Design {
  orientation = Orientation { swaps_axes: is_upright }
  var drawn = Design.new()
  for index, value in values {
    (x, y) = orientation.apply(0, index * pitch)
    part = Part { ..Part.new(:stock(:resistor), point(x, y)), orientation, value }
    drawn.place(part)
    drawn.add_wires(
      part.footprint().pins.map(pin => Wire.between(pin.at, pin.at.step(pin.inward, -6)))
    )
  }

  drawn
}

test "resistors that are two rows apart each show their name and their value" {
  screen = painted(ladder(["10k", "47k", "1M", "2k2"], 2, is_upright: false)).text()
  for word in ["R1", "10k", "R2", "47k", "R3", "1M", "R4", "2k2"] { expect screen.contains(word) }
}

test "a value that has no room isn't cut down to another value" {
  screen = painted(ladder(["100k", "470k", "1M"], 3, is_upright: true)).text()
  expect screen.count("47") == screen.count("470k")
}

test "a label's name isn't written beside the label above it" {
  var drawn = Design.new()
  drawn.add_wires([Wire.between(point(0, 0), point(6, 0)), Wire.between(point(-6, 1), point(6, 1))])
  drawn.add_wires([Wire.between(point(-6, 2), point(6, 2))])
  drawn.put_label(Label { at: point(0, 1), name: "OUT" })
  drawn.put_label(Label { at: point(0, 0), name: "IN" })
  expect not painted(drawn).text().contains("OUT ◆")
}
