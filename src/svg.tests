import ./design { Design }
import ./geometry { Orientation }
import ./wiring { Wire }

fn point(x: Int, y: Int) -> Point { Point { sheet: 1, x, y } }

fn picture_of(drawn: Design) -> Text { drawing(Snapshot.of(drawn).value) }

test "the picture has a dot only where wires are joined" {
  var drawn = Design.new()
  drawn.add_wires([Wire.between(point(0, 2), point(4, 2)), Wire.between(point(2, 0), point(2, 4))])
  expect picture_of(drawn).count("<circle") == 0
  expect picture_of(drawn).contains("M40 120l80 0") and picture_of(drawn).contains("M80 80l0 80")
  drawn.toggle_dot(point(2, 2))
  expect picture_of(drawn).count("<circle") == 1 and picture_of(drawn).contains("cx='80' cy='120'")
}

test "a part is drawn as it's turned, and its value is only text" {
  var drawn = Design.new()
  turned = Orientation {}.turned()
  drawn.place(Part { ..Part.new(:stock(:diode), point(0, 0)), orientation: turned, value: "<b>&" })
  expect picture_of(drawn).contains("matrix(0 1 -1 0 ")
  expect picture_of(drawn).contains(">&lt;b&gt;&amp;</text>")
}

test "every sheet is in the picture, even a blank one" {
  var drawn = Design.new()
  drawn.add_sheet("Power")
  drawn.put_label(Label { at: Point { sheet: 2, x: -50, y: 70 }, name: "VB" })
  picture = picture_of(drawn)
  expect picture.contains("Sheet 1 of 2: Main") and picture.contains("Sheet 2 of 2: Power")
  expect picture.count(">VB<") == 1
}
