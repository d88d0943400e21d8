// Draws wires, and joins or parts them. Those that merely cross are never connected.
import ./design { Design, Label }
import ./parts { Section }
import ./testing/bench { Bench, crossing, drawing_after, escape, screen_after }
import ./testing/samples { joins, point, reopened, wire }

test "a wire follows the cursor, until Enter keeps it or Esc drops it" {
  expect drawing_after("wlllhjj\r").contains("○───┐")
  expect drawing_after("wllw").contains("○───○")
  expect not screen_after("wlll{escape}").contains("○")
}

test "a wire stops at a part, and a part can't be put on a wire" {
  expect screen_after("adio\r\rHwL").contains("A part is in the way.")
  expect drawing_after("adio\r\rHwL\r").contains("○─────────▶├──○")
  expect screen_after("wL\radio\r\r").contains("A wire is in the way.")
}

test "a crossing has a dot only while one is put there" {
  expect drawing_after(crossing).contains("○───│───○")
  expect drawing_after("{crossing}.").contains("○───●───○")
  expect drawing_after("{crossing}..").contains("○───│───○")
  expect screen_after("{crossing}l.").contains("A dot goes where two wires cross.")
}

test "a wire that ends on another has a dot, which goes when it's erased" {
  expect drawing_after("wllll\rhhwjj\r").contains("○───●───○")
  expect drawing_after("wllll\rhhwjj\rd").contains("○───────○")
}

test "a dot can't be taken from under a label, and then leaves two whole wires" {
  var bench = Bench.new()
  bench.press("wllll\r")
  expect bench.subject() == "A wire that reaches no pin"
  bench.press_at(2, -2, "wjjjj\r")
  bench.press_at(2, 0, ".tA\r")
  expect bench.press(".").text().contains("A label is in the way.")

  bench.press("\x1b[3~.")
  expect bench.subject() == "Crossing, not joined. A wire that reaches no pin"
  saved = reopened(bench.drawn())
  expect saved.labels.is_empty() and saved.wires == [wire(2, -2, 2, 2), wire(0, 0, 4, 0)]
}

test "a label never joins two wires that cross" {
  expect screen_after("{crossing}g").contains("Wires can't cross at a label")
  expect screen_after("wllll\rhhgkkwJ").contains("Wires can't cross at a label")
}

test "nothing can be drawn beyond the edge of a sheet, where it couldn't be read back" {
  var bench = Bench.new()
  bench.screen.app.cursor.x = 1_000_000_000
  expect bench.press("wl\r").text().contains("beyond the edge")
  expect bench.drawn() == Design.new()
}

test "a crossing connects only while it has a dot" {
  var drawn = Design.new()
  drawn.add_wires([wire(0, 2, 4, 2), wire(2, 0, 2, 4)])
  expect joins(drawn, point(0, 2), point(4, 2)) and not joins(drawn, point(0, 2), point(2, 0))
  drawn.toggle_dot(point(2, 2))
  expect joins(drawn, point(0, 2), point(2, 0))
  drawn.toggle_dot(point(2, 2))
  expect joins(drawn, point(0, 2), point(4, 2)) and not joins(drawn, point(0, 2), point(2, 0))
}

test "what was once on a wire doesn't join it to one that crosses there later" {
  var drawn = Design.new()
  drawn.add_wires([wire(0, 0, 2, 0)])
  drawn.add_wires([wire(2, 0, 20, 0), wire(5, 0, 5, 1)])
  drawn.put_label(Label { at: point(8, 0), name: "A" })
  drawn.place_new_part(Section.new(:stock(:potentiometer), point(12, 1)))
  for erased in [point(5, 1), point(8, 0), point(12, 1)] { drawn.erase(erased) }
  for x in [2, 5, 8, 12] {
    drawn.add_wires([wire(x, -3, x, 3)])
    expect not joins(drawn, point(x, 3), point(0, 0))
  }
}
