// Chooses, places and copies parts, by the keys that a user would press.
import ./app { App }
import ./design { Design }
import ./testing/bench { Bench, drawing_after, escape, screen_after }
import ./testing/samples { origin, point, wire }

test "a part is found by its title, turned, placed and erased" {
  expect screen_after("ares\r\r").contains("○─\u{2571}\u{2572}")
  expect screen_after("adio\rrr\r").contains("○──┤◀───○")
  expect screen_after("adio\rf\r").contains("○──┤◀───○")
  expect screen_after("a\x1b[B\r\r").contains("○──┤ ├──○")
  expect not screen_after("adio\r\rd").contains("○")
  expect not screen_after("adio\r{escape}").contains("○")
}

test "a part that has sections starts at A, and its symbols are listed after the single ones" {
  expect screen_after("adual op\r\r").contains("U1A: Dual op amp")
  expect drawing_after("adual op\r\ra3pdt\rLL\r").contains("SW1A")
  expect App.new(Design.new()).symbols_matching("")[13..].map(symbol => symbol.title()).join(", ")
    == "Battery, Dual op amp, Quad op amp, DPDT switch, 3PDT switch, Dual potentiometer"
}

test "a search that finds nothing places nothing" {
  expect screen_after("azzz\r").contains("Add a part")
}

test "parts can meet at their pins, but can't overlap" {
  expect screen_after("adio\r\radio\rllll\r").contains("○───▶├──────▶├──○")
  expect screen_after("adio\r\radio\rlll\r").contains("A part is in the way.")
}

test "a part shows its name and its value, and a copy has the value too" {
  screen = drawing_after("ares\r\rv 4.7kΩ \rcLL\r")
  expect screen.contains("R1") and screen.contains("R2") and screen.count("4.7kΩ") == 2
  expect screen_after("v").contains("Put the cursor on a part first.")
}

test "a new part or a copy is taken to another sheet, but a wire that's being drawn isn't" {
  var bench = Bench.new()
  bench.press("+\r+\rJ1adio\r\r{each("c", "ares\r")}r{each("3", "\t\t", "\x1b[Z", "73")}\r")
  [_, added] = bench.drawn().parts.sections else panic("there are two parts")
  expect (added.at.sheet, added.at.x, added.at.y) == (3, 0, 5) and added.orientation.swaps_axes
  expect bench.press("Lw1").text().contains("Press Enter to finish this first")
}

test "Space puts a part down or ends a wire, m ends a move, and o says what it did" {
  var bench = Bench.new()
  bench.press("ares\r ")
  expect bench.names() == "R1" and bench.drawn().parts.sections[0].at == origin
  bench.press("mjjm")
  expect bench.drawn().parts.sections[0].at == point(0, 2)
  bench.press_at(2, 2, "wlll ")
  expect bench.drawn().wires == [wire(2, 2, 5, 2)]

  bench.press_at(0, 2, "")
  expect bench.press("o").text().contains("R1 is locked.")
  expect bench.press("o").text().contains("R1 is unlocked.")
}
