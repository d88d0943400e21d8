// Works on parts that have sections, by the keys that a user would press.
import ./app { App }
import ./svg
import ./testing/bench { Bench, clear_line, escape }
import ./testing/samples { point, reopened }
import ./whole_parts

// Presses c where the cursor is, and puts down what that gives.
fn Bench.copy_to(edit self, x: Int) {
  @press("c")
  @press_at(x, 0, "\r")
}

fn Bench.name(edit self, x: Int, typed: Str) { @press_at(x, 0, "n{clear_line}{typed}\r") }

fn Bench.expect_refusal(edit self, x: Int, typed: Str, reason: Str) {
  (before, undo_count) = (@drawn(), @undo_count())
  @name(x, typed)
  expect @notice().contains(reason)
  expect @drawn() == before and @undo_count() == undo_count
  @press(escape)
}

fn Bench.subject_at(edit self, x: Int) -> Text {
  @press_at(x, 0, "")
  @subject()
}

fn Bench.missing(self) -> Text {
  whole_parts.gaps(@drawn().parts).map(gap => "{gap.missing}").join(" ")
}

// U1A is at 0,0 and U1B at 10,0. U1C is at 0,0 of the second sheet, and the cursor is on it.
fn whole_tl072() -> Bench {
  var bench = Bench.new()
  bench.add("Dual op amp", 0, "TL072")
  bench.press("+\r1")
  bench.copy_to(10)
  bench.press("c2")
  bench.press_at(0, 0, "\r")
  bench
}

test "a new part starts at A, and its other sections are missing" {
  var bench = Bench.new()
  bench.add("Dual op amp", 0, "TL072")
  expect bench.subject() == "U1A: Dual op amp TL072"
  expect bench.press("").text().lines()[0].ends_with("! Section U1B isn't placed")
  expect bench.warnings() == [
    "Section U1B isn't placed.",
    "Section U1C isn't placed.",
    "Pin U1.2 is loose.",
    "Pin U1.3 is loose.",
    "Pin U1.1 is loose.",
  ]
  bench.add("Dual op amp", 10)
  expect bench.names() == "U1A U2A"
}

test "c gives each missing section, on any sheet, and then starts a part with the same value" {
  var bench = whole_tl072()
  expect bench.names() == "U1A U1B U1C" and bench.missing() == ""
  expect bench.drawn().parts.sections[2].at == point(0, 0, sheet: 2)
  expect bench.parts_rows() == ["1,Dual op amp,TL072,U1"]
  picture = svg.drawing(bench.screen.app.shown())
  for word in "U1A U1B U1C 1 2 3 4 5 6 7 8".words() { expect picture.count(">{word}<") == 1 }

  bench.press("o")
  bench.copy_to(10)
  expect bench.names() == "U1A* U1B* U1C* U2A" and bench.subject() == "U2A: Dual op amp TL072"
}

test "a section has its part's lock but not its marks, and isn't placed until it's put down" {
  var bench = Bench.new()
  bench.add("DPDT", 0)
  bench.press("ohhxllc\r")
  expect bench.notice() == "A part is in the way."
  bench.press(escape)
  expect bench.names() == "SW1A*"
  bench.copy_to(10)
  bench.press_at(12, 1, "x")
  expect bench.names() == "SW1A* SW1B*"
  expect bench.warnings() == ["1", "3", "5", "4"].map(pin => "Pin SW1.{pin} is loose.")
}

test "sections are erased one by one, and a part goes with its last" {
  var bench = Bench.new()
  bench.add("3PDT", 0)
  bench.press("+\r1c2\r")
  bench.copy_to(10)
  bench.press("vBypass\r")
  expect bench.press("").text().count("Bypass") == 3  // The line below the sheet has it too.
  expect bench.press("1").text().count("Bypass") == 2

  bench.press("d!\r")
  expect bench.notice() == "Section SW1A isn't placed."
  expect bench.subject() == "SW1B: 3PDT switch Bypass"
  expect not bench.connections().any(line => line.contains("SW1.2"))

  bench.press_at(10, 0, "c1\r")
  expect bench.names() == "SW1A SW1B SW1C"
  bench.press("2Dy")
  expect bench.missing() == "SW1B SW1C" and bench.parts_rows() == ["1,3PDT switch,Bypass,SW1"]
  bench.press("d")
  expect bench.parts_rows().is_empty() and bench.warnings().is_empty()

  bench.press("uu")
  bench.screen.app = App.new(reopened(bench.drawn()))
  expect bench.names() == "SW1A SW1B SW1C"
}

test "a section is dragged by itself, with its tag and its wire to another section" {
  var bench = Bench.new()
  bench.add("Dual op amp", 0)
  bench.copy_to(10)
  bench.press_at(2, 0, "wllljlll\r")
  bench.press_at(-2, 1, "whh\rtIN\r")
  bench.press_at(0, 0, "mkkk\r")
  drawn = bench.drawn()
  expect drawn.parts.sections.map(section => (section.at.x, section.at.y)) == [(0, -3), (10, 0)]
  expect drawn.labels.map(label => (label.at.x, label.at.y)) == [(-4, -2)]
  expect bench.connections().has("net1: U1.1 U1.5")
}

test "two sections of a part swap, and their pins take new numbers on the same wires" {
  var bench = whole_tl072()
  bench.press_at(0, -2, "p+9V\r")
  bench.press_at(0, 2, "g1")
  for (x, y, label) in [(-2, 1, "IN"), (2, 0, "MID"), (8, 1, "MID"), (12, 0, "OUT")] {
    bench.press_at(x, y, "t{label}\r")
  }

  bench.press_at(8, -1, "x")
  before = bench.connections()
  expect before[..5] == ["+9V: U1.8", "GND: U1.4", "IN: U1.3", "MID: U1.1 U1.5", "OUT: U1.7"]

  bench.name(0, "U1B")
  expect bench.connections()[2..5] == ["IN: U1.5", "MID: U1.3 U1.7", "OUT: U1.1"]
  marked = bench.drawn().pins().filter(pin => pin.is_unused)
  expect marked.map(pin => ("{pin}", pin.at.x, pin.at.y)) == [("U1.2", 8, -1)]
  expect bench.names() == "U1B U1A U1C"

  bench.expect_refusal(0, "U1C", "shape")
  bench.expect_refusal(0, "U1D", "no section with that letter")
  bench.expect_refusal(0, "U7A", "No part has that name")
  bench.press("u")
  expect bench.connections() == before
}

test "a section swaps with another part's unless that's locked, or takes a letter that's free" {
  var bench = Bench.new()
  bench.add("Dual op amp", 0, "TL072")
  bench.add("Dual op amp", 10, "NE5532")
  bench.name(10, "U1A")
  expect bench.subject_at(10) == "U1A: Dual op amp TL072"
  expect bench.subject_at(0) == "U2A: Dual op amp NE5532"

  bench.press("u")
  bench.press_at(0, 0, "o")
  bench.expect_refusal(10, "U1A", "locked")
  bench.name(10, "U1B")
  expect bench.subject() == "U1B (locked): Dual op amp TL072" and bench.names() == "U1A* U1B*"
  expect bench.parts_rows() == ["1,Dual op amp,TL072,U1"] and bench.missing() == "U1C"
}

test "a locked part's sections can swap with each other, and with an unlocked part's" {
  var bench = Bench.new()
  bench.add("DPDT", 20)
  bench.add("DPDT", 0)
  bench.press("o")
  bench.copy_to(10)
  bench.name(10, "sw2a")
  expect bench.names() == "SW2B* SW2A* SW1A"
  bench.name(0, "SW1A")
  expect bench.names() == "SW1A SW2A* SW2B*"
}

test "a section can't join a part with another symbol, and a plain part has no letter" {
  var bench = Bench.new()
  bench.add("Dual op amp", 0)
  bench.add("Quad op amp", 10)
  bench.add("Op amp", 20)
  bench.expect_refusal(0, each("U2A", "U2B", "U3A"), "another symbol")
  bench.expect_refusal(20, each("U1B", "U3A"), "This part has no sections.")
}

test "a section's name is offered as it stands, and entering that changes nothing" {
  var bench = Bench.new()
  bench.add("Dual op amp", 0)
  bench.press("llxhhhhkxjll")
  undo_count = bench.undo_count()
  bench.press("n\r")
  expect bench.screen.app.mode is :browsing and bench.undo_count() == undo_count
  bench.press("n\x7fb\r")
  expect bench.names() == "U1B"
}

test "numbering goes by a part's first section on the page, and a plain name is for all of them" {
  var bench = Bench.new()
  bench.add("Op amp", 10)
  bench.add("Dual op amp", 20)
  bench.copy_to(0)
  bench.add("Dual op amp", 30)
  expect bench.names() == "U2B U1 U2A U3A"
  bench.press("N")
  expect bench.names() == "U1B U2 U1A U3A"
  bench.name(0, "U3")
  expect bench.names() == "U3B* U2 U3A* U1A"
  bench.press("N")
  expect bench.names() == "U3B* U1 U3A* U2A"
}

const cd4093 = "s\rCD4093\t\t1 2 | 5 6 | 8 9 | 12 13\t3 | 4 | 10 | 11\t| | | | 14\t| | | | 7"

fn Bench.pins_by_section(self) -> List<Text> {
  @drawn().parts.sections.map(section => section.pins().map(pin => pin.name).join(" "))
}

test "a symbol of one's own has a box for each section" {
  var bench = Bench.new()
  preview = bench.press(cd4093).text()
  expect preview.contains("┤ 1 ") and preview.contains("┤ 13 ")
  bench.press("\r\r")
  expect bench.subject() == "U1A: CD4093"
  for x in [10, 20, 30, 40] { bench.copy_to(x) }
  expect bench.names() == "U1A U1B U1C U1D U1E" and bench.missing() == ""
  expect bench.pins_by_section() == ["1 2 3", "5 6 4", "8 9 10", "12 13 11", "14 7"]
  expect reopened(bench.drawn()) == bench.drawn()
}

test "a box takes a letter whose box has the same shape, and no other" {
  var bench = Bench.new()
  bench.press("{cd4093}\r\r")
  bench.name(0, "U1D")
  expect bench.pins_by_section() == ["12 13 11"]
  bench.expect_refusal(0, "U1E", "shape")

  // Turned, A's pins are closer together than D's, whichever of the two is being named.
  bench.copy_to(10)
  bench.press("r")
  bench.expect_refusal(10, "U1D", "shape")
  bench.expect_refusal(0, "U1A", "shape")
}

test "a part keeps its sections when its symbol is changed, and is then of another symbol" {
  var bench = Bench.new()
  bench.press("s\rGate\t\t1 | 2\r\rs\x1b[B\r\t\t | 3\r")
  bench.add("Gate", 10)
  expect bench.missing() == "U1B U2B U2C"
  bench.expect_refusal(0, "U2B", "another symbol")
}
