// Works on parts that have sections, by the keys that a user would press.
import ./app { App }
import ./bench { Bench, escape }
import ./file_format
import ./lists

// Moves the cursor to a square of its sheet, with whatever it holds, and then types the keys.
fn Bench.press_at(edit self, x: Int, y: Int, typed: Str) {
  (dx, dy) = (x - @screen.app.cursor.x, y - @screen.app.cursor.y)
  across = (if dx < 0 { "h" } else { "l" }).repeat(dx.abs())
  upward = (if dy < 0 { "k" } else { "j" }).repeat(dy.abs())
  @press("{across}{upward}{typed}")
}

fn Bench.add(edit self, title: Str, x: Int, value: Str = "") {
  @press_at(x, 0, "a{title}\r\rv{value}\r")
}

// Presses c where the cursor is, and puts down what that gives.
fn Bench.copy_to(edit self, x: Int) {
  @press("c")
  @press_at(x, 0, "\r")
}

// Returns what's placed, sheet by sheet and from left to right, with a star for a lock.
fn Bench.names(self) -> Text {
  placed = @screen.app.design().parts.all.sorted_by(part => part.at)
  placed.map(part => "{part.section_name()}{if part.is_locked { "*" } else { "" }}").join(" ")
}

fn Bench.warnings(self) -> List<Text> { @screen.app.shown().warnings.map(warning => "{warning}") }

fn Bench.missing(self) -> Text {
  gaps(@screen.app.design().parts).map(gap => "{gap.missing}").join(" ")
}

fn Bench.connections(self) -> List<Text> {
  lists.connection_list(@screen.app.shown()).lines().map(line => "{line}")
}

fn Bench.parts_rows(self) -> List<Text> {
  lists.parts_list(@screen.app.design()).lines()[1..].map(line => "{line}")
}

// U1A is at 0,0 and U1B at 10,0. U1C is at 0,0 of the second sheet, and the cursor is on it.
fn whole_tl072() -> Bench {
  var bench = Bench.new()
  bench.add("Dual op amp", 0, "TL072")
  bench.press("+\r1")
  bench.copy_to(10)
  bench.press("c2")
  bench.press_at(0, 0, "\r")
  bench
}

test "a new part starts at A, and its other sections are missing" {
  var bench = Bench.new()
  bench.add("Dual op amp", 0, "TL072")
  expect bench.subject() == "U1A: Dual op amp TL072"
  expect bench.press("").text().lines()[0].ends_with("! Section U1B isn't placed")
  expect bench.warnings() == [
    "Section U1B isn't placed.",
    "Section U1C isn't placed.",
    "Pin U1.2 is loose.",
    "Pin U1.3 is loose.",
    "Pin U1.1 is loose.",
  ]
  bench.add("Dual op amp", 10)
  expect bench.names() == "U1A U2A"
}

test "c gives each missing section, on any sheet, and then starts a part with the same value" {
  var bench = whole_tl072()
  expect bench.names() == "U1A U1B U1C" and bench.missing() == ""
  expect bench.screen.app.design().parts.all[2].at == Point { sheet: 2, x: 0, y: 0 }
  expect bench.parts_rows() == ["1,Dual op amp,TL072,U1"]
  bench.press("o")
  bench.copy_to(10)
  expect bench.names() == "U1A* U1B* U1C* U2A" and bench.subject() == "U2A: Dual op amp TL072"
}

test "a section has its part's lock but not its marks, and isn't placed until it's put down" {
  var bench = Bench.new()
  bench.add("DPDT", 0)
  bench.press("ohhxllc\r")
  expect bench.screen.app.notice == "A part is in the way."
  bench.press(escape)
  expect bench.names() == "SW1A*"
  bench.copy_to(10)
  bench.press_at(12, 1, "x")
  expect bench.names() == "SW1A* SW1B*"
  expect bench.warnings() == ["1", "3", "5", "4"].map(pin => "Pin SW1.{pin} is loose.")
}

test "sections are erased one by one, and a part goes with its last" {
  var bench = Bench.new()
  bench.add("3PDT", 0)
  bench.press("+\r1c2\r")
  bench.copy_to(10)
  bench.press("vBypass\r")
  expect bench.press("").text().count("Bypass") == 3  // The line below the sheet has it too.
  expect bench.press("1").text().count("Bypass") == 2

  bench.press("d!\r")
  expect bench.screen.app.notice == "Section SW1A isn't placed."
  expect bench.subject() == "SW1B: 3PDT switch Bypass"
  expect not bench.connections().any(line => line.contains("SW1.2"))

  bench.press_at(10, 0, "c1\r")
  expect bench.names() == "SW1A SW1B SW1C"
  bench.press("2D")
  expect bench.missing() == "SW1B SW1C" and bench.parts_rows() == ["1,3PDT switch,Bypass,SW1"]
  bench.press("d")
  expect bench.parts_rows().is_empty() and bench.warnings().is_empty()

  bench.press("uu")
  bench.screen.app = App.new(file_format.decode(file_format.encode(bench.screen.app.design())))
  expect bench.names() == "SW1A SW1B SW1C"
}

test "a section is dragged by itself, with its tag and its wire to another section" {
  var bench = Bench.new()
  bench.add("Dual op amp", 0)
  bench.copy_to(10)
  bench.press_at(2, 0, "wllljlll\r")
  bench.press_at(-2, 1, "whh\rtIN\r")
  bench.press_at(0, 0, "mkkk\r")
  drawn = bench.screen.app.design()
  expect drawn.parts.all.map(part => (part.at.x, part.at.y)) == [(0, -3), (10, 0)]
  expect drawn.labels.map(label => (label.at.x, label.at.y)) == [(-4, -2)]
  expect bench.connections().has("net1: U1.1 U1.5")
}
