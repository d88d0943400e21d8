// An editor on a terminal that isn't there.
import extra/term_ui as ui
import extra/tui { Frame }
import ../app { App }
import ../design { Design }
import ../geometry { Point }
import ../keys { Command }
import ../lists
import ../view { Screen }
import ./samples { pedal_design }

pub const escape = "\x1b"
pub const clear_line = "\x15"

// The key of each command, but for the one that quits.
pub const command_keys: List<Text> =
  Command.all.filter(command => command is not :quit).map(command => "{command.key}")

pub data Bench { screen: Screen, session: ui.Session }

pub fn Bench.showing(drawn: Design, size: (Int, Int) = (80, 24)) -> Bench {
  Bench { screen: Screen { app: App.new(drawn) }, session: ui.Session.new(size) }
}

pub fn Bench.new(size: (Int, Int) = (80, 24)) -> Bench { Bench.showing(Design.new(), size) }

pub fn Bench.with_pedal() -> Bench { Bench.showing(pedal_design()) }

// Types the keys, and returns the screen after them. An Esc with a key after it is Alt.
pub fn Bench.press(edit self, typed: Str) -> ignorable Frame {
  @session.send_keys(typed)
  @session.render((edit provider) => with ui.View = edit provider { view.show(edit @screen) })
}

pub fn Bench.drawn(self) -> Design { @screen.app.design() }

pub fn Bench.cursor(self) -> Point { @screen.app.cursor }

pub fn Bench.notice(self) -> Text { @screen.app.notice }

pub fn Bench.undo_count(self) -> Size { @screen.app.past.size }

// Returns the line below the sheet.
pub fn Bench.subject(edit self) -> Text {
  screen = @press("").text()
  lines = screen.lines()
  lines[lines.size - 2].trim()
}

// Moves the cursor to a square of its sheet, with whatever it holds, and then types the keys.
pub fn Bench.press_at(edit self, x: Int, y: Int, typed: Str) {
  (dx, dy) = (x - @screen.app.cursor.x, y - @screen.app.cursor.y)
  across = (if dx < 0 { "h" } else { "l" }).repeat(dx.abs())
  upward = (if dy < 0 { "k" } else { "j" }).repeat(dy.abs())
  @press("{across}{upward}{typed}")
}

pub fn Bench.add(edit self, title: Str, x: Int, value: Str = "") {
  @press_at(x, 0, "a{title}\r\rv{value}\r")
}

// Returns what's placed, sheet by sheet and from left to right, with a star for a lock.
pub fn Bench.names(self) -> Text {
  placed = @drawn().parts.sections.sorted_by(section => section.at)
  placed.map(section => "{section.name()}{if section.is_locked { "*" } else { "" }}").join(" ")
}

pub fn Bench.warnings(self) -> List<Text> {
  @screen.app.shown().warnings.map(warning => "{warning}")
}

pub fn Bench.connections(self) -> List<Text> {
  lists.connection_list(@screen.app.shown()).lines().map(line => "{line}")
}

pub fn Bench.parts_rows(self) -> List<Text> {
  lists.parts_list(@drawn()).lines()[1..].map(line => "{line}")
}

pub fn screen_after(typed: Str) -> Text {
  var bench = Bench.new()
  bench.press(typed).text()
}

// Moves the cursor off the drawing afterward, so that nothing is lit.
pub fn drawing_after(typed: Str) -> Text { screen_after("{typed}JJkk") }

pub fn names_after(typed: Str) -> Text {
  var bench = Bench.new()
  bench.press(typed)
  bench.drawn().parts.sections.map(section => "{section.part_name}").join(" ")
}

// Two wires that cross at 2,0, where the cursor is left.
pub const crossing = "wllll\rhhkkwjjjj\rkk"

// D1's cathode is wired to D2's anode, and the cursor is on D2.
pub const two_diodes = "adio\r\rcLL\rhhwHh\rLlll"

// The form for a symbol of one's own, filled in but not yet entered.
pub const buffer_form = "s\rBuffer\t\tin\tout\tv+\tgnd"
