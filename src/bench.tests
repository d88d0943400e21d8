// An editor on a terminal that isn't there.
import extra/term_ui as ui
import extra/tui { Frame }
import ./app { App }
import ./design { Design }
import ./view { Screen }

pub const escape = "\x1b"
pub const clear_line = "\x15"

pub data Bench { screen: Screen, session: ui.Session }

pub fn Bench.new(size: (Int, Int) = (80, 24)) -> Bench {
  Bench { screen: Screen { app: App.new(Design.new()) }, session: ui.Session.new(size) }
}

// Types the keys, and returns the screen after them.
pub fn Bench.press(edit self, typed: Str) -> ignorable Frame {
  @session.send_keys(typed, uses_alt: false)
  @session.render((edit provider) => with ui.View = edit provider { view.show(edit @screen) })
}

// Returns the line below the sheet.
pub fn Bench.subject(edit self) -> Text {
  screen = @press("").text()
  lines = screen.lines()
  lines[lines.size - 2].trim()
}
