// What the screen shows, and how keys reach the editor.
import extra/term_ui as ui
import extra/tui { Event, Style }
import ./app { App }
import ./keys { Command }
import ./picture { Viewport }

// `viewport` is none until the first frame says how large the screen is.
pub data Screen { app: App, viewport: Viewport? = none }

// This runs again after every key or timer, so it changes the editor only inside a handler.
pub fn show(edit screen: Screen) {
  ui.with_size((columns, rows) => sheet(edit screen, columns, rows))
  status_line(screen.app)
  ui.on_event(event => handle(edit screen.app, event))
}

fn sheet(edit screen: Screen, columns: Size, rows: Size) {
  cursor = screen.app.cursor
  viewport =
    screen.viewport?.following(cursor, columns, rows) else Viewport.centered(cursor, columns, rows)
  screen.viewport = viewport
  ui.canvas((edit frame) => {
    picture.paint_grid(edit frame, viewport)
    frame.cursor = viewport.cell(cursor)
  })
}

fn status_line(app: App) {
  ui.row(gap: 1, () => {
    ui.label("q quit", style: Style { dim: true }, width: :fill)
    ui.label("{app.cursor.x},{app.cursor.y}", style: Style { dim: true })
  })
}

// Returns false for an event that means nothing here, such as Ctrl-C.
fn handle(edit app: App, event: Event) -> Bool {
  :key(key, mods) = event else return false
  if mods is not :plain | :shift { return false }
  if keys.stride_for(key, mods) is some((direction, steps)) {
    app.move_cursor(direction, steps)
  } else {
    run(edit app, keys.command_for(key) else return false)
  }

  true
}

fn run(edit _app: App, command: Command) {
  match command {
    :quit => ui.quit()
  }
}
