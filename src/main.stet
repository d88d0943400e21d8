// sketcher FOLDER
//
// Draws a schematic on the terminal, and saves it in FOLDER as it changes.
import cli
import io
import screen_io { ScreenIo }
import terminal
import extra/term_ui as ui
import ./alt_escape
import ./app { App }
import ./file_format
import ./project { Failure, SavedFile }
import ./snapshot { Snapshot }
import ./view { Screen }

// Draws an electronic schematic. Press ? in it for the keys.
data Options {
  folder: cli.File,  // where the schematic is kept, which is created if it's new
  export: Bool,      // export it and exit, without opening the editor
}

Options is cli.Cli { folder as "FOLDER" }

// How long the program has to finish after a signal such as SIGTERM.
const time_to_stop = 5s
const save_interval = 500ms

type Session { screen: Screen, saved: SavedFile }

fn Session.is_saved(self) -> Bool { @saved.has_saved(@screen.app.current.design) }

fn Session.save(edit self, folder: Path) { @saved.save(folder, @screen.app.current.design) }

fn kept_message(name: Str) -> Text { "Another program's version is kept as {name}." }

// After a failure the drawing goes on, and the save is tried again.
fn save_or_warn(folder: Path, edit session: Session) {
  session.screen.save_problem = none
  session.save(folder) catch e { session.screen.save_problem = "Not saved: {e}" }
  session.screen.kept_notice = session.saved.kept_names.last().map(name => kept_message(name))
}

fn autosave(folder: Path, edit session: Session) {
  if ui.every("save", save_interval) and not session.is_saved() {
    save_or_warn(folder, edit session)
  }

  // No timer runs while the program is suspended. The key goes on to term_ui, which suspends it.
  ui.intercept_keys(event => {
    if event is :key(:char('z'), :ctrl) { save_or_warn(folder, edit session) }
    false
  })
}

fn export_if_wanted(folder: Path, edit editor: App) {
  if not editor.wants_export { return }
  editor.wants_export = false
  editor.notice = "Exported drawing.svg, connections.txt and parts.csv."
  project.export(folder, editor.current.value) catch e { editor.notice = "Can't export: {e}" }
}

// Takes over the terminal, runs the view until it ends, and then puts the terminal back.
fn run_on_screen(folder: Path, edit session: Session) -> ui.Ending {
  options = ui.Options { uses_mouse: false }
  (ending, received) = terminal.full_screen(
    time_to_stop,
    screen => with ScreenIo = screen.io(), ScreenIo = alt_escape.Reader {} {
      ui.run(edit session, options, (edit draft, edit provider) => with ui.View = edit provider {
        view.show(edit draft.screen)
        export_if_wanted(folder, edit draft.screen.app)
        autosave(folder, edit draft)
      })
    },
  )

  // If a signal stopped the program, it exits by that signal once main has returned.
  if received is some(signal) { Signals.exit_with_signal(signal) }
  ending
}

fn edit_schematic(folder: Path) -> ui.Ending {
  _lock = project.reserve(folder)
  saved = project.load(folder) else SavedFile.new()
  var session = Session { screen: Screen { app: App.new(saved.design.value) }, saved }
  ending = run_on_screen(folder, edit session) catch e {
    save_at_exit(folder, edit session)
    fail Failure { message: "can't use the terminal: {e}" }
  }

  save_at_exit(folder, edit session)
  ending
}

fn save_at_exit(folder: Path, edit session: Session) {
  session.save(folder) catch e {
    Console.print(file_format.encode(session.screen.app.design()))
    name_kept_files(session.saved)
    fail Failure { message: "can't save the schematic, so it's printed above: {e}" }
  }

  name_kept_files(session.saved)
}

// The screen names only the latest, and it's gone by now.
fn name_kept_files(saved: SavedFile) {
  for name in saved.kept_names { io.print_error(kept_message(name)) }
}

fn export_schematic(folder: Path) {
  saved = project.load(folder) else fail Failure { message: "there's no schematic in that folder" }
  shown = Snapshot.of(saved.design.value)
  project.export(folder, shown.value) catch e { fail Failure { message: "can't export: {e}" } }
  for warning in shown.warnings { io.print_error("{warning}") }
}

fn run(options: Options) -> ui.Ending {
  if not options.export { return edit_schematic(options.folder.path()) }
  export_schematic(options.folder.path())
  :quit
}

fn main() -> u8 {
  options = cli.read<Options>("sketcher") catch e { return cli.report(e) }
  ending = run(options) catch failure { return io.report(1, "sketcher: {failure.message}") }

  match ending {
    :quit => 0
    :interrupted => 130  // as a shell reports Ctrl-C
  }
}
