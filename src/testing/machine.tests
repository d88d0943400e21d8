// Runs the real main on a simulated machine, where waiting takes no time.
import tasks
import extra/tui
import server/scenarios { HostProcess, becomes_true, read_file, start_command, write_file }
import ../file_format
import ../main
import ./samples { pedal_file }

pub const file = "fuzz/schematic.json"

pub fn on_machine(scene: fn()) { scenarios.run(main.main, autostart: false, scene) }

pub fn screen(editor: HostProcess) -> Text {
  var pane = tui.Pane.new(80, 24, 0)
  _ = pane.push(editor.terminal_output().bytes)
  pane.frame(0).text()
}

// Types the keys, and waits for the screen to show the text.
pub fn press(editor: HostProcess, keys: Str, expected: Str) {
  editor.type_text(keys)
  expect becomes_true(2s, () => screen(editor).contains(expected))
}

pub fn open_editor() -> HostProcess {
  editor = start_command("fuzz", has_terminal: true)
  press(editor, "", "q quit")
  editor
}

pub fn open_pedal() -> HostProcess {
  write_file(file, pedal_file)
  open_editor()
}

// Types the keys, and waits a fifth of a second, so that an Esc is a key of its own.
pub fn press_and_pause(editor: HostProcess, keys: Str) {
  editor.type_text(keys)
  _ = tasks.sleep(200ms)
}

pub fn saved_names() -> Text {
  saved = file_format.decode(read_file(file) else return "")
  saved.parts.sections.map(section => "{section.part_name}").join(" ")
}

pub fn saved_sheet_count() -> Int {
  file_format.decode(read_file(file) else return 0).sheets.size
}

pub fn other_file(number: Int) -> Text { "fuzz/schematic.other{number}.json" }

pub type Departure = quit | ctrl_c | ctrl_z | hang_up | kill_a_second_later

pub fn leave(editor: HostProcess, departure: Departure) {
  match departure {
    :quit => editor.type_text("q")
    :ctrl_c => editor.type_text("\x03")
    :ctrl_z => editor.type_text("\x1a")
    :hang_up => editor.signal(:hup)
    :kill_a_second_later => {}
  }

  _ = tasks.sleep(1s)
  if editor.exit_code() is none { editor.signal(:kill) }
}
