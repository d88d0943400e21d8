// No Alt key changes the drawing or closes a dialog.
import tasks
import server/scenarios { HostProcess, read_file, read_file_bytes }
import ./keys { Command }
import ./testing/bench { clear_line, escape }
import ./testing/machine {
  file, on_machine, open_editor, open_pedal, press, press_and_pause, screen,
}
import ./testing/samples { pedal_file }

fn alt(key: Str) -> Text { "{escape}{key}" }

fn expect_pedal_untouched(editor: HostProcess) {
  press(editor, "u", "There's nothing to undo.")
  editor.type_text("q")
  expect editor.wait_for_exit(1s) == 0 and read_file_bytes(file) == pedal_file
}

test "Alt keys leave a dialog open, a part as it is and a held part held" with scenarios {
  on_machine(() => {
    editor = open_pedal()
    press(editor, "hhhhjjv", "Value of Q1")
    for key in ["d", "f", "q"] {
      press_and_pause(editor, alt(key))
      shown = screen(editor)
      expect shown.contains("Value of Q1") and shown.contains("│ 2N3904")
    }

    press_and_pause(editor, escape)
    press(editor, "l", " -2,0")
    for keys in ["h", alt("d"), alt("r"), "mj", alt("d")] { press_and_pause(editor, keys) }
    expect screen(editor).contains("Enter put down")
    press_and_pause(editor, escape)
    expect_pedal_untouched(editor)
  })
}

test "Alt-B goes back a word in a symbol's form, and what's typed next goes there" with scenarios {
  on_machine(() => {
    editor = open_pedal()
    for keys in ["s\rChip\t\t1 2", alt("b")] { press_and_pause(editor, keys) }
    press(editor, "GND", "Left pins    1 GND2")
    press_and_pause(editor, escape)
    expect_pedal_untouched(editor)
  })
}

// Every way that terminals send Alt with a key: as an Esc before a character, a control key or a
// sequence, or as a number inside the sequence.
fn alt_keys() -> List<Text> {
  letters = ["A", "B", "C", "D", "F", "H", "Z"]
  numbers = [2, 3, 5, 6]
  List.filled_by(128, code => alt("{Char(u8(code))}"))
    + [alt("é"), alt("日")]
    + letters.flat_map(letter => [alt("\x1b[{letter}"), "\x1b[1;3{letter}", "\x1b[1;4{letter}"])
    + numbers.flat_map(number => [alt("\x1b[{number}~"), "\x1b[{number};3~"])
}

// The keys that lead to each thing that the editor can be doing. Any line of text is left empty.
fn openings() -> List<Text> {
  commands = Command.all.filter(command => command is not :quit)
  commands.map(command => match command {
    :value | :rename | :retitle_sheet => "{command.key}{clear_line}"
    else => "{command.key}"
  }) + ["ares\r", "mj", "Kwl", "s\r", "s\x1b[B"]
}

test "whatever the editor is doing, an Alt key does nothing if there's no word to edit"
    with scenarios {
  set_time_limit(120s)
  on_machine(() => {
    // The cursor ends on Q1, with loose pins and a symbol of my own for the lists to show.
    editor = open_pedal()
    press_and_pause(editor, "JJJs\rChip\t\t1 2\r\rKKKhhhhjj{each(openings())}")
    _ = tasks.sleep(1s)
    (drawn, saved) = (editor.terminal_output().size, read_file(file))
    for key in alt_keys() {
      press_and_pause(editor, key)
      expect (key, editor.terminal_output()[drawn..]) == (key, "")
    }

    _ = tasks.sleep(1s)
    expect read_file(file) == saved and editor.exit_code() is none
  })
}

test "in a line of text, an Alt key at most moves by a word or deletes one" with scenarios {
  set_time_limit(120s)
  on_machine(() => {
    editor = open_editor()
    press(editor, "T", "Title of this sheet")
    for key in alt_keys() {
      // Ctrl-E goes to the end, and Ctrl-B back a letter. Then _ shows where the cursor is.
      for keys in ["\x05{clear_line}one four\x02\x02", key, "_"] { press_and_pause(editor, keys) }
      shown = screen(editor)
      allowed = ["one fo_ur", "one _four", "one four_", "one _ur", "one fo_"]
      expect shown.contains("Title of this sheet")
      expect (key, allowed.any(line => shown.contains("│ {line} "))) == (key, true)
    }
  })
}
