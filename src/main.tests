// The editor starts only if it can do so safely.
import tasks
import server/scenarios {
  CommandResult, HostProcess, becomes_true, main_host, read_file, read_file_bytes, run_command,
  start_command, write_file,
}
import ./keys { Command }
import ./testing/bench { clear_line, escape }
import ./testing/machine {
  file, on_machine, open_editor, open_pedal, press, press_and_pause, saved_names, saved_sheet_count,
  screen,
}
import ./testing/samples { pedal_file }

test "a file that can't be read is left alone" with scenarios {
  scenarios.run(main, autostart: false, files: [(file, "shopping list")], () => {
    editor = start_command("fuzz", has_terminal: true)
    editor.type_text("ares\r\rq")
    expect editor.wait_for_exit(1s) == 1 and editor.terminal_output().contains("is damaged")
    expect read_file(file) == "shopping list"
  })
}

test "e exports the drawing as it is then, and --export what was saved" with scenarios {
  on_machine(() => {
    expect run_command("fuzz --export").exit_code == 1
    editor = open_editor()
    press(editor, "ares\r\rllge", "Exported")
    editor.type_text("hhv1k\rq")
    expect editor.wait_for_exit(1s) == 0
    expect read_file("fuzz/connections.txt")?.starts_with("GND: R1.2\n") == true
    expect read_file("fuzz/parts.csv")?.contains("1,Resistor,,R1") == true

    expect run_command("fuzz --export")
      == CommandResult { stderr: "Pin R1.1 is loose.\nPin R1.2 is loose.\n" }
    expect read_file("fuzz/parts.csv")?.contains("1,Resistor,1k,R1") == true
    expect read_file("fuzz/drawing.svg")?.contains(">1k</text>") == true
  })
}

// These were exported before parts had sections.
const pedal_exports = embed "../test/pedal_exports/"

test "the pedal opens with no warnings, and exports byte for byte as it did" with scenarios {
  on_machine(() => {
    write_file(file, pedal_file)
    editor = open_editor()
    expect screen(editor).contains("No warnings")
    press(editor, "e", "Exported")
    expect pedal_exports.size == 3
    for (name, bytes) in pedal_exports { expect read_file_bytes("fuzz/{name}") == bytes }
  })
}

test "a wire that's hidden under a part is warned of until it's erased" with scenarios {
  on_machine(() => {
    short = `{"from": {"sheet": 1, "x": -15, "y": 0}, "to": {"sheet": 1, "x": -11, "y": 0}}`
    write_file(file, pedal_file.replace(`"wires": [`, "\"wires\": [{short},"))
    expect run_command("fuzz --export") == CommandResult { stderr: "Something is under C1.\n" }
    listed = read_file("fuzz/connections.txt") else panic("nothing was exported")
    expect listed.contains("\nnet2: C1.1 C1.2 J1.TIP Q1.B R1.1\n")
    expect listed.ends_with("\nWarning: Something is under C1.\n")

    editor = open_editor()
    press(editor, "", "! Something is under C1")
    press(editor, "!\r", "-14,0")
    press(editor, "ld", "No warnings")
    press(editor, "e", "Exported")
    mended = read_file("fuzz/connections.txt")
    editor.signal(:kill)
    write_file(file, pedal_file)
    expect run_command("fuzz --export") == CommandResult {}
    expect read_file("fuzz/connections.txt") == mended
  })
}

test "an export that fails says so" with scenarios {
  on_machine(() => {
    editor = open_editor()
    main_host().edit_disk(disk => disk.free_bytes = 0)
    press(editor, "e", "Can't export")
  })
}

fn alt(key: Str) -> Text { "{escape}{key}" }

fn expect_pedal_untouched(editor: HostProcess) {
  press(editor, "u", "There's nothing to undo.")
  editor.type_text("q")
  expect editor.wait_for_exit(1s) == 0 and read_file_bytes(file) == pedal_file
}

test "Alt keys leave a dialog open, a part as it is and a held part held" with scenarios {
  on_machine(() => {
    editor = open_pedal()
    press(editor, "hhhhjjv", "Value of Q1")
    for key in ["d", "f", "q"] {
      press_and_pause(editor, alt(key))
      shown = screen(editor)
      expect shown.contains("Value of Q1") and shown.contains("│ 2N3904")
    }

    press_and_pause(editor, escape)
    press(editor, "l", " -2,0")
    for keys in ["h", alt("d"), alt("r"), "mj", alt("d")] { press_and_pause(editor, keys) }
    expect screen(editor).contains("Enter put down")
    press_and_pause(editor, escape)
    expect_pedal_untouched(editor)
  })
}

test "Alt-B goes back a word in a symbol's form, and what's typed next goes there" with scenarios {
  on_machine(() => {
    editor = open_pedal()
    for keys in ["s\rChip\t\t1 2", alt("b")] { press_and_pause(editor, keys) }
    press(editor, "GND", "Left pins    1 GND2")
    press_and_pause(editor, escape)
    expect_pedal_untouched(editor)
  })
}

// Every way that terminals send Alt with a key: as an Esc before a character, a control key or a
// sequence, or as a number inside the sequence.
fn alt_keys() -> List<Text> {
  letters = ["A", "B", "C", "D", "F", "H", "Z"]
  numbers = [2, 3, 5, 6]
  List.filled_by(128, code => alt("{Char(u8(code))}"))
    + [alt("é"), alt("日")]
    + letters.flat_map(letter => [alt("\x1b[{letter}"), "\x1b[1;3{letter}", "\x1b[1;4{letter}"])
    + numbers.flat_map(number => [alt("\x1b[{number}~"), "\x1b[{number};3~"])
}

// The keys that lead to each thing that the editor can be doing. Any line of text is left empty.
fn openings() -> List<Text> {
  commands = Command.all.filter(command => command is not :quit)
  commands.map(command => match command {
    :value | :rename | :retitle_sheet => "{command.key}{clear_line}"
    else => "{command.key}"
  }) + ["ares\r", "mj", "Kwl", "s\r", "s\x1b[B"]
}

test "whatever the editor is doing, an Alt key does nothing if there's no word to edit"
    with scenarios {
  set_time_limit(120s)
  on_machine(() => {
    // The cursor ends on Q1, with loose pins and a symbol of my own for the lists to show.
    editor = open_pedal()
    press_and_pause(editor, "JJJs\rChip\t\t1 2\r\rKKKhhhhjj{each(openings())}")
    _ = tasks.sleep(1s)
    (drawn, saved) = (editor.terminal_output().size, read_file(file))
    for key in alt_keys() {
      press_and_pause(editor, key)
      expect (key, editor.terminal_output()[drawn..]) == (key, "")
    }

    _ = tasks.sleep(1s)
    expect read_file(file) == saved and editor.exit_code() is none
  })
}

test "in a line of text, an Alt key at most moves by a word or deletes one" with scenarios {
  set_time_limit(120s)
  on_machine(() => {
    editor = open_editor()
    press(editor, "T", "Title of this sheet")
    for key in alt_keys() {
      // Ctrl-E goes to the end, and Ctrl-B back a letter. Then _ shows where the cursor is.
      for keys in ["\x05{clear_line}one four\x02\x02", key, "_"] { press_and_pause(editor, keys) }
      shown = screen(editor)
      allowed = ["one fo_ur", "one _four", "one four_", "one _ur", "one fo_"]
      expect shown.contains("Title of this sheet")
      expect (key, allowed.any(line => shown.contains("│ {line} "))) == (key, true)
    }
  })
}

test "Ctrl-C quits while D is asking, and keeps the sheet" with scenarios {
  on_machine(() => {
    editor = open_pedal()
    press(editor, "+\rtX\rD", "Delete this sheet?")
    editor.type_text("\x03")
    expect editor.wait_for_exit(1s) == 130 and saved_sheet_count() == 3
  })
}

test "Ctrl-Z gives the terminal back while D is asking, and keeps the sheet" with scenarios {
  leave_full_screen = "\x1b[?1049l"
  on_machine(() => {
    editor = open_pedal()
    press_and_pause(editor, "+\rtX\rD\x1a")
    expect editor.terminal_output().contains(leave_full_screen) and editor.exit_code() is none
    expect saved_sheet_count() == 3
  })
}

test "an export warns of a shorted battery, and is as it was once that's undone" with scenarios {
  on_machine(() => {
    editor = open_pedal()
    press(editor, "2HHHhhg", "! BT1 is shorted")
    expect becomes_true(2s, () => read_file_bytes(file) != pedal_file)
    expect run_command("fuzz --export") == CommandResult { stderr: "Battery BT1 is shorted.\n" }

    press(editor, "xuue", "Exported")
    for (name, bytes) in pedal_exports { expect read_file_bytes("fuzz/{name}") == bytes }
  })
}

test "a second editor is kept out while the first is open" with scenarios {
  on_machine(() => {
    first = open_editor()
    second = start_command("fuzz", has_terminal: true)
    second.type_text("acap\r\rq")
    first.type_text("ares\r\r")
    expect second.wait_for_exit(1s) == 1 and second.terminal_output().contains("already open")
    first.type_text("q")
    expect first.wait_for_exit(1s) == 0 and saved_names() == "R1"
  })
}

test "the program says so if there's no terminal, or no folder" with scenarios {
  on_machine(() => {
    result = run_command("fuzz")
    expect result.exit_code == 1 and result.stderr.contains("can't use the terminal")
    expect run_command("").exit_code == 2
  })
}
