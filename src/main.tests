// These tests run the real main on a simulated machine, where waiting takes no time.
import sim
import tasks
import extra/tui
import server/scenarios {
  CommandResult, HostProcess, becomes_true, main_host, read_file, read_file_bytes, remove_file,
  run_command, start_command, write_file,
}
import ./keys { Command }
import ./testing/bench { clear_line, escape }
import ./testing/samples { pedal_file }

const file = "fuzz/schematic.json"

fn on_machine(scene: fn()) { scenarios.run(main, autostart: false, scene) }

fn screen(editor: HostProcess) -> Text {
  var pane = tui.Pane.new(80, 24, 0)
  _ = pane.push(editor.terminal_output().bytes)
  pane.frame(0).text()
}

// Types the keys, and waits for the screen to show the text.
fn press(editor: HostProcess, keys: Str, expected: Str) {
  editor.type_text(keys)
  expect becomes_true(2s, () => screen(editor).contains(expected))
}

fn open_editor() -> HostProcess {
  editor = start_command("fuzz", has_terminal: true)
  press(editor, "", "q quit")
  editor
}

fn saved_names() -> Text {
  saved = file_format.decode(read_file(file) else return "")
  saved.parts.sections.map(section => "{section.part_name}").join(" ")
}

test "a drawing is saved at the quit, and opens again" with scenarios {
  on_machine(() => {
    first = open_editor()
    first.type_text("ares\r\rv470k\rq")
    expect first.wait_for_exit(1s) == 0
    press(open_editor(), "", "R1: Resistor 470k")
  })
}

test "it's saved at Ctrl-C and at a signal too" with scenarios {
  on_machine(() => {
    first = open_editor()
    first.type_text("ares\r\r\x03")
    expect first.wait_for_exit(1s) == 130 and saved_names() == "R1"

    second = open_editor()
    press(second, "cLL\r", "4 loose pins")
    second.signal(each(:term, :hup))
    expect second.wait_for_exit(1s) is not none and saved_names() == "R1 R2"
  })
}

test "an edit that's a second old survives a kill, and so does an undo" with scenarios {
  on_machine(() => {
    editor = open_editor()
    editor.type_text("ares\r\rcLL\r")
    _ = tasks.sleep(1s)
    editor.type_text("u")
    _ = tasks.sleep(1s)
    editor.signal(:kill)
    expect saved_names() == "R1"
  })
}

test "a second editor is kept out while the first is open" with scenarios {
  on_machine(() => {
    first = open_editor()
    second = start_command("fuzz", has_terminal: true)
    second.type_text("acap\r\rq")
    first.type_text("ares\r\r")
    expect second.wait_for_exit(1s) == 1 and second.terminal_output().contains("already open")
    first.type_text("q")
    expect first.wait_for_exit(1s) == 0 and saved_names() == "R1"
  })
}

test "a save that fails is reported and tried again, and at the quit it's printed" with scenarios {
  on_machine(() => {
    editor = open_editor()
    main_host().edit_disk(disk => disk.free_bytes = 0)
    press(editor, "ares\r\r", "Not saved")
    main_host().edit_disk(disk => disk.free_bytes = 1 << 20)
    expect becomes_true(
      2s,
      () => saved_names() == "R1" and not screen(editor).contains("Not saved"),
    )

    main_host().edit_disk(disk => disk.free_bytes = 0)
    editor.type_text("cLL\rq")
    expect editor.wait_for_exit(1s) == 1 and saved_names() == "R1"
    expect editor.terminal_output().contains(`"name": "R2"`)
  })
}

test "an edit that's undone after its save failed doesn't come back" with scenarios {
  on_machine(() => {
    editor = open_editor()
    editor.type_text("ares\r\r")
    expect becomes_true(2s, () => saved_names() == "R1")

    // The new file takes the old one's place, and then the folder can't be synced.
    main_host().edit_disk(disk => disk.syncs_before_failure = 1)
    press(editor, "d", "Not saved")
    main_host().edit_disk(disk => disk.syncs_before_failure = none)
    editor.type_text("uq")
    expect editor.wait_for_exit(1s) == 0
    expect saved_names() == "R1"
  })
}

test "an edit is saved even if Ctrl-Z comes right after it" with scenarios {
  on_machine(() => {
    editor = open_editor()
    editor.type_text("ares\r\r\x1a")
    _ = tasks.sleep(1s)
    expect saved_names() == "R1"
  })
}

type Departure = quit | ctrl_c | ctrl_z | hang_up | kill_a_second_later

fn leave(editor: HostProcess, departure: Departure) {
  match departure {
    :quit => editor.type_text("q")
    :ctrl_c => editor.type_text("\x03")
    :ctrl_z => editor.type_text("\x1a")
    :hang_up => editor.signal(:hup)
    :kill_a_second_later => {}
  }

  _ = tasks.sleep(1s)
  if editor.exit_code() is none { editor.signal(:kill) }
}

// Gives the editor time to save, on a disk that may fail. A save syncs twice: before the new file
// takes the old one's place, and after.
fn try_to_save() {
  working_syncs = each(0, 1, 2)
  main_host().edit_disk(disk => disk.syncs_before_failure = working_syncs)
  _ = tasks.sleep(600ms)
  main_host().edit_disk(disk => disk.syncs_before_failure = none)
}

test "whichever saves failed, and however I leave, the file has what was on the screen"
    with scenarios {
  set_time_limit(120s)
  on_machine(() => {
    editor = open_editor()
    editor.type_text("ares\r\r")
    try_to_save()
    editor.type_text("cLL\r")
    try_to_save()

    (keys, names) = each(("", "R1 R2"), ("u", "R1"), ("uu", ""), ("cLL\r", "R1 R2 R3"))
    editor.type_text(keys)
    _ = tasks.sleep(1ms)
    leave(editor, each(Departure.all))
    expect saved_names() == names
  })
}

test "whatever fails, the file has the old drawing or the new one" with scenarios {
  on_machine(() => {
    first = open_editor()
    first.type_text("ares\r\rq")
    expect first.wait_for_exit(1s) == 0

    var exit_code: Int? = none
    simulate(() => {
      second = start_command("fuzz", has_terminal: true)
      _ = tasks.sleep(1s)
      second.type_text("cLL\rq")
      exit_code = second.wait_for_exit(1m)
    })

    expect saved_names() == "R1 R2" or (saved_names() == "R1" and exit_code != 0)
  })
}

fn other_file(number: Int) -> Text { "fuzz/schematic.other{number}.json" }

fn saved_sheet_count() -> Int {
  file_format.decode(read_file(file) else return 0).sheets.size
}

fn open_pedal() -> HostProcess {
  write_file(file, pedal_file)
  open_editor()
}

fn add_third_sheet(editor: HostProcess) {
  editor.type_text("+Tone\r")
  expect becomes_true(2s, () => saved_sheet_count() == 3)
}

test "quitting writes the drawing again if its file has gone" with scenarios {
  on_machine(() => {
    editor = open_pedal()
    add_third_sheet(editor)
    remove_file(file)
    editor.type_text("q")
    expect editor.wait_for_exit(1s) == 0
    expect saved_sheet_count() == 3 and read_file(other_file(1)) is none
    press(open_editor(), "", "3 Tone")
  })
}

test "an older copy that replaces the file is kept, and so is the new sheet" with scenarios {
  on_machine(() => {
    editor = open_pedal()
    add_third_sheet(editor)
    write_file(file, pedal_file)
    editor.type_text("q")
    expect editor.wait_for_exit(1s) == 0
    expect saved_sheet_count() == 3 and read_file(other_file(1)) == pedal_file.utf8_lossy()
  })
}

test "another version gets the lowest free number, even if nothing was edited" with scenarios {
  on_machine(() => {
    for number in [1, 3] { write_file(other_file(number), "taken") }
    editor = open_pedal()
    write_file(file, "oops")
    editor.type_text("q")
    expect editor.wait_for_exit(1s) == 0
    expect read_file(other_file(2)) == "oops" and read_file(file) == pedal_file.utf8_lossy()
    expect editor.terminal_output().contains("schematic.other2.json")
    for number in [1, 3] { expect read_file(other_file(number)) == "taken" }
  })
}

test "a save names the kept file on the screen, where the next key doesn't clear it"
    with scenarios {
  on_machine(() => {
    editor = open_pedal()
    write_file(file, "oops")
    press(editor, "+Tone\r", "is kept")
    press(editor, "l", "1,0")
    expect screen(editor).contains("is kept as schematic.other1.json.")
  })
}

test "a version that can't be kept is left alone, and the save fails" with scenarios {
  on_machine(() => {
    editor = open_pedal()
    write_file(file, "oops")
    main_host().edit_disk(disk => disk.denied = [other_file(1)])
    editor.type_text("q")
    expect editor.wait_for_exit(1s) == 1 and read_file(file) == "oops"
    expect editor.terminal_output().contains(`"name": "Q1"`)
    expect not editor.terminal_output().contains("is kept")
  })
}

test "a kept file is named even if my drawing then can't be written" with scenarios {
  on_machine(() => {
    editor = open_pedal()
    write_file(file, "oops")
    working_syncs = each(0, 1)
    main_host().edit_disk(disk => disk.syncs_before_failure = working_syncs)
    editor.type_text("q")
    expect editor.wait_for_exit(1s) == 1 and read_file(other_file(1)) == "oops"
    expect editor.terminal_output().contains("is kept as schematic.other1.json.")
  })
}

test "opening and quitting writes nothing, to a new folder or a file laid out by hand"
    with scenarios {
  on_machine(() => {
    if each(false, true) { write_file(file, pedal_file.replace("\n", "")) }
    before = read_file(file)
    editor = open_editor()
    main_host().edit_disk(disk => disk.free_bytes = 0)
    _ = tasks.sleep(1s)
    editor.type_text("q")
    expect editor.wait_for_exit(1s) == 0
    expect read_file(file) == before and read_file(other_file(1)) is none
  })
}

test "a version that arrives while another is being kept isn't destroyed" with scenarios {
  set_time_limit(120s)
  on_machine(() => {
    editor = open_pedal()
    write_file(file, "first")
    operation = each(1..=60)
    (exit_code, arrival) = sim.pause_at_file_operation(
      operation,
      1m,
      () => {
        editor.type_text("q")
        editor.wait_for_exit(1m)
      },
      _ => write_file(file, "second"),
    )

    // The save ended before that operation, so none was left out.
    if operation == 60 { expect arrival is none }
    if arrival is none { return }
    expect [file, other_file(1)].any(path => read_file(path) == "second")
    expect exit_code == 0 or editor.terminal_output().contains(`"name": "Q1"`)
  })
}

// No system call replaces a file only if it's unchanged, so a version can still arrive unseen in
// the five quick operations from the library's last look to its rename.
test "a version that arrives during a save survives, up to the save's last look" with scenarios {
  set_time_limit(120s)
  on_machine(() => {
    var lost = List<Int>(), operation = 0
    loop {
      operation += 1
      editor = open_pedal()
      version = "version {operation}"
      (_, arrival) = sim.pause_at_file_operation(
        operation,
        1m,
        () => {
          editor.type_text("+\rq")
          editor.wait_for_exit(1m)
        },
        _ => write_file(file, version),
      )

      if arrival is none { break }
      if not [file, other_file(1)].any(path => read_file(path) == version) { lost.push(operation) }
      remove_file(other_file(1))
    }

    expect operation > 10
    expect lost.all(each => each < lost[0] + 5)
  })
}

type WorkingSyncs = Int where 0 <= it <= 3

type Incident =
  | add_sheet
  | undo
  | deleted
  | replaced(is_readable: Bool)
  | time_to_save(WorkingSyncs?)

// What the folder should hold in the end. `others` are the versions that another program left.
data Expected { sheet_count: Int = 2, others: List<List<u8>> = [] }

// A version that the other program itself deletes or overwrites isn't the editor's to keep.
fn Expected.forget_current_file(edit self) {
  if @others.last() == read_file_bytes(file) { _ = @others.pop() }
}

// `serial` makes each version differ from the rest.
fn Expected.follow(edit self, editor: HostProcess, incident: Incident, serial: Size) {
  match incident {
    :add_sheet => {
      editor.type_text("+\r")
      @sheet_count += 1
    }
    :undo => {
      editor.type_text("u")
      @sheet_count = max(@sheet_count - 1, 2)
    }
    :deleted => {
      @forget_current_file()
      remove_file(file)
    }
    :replaced(is_readable) => {
      @forget_current_file()
      version = concat([if is_readable { pedal_file } else { [0xff, 0] }, " ".repeat(serial + 1)])
      write_file(file, version)
      @others.push(version)
    }
    :time_to_save(working_syncs) => {
      main_host().edit_disk(disk => disk.syncs_before_failure = working_syncs)
      _ = tasks.sleep(1100ms)
      main_host().edit_disk(disk => disk.syncs_before_failure = none)
    }
  }

  // A key that the editor hasn't read yet isn't part of the drawing.
  _ = tasks.sleep(20ms)
}

test "whatever happens to the file, the folder ends with my drawing and each other version once" (
  incidents: [Incident; 10],
  departure: Departure,
) with scenarios {
  set_time_limit(120s)
  on_machine(() => {
    editor = open_pedal()
    var expected = Expected {}
    for serial, incident in incidents { expected.follow(editor, incident, serial) }

    // A kill gives the editor no last look at the file, so an edit that needs saving has to.
    if departure is :kill_a_second_later { editor.type_text("T last\r") }
    leave(editor, departure)

    expect saved_sheet_count() == expected.sheet_count
    expect read_file_bytes(other_file(expected.others.size + 1)) is none
    for index, version in expected.others {
      expect read_file_bytes(other_file(index + 1)) == version
      expect editor.terminal_output().contains("schematic.other{index + 1}.json")
        or departure is :ctrl_z | :kill_a_second_later
    }
  })
}

test "a file that can't be read is left alone" with scenarios {
  scenarios.run(main, autostart: false, files: [(file, "shopping list")], () => {
    editor = start_command("fuzz", has_terminal: true)
    editor.type_text("ares\r\rq")
    expect editor.wait_for_exit(1s) == 1 and editor.terminal_output().contains("is damaged")
    expect read_file(file) == "shopping list"
  })
}

test "it says so if there's no terminal, or no folder" with scenarios {
  on_machine(() => {
    result = run_command("fuzz")
    expect result.exit_code == 1 and result.stderr.contains("can't use the terminal")
    expect run_command("").exit_code == 2
  })
}

test "e exports the drawing as it is then, and --export what was saved" with scenarios {
  on_machine(() => {
    expect run_command("fuzz --export").exit_code == 1
    editor = open_editor()
    press(editor, "ares\r\rllge", "Exported")
    editor.type_text("hhv1k\rq")
    expect editor.wait_for_exit(1s) == 0
    expect read_file("fuzz/connections.txt")?.starts_with("GND: R1.2\n") == true
    expect read_file("fuzz/parts.csv")?.contains("1,Resistor,,R1") == true

    expect run_command("fuzz --export")
      == CommandResult { stderr: "Pin R1.1 is loose.\nPin R1.2 is loose.\n" }
    expect read_file("fuzz/parts.csv")?.contains("1,Resistor,1k,R1") == true
    expect read_file("fuzz/drawing.svg")?.contains(">1k</text>") == true
  })
}

// These were exported before parts had sections.
const pedal_exports = embed "../test/pedal_exports/"

test "the pedal opens with no warnings, and exports byte for byte as it did" with scenarios {
  on_machine(() => {
    write_file(file, pedal_file)
    editor = open_editor()
    expect screen(editor).contains("No warnings")
    press(editor, "e", "Exported")
    expect pedal_exports.size == 3
    for (name, bytes) in pedal_exports { expect read_file_bytes("fuzz/{name}") == bytes }
  })
}

test "a part that's moved to another sheet is still there after quitting" with scenarios {
  on_machine(() => {
    first = open_editor()
    first.type_text("+\r1ares\r\rcllll\rm2\rq")
    expect first.wait_for_exit(1s) == 0
    press(open_editor(), "2hh", "Net N$1: R1.2 R2.1")
  })
}

test "a wire that's hidden under a part is warned of until it's erased" with scenarios {
  on_machine(() => {
    short = `{"from": {"sheet": 1, "x": -15, "y": 0}, "to": {"sheet": 1, "x": -11, "y": 0}}`
    write_file(file, pedal_file.replace(`"wires": [`, "\"wires\": [{short},"))
    expect run_command("fuzz --export") == CommandResult { stderr: "Something is under C1.\n" }
    listed = read_file("fuzz/connections.txt") else panic("nothing was exported")
    expect listed.contains("\nnet2: C1.1 C1.2 J1.TIP Q1.B R1.1\n")
    expect listed.ends_with("\nWarning: Something is under C1.\n")

    editor = open_editor()
    press(editor, "", "! Something is under C1")
    press(editor, "!\r", "-14,0")
    press(editor, "ld", "No warnings")
    press(editor, "e", "Exported")
    mended = read_file("fuzz/connections.txt")
    editor.signal(:kill)
    write_file(file, pedal_file)
    expect run_command("fuzz --export") == CommandResult {}
    expect read_file("fuzz/connections.txt") == mended
  })
}

test "an export that fails says so" with scenarios {
  on_machine(() => {
    editor = open_editor()
    main_host().edit_disk(disk => disk.free_bytes = 0)
    press(editor, "e", "Can't export")
  })
}

// Types the keys, and waits a fifth of a second, so that an Esc is a key of its own.
fn press_and_pause(editor: HostProcess, keys: Str) {
  editor.type_text(keys)
  _ = tasks.sleep(200ms)
}

fn alt(key: Str) -> Text { "{escape}{key}" }

fn expect_pedal_untouched(editor: HostProcess) {
  press(editor, "u", "There's nothing to undo.")
  editor.type_text("q")
  expect editor.wait_for_exit(1s) == 0 and read_file_bytes(file) == pedal_file
}

test "Alt keys leave a dialog open, a part as it is and a held part held" with scenarios {
  on_machine(() => {
    editor = open_pedal()
    press(editor, "hhhhjjv", "Value of Q1")
    for key in ["d", "f", "q"] {
      press_and_pause(editor, alt(key))
      shown = screen(editor)
      expect shown.contains("Value of Q1") and shown.contains("│ 2N3904")
    }

    press_and_pause(editor, escape)
    press(editor, "l", " -2,0")
    for keys in ["h", alt("d"), alt("r"), "mj", alt("d")] { press_and_pause(editor, keys) }
    expect screen(editor).contains("Enter put down")
    press_and_pause(editor, escape)
    expect_pedal_untouched(editor)
  })
}

test "Alt-B goes back a word in a symbol's form, and what's typed next goes there" with scenarios {
  on_machine(() => {
    editor = open_pedal()
    for keys in ["s\rChip\t\t1 2", alt("b")] { press_and_pause(editor, keys) }
    press(editor, "GND", "Left pins    1 GND2")
    press_and_pause(editor, escape)
    expect_pedal_untouched(editor)
  })
}

// Every way that terminals send Alt with a key: as an Esc before a character, a control key or a
// sequence, or as a number inside the sequence.
fn alt_keys() -> List<Text> {
  letters = ["A", "B", "C", "D", "F", "H", "Z"]
  numbers = [2, 3, 5, 6]
  List.filled_by(128, code => alt("{Char(u8(code))}"))
    + [alt("é"), alt("日")]
    + letters.flat_map(letter => [alt("\x1b[{letter}"), "\x1b[1;3{letter}", "\x1b[1;4{letter}"])
    + numbers.flat_map(number => [alt("\x1b[{number}~"), "\x1b[{number};3~"])
}

// The keys that lead to each thing that the editor can be doing. Any line of text is left empty.
fn openings() -> List<Text> {
  commands = Command.all.filter(command => command is not :quit)
  commands.map(command => match command {
    :value | :rename | :retitle_sheet => "{command.key}{clear_line}"
    else => "{command.key}"
  }) + ["ares\r", "mj", "Kwl", "s\r", "s\x1b[B"]
}

test "whatever the editor is doing, an Alt key does nothing if there's no word to edit"
    with scenarios {
  set_time_limit(120s)
  on_machine(() => {
    // The cursor ends on Q1, with loose pins and a symbol of my own for the lists to show.
    editor = open_pedal()
    press_and_pause(editor, "JJJs\rChip\t\t1 2\r\rKKKhhhhjj{each(openings())}")
    _ = tasks.sleep(1s)
    (drawn, saved) = (editor.terminal_output().size, read_file(file))
    for key in alt_keys() {
      press_and_pause(editor, key)
      expect (key, editor.terminal_output()[drawn..]) == (key, "")
    }

    _ = tasks.sleep(1s)
    expect read_file(file) == saved and editor.exit_code() is none
  })
}

test "in a line of text, an Alt key at most moves by a word or deletes one" with scenarios {
  set_time_limit(120s)
  on_machine(() => {
    editor = open_editor()
    press(editor, "T", "Title of this sheet")
    for key in alt_keys() {
      // Ctrl-E goes to the end, and Ctrl-B back a letter. Then _ shows where the cursor is.
      for keys in ["\x05{clear_line}one four\x02\x02", key, "_"] { press_and_pause(editor, keys) }
      shown = screen(editor)
      allowed = ["one fo_ur", "one _four", "one four_", "one _ur", "one fo_"]
      expect shown.contains("Title of this sheet")
      expect (key, allowed.any(line => shown.contains("│ {line} "))) == (key, true)
    }
  })
}

test "Ctrl-C quits while D is asking, and keeps the sheet" with scenarios {
  on_machine(() => {
    editor = open_pedal()
    press(editor, "+\rtX\rD", "Delete this sheet?")
    editor.type_text("\x03")
    expect editor.wait_for_exit(1s) == 130 and saved_sheet_count() == 3
  })
}

test "Ctrl-Z gives the terminal back while D is asking, and keeps the sheet" with scenarios {
  leave_full_screen = "\x1b[?1049l"
  on_machine(() => {
    editor = open_pedal()
    press_and_pause(editor, "+\rtX\rD\x1a")
    expect editor.terminal_output().contains(leave_full_screen) and editor.exit_code() is none
    expect saved_sheet_count() == 3
  })
}

test "an export warns of a shorted battery, and is as it was once that's undone" with scenarios {
  on_machine(() => {
    editor = open_pedal()
    press(editor, "2HHHhhg", "! BT1 is shorted")
    expect becomes_true(2s, () => read_file_bytes(file) != pedal_file)
    expect run_command("fuzz --export") == CommandResult { stderr: "Battery BT1 is shorted.\n" }

    press(editor, "xuue", "Exported")
    for (name, bytes) in pedal_exports { expect read_file_bytes("fuzz/{name}") == bytes }
  })
}
