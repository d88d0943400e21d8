// The three files that an export writes. lists.tests and svg.tests look at what's in them.
import server/scenarios {
  CommandResult, becomes_true, main_host, read_file, read_file_bytes, run_command, write_file,
}
import ./testing/machine { file, on_machine, open_editor, open_pedal, press, screen }
import ./testing/samples { pedal_file }

test "the first schematic in README.md exports the list that's shown there" with scenarios {
  on_machine(() => {
    editor = open_editor()
    for keys in ["ares\r\r", "aled\rLL\r", "hhw", "Hh\r", "eq"] { editor.type_text(keys) }
    expect editor.wait_for_exit(1s) == 0
    expect read_file("fuzz/connections.txt") == """
      net1: D1.A R1.2
      unconnected: D1.K
      unconnected: R1.1

      Warning: Pin D1.K is loose.
      Warning: Pin R1.1 is loose.

      """
  })
}

test "e exports the drawing as it is then, and --export what was saved" with scenarios {
  on_machine(() => {
    expect run_command("fuzz --export").exit_code == 1
    editor = open_editor()
    press(editor, "ares\r\rllge", "Exported")
    editor.type_text("hhv1k\rq")
    expect editor.wait_for_exit(1s) == 0
    expect read_file("fuzz/connections.txt")?.starts_with("GND: R1.2\n") == true
    expect read_file("fuzz/parts.csv")?.contains("1,Resistor,,R1") == true

    expect run_command("fuzz --export")
      == CommandResult { stderr: "Pin R1.1 is loose.\nPin R1.2 is loose.\n" }
    expect read_file("fuzz/parts.csv")?.contains("1,Resistor,1k,R1") == true
    expect read_file("fuzz/drawing.svg")?.contains(">1k</text>") == true
  })
}

// These were exported before parts had sections.
const pedal_exports = embed "../test/pedal_exports/"

test "the pedal opens with no warnings, and exports byte for byte as it did" with scenarios {
  on_machine(() => {
    write_file(file, pedal_file)
    editor = open_editor()
    expect screen(editor).contains("No warnings")
    press(editor, "e", "Exported")
    expect pedal_exports.size == 3
    for (name, bytes) in pedal_exports { expect read_file_bytes("fuzz/{name}") == bytes }
  })
}

test "an export that fails says so" with scenarios {
  on_machine(() => {
    editor = open_editor()
    main_host().edit_disk(disk => disk.free_bytes = 0)
    press(editor, "e", "Can't export")
  })
}

test "an export warns of a shorted battery, and is as it was once that's undone" with scenarios {
  on_machine(() => {
    editor = open_pedal()
    press(editor, "2HHHhhg", "! BT1 is shorted")
    expect becomes_true(2s, () => read_file_bytes(file) != pedal_file)
    expect run_command("fuzz --export") == CommandResult { stderr: "Battery BT1 is shorted.\n" }

    press(editor, "xuue", "Exported")
    for (name, bytes) in pedal_exports { expect read_file_bytes("fuzz/{name}") == bytes }
  })
}
