// The editor starts only if it can do so safely.
import server/scenarios { read_file, run_command, start_command }
import ./testing/machine { file, on_machine, open_editor, saved_names }

test "a file that can't be read is left alone" with scenarios {
  scenarios.run(main, autostart: false, files: [(file, "shopping list")], () => {
    editor = start_command("fuzz", has_terminal: true)
    editor.type_text("ares\r\rq")
    expect editor.wait_for_exit(1s) == 1 and editor.terminal_output().contains("is damaged")
    expect read_file(file) == "shopping list"
  })
}

test "a second editor is kept out while the first is open" with scenarios {
  on_machine(() => {
    first = open_editor()
    second = start_command("fuzz", has_terminal: true)
    second.type_text("acap\r\rq")
    first.type_text("ares\r\r")
    expect second.wait_for_exit(1s) == 1 and second.terminal_output().contains("already open")
    first.type_text("q")
    expect first.wait_for_exit(1s) == 0 and saved_names() == "R1"
  })
}

test "the program says so if there's no terminal, or no folder" with scenarios {
  on_machine(() => {
    result = run_command("fuzz")
    expect result.exit_code == 1 and result.stderr.contains("can't use the terminal")
    expect run_command("").exit_code == 2
  })
}
