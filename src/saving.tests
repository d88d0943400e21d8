// My drawing isn't lost, however I leave and whatever the disk does.
import tasks
import server/scenarios { becomes_true, main_host, read_file, start_command, write_file }
import ./testing/machine {
  Departure, file, leave, on_machine, open_editor, other_file, press, saved_names, screen,
}
import ./testing/samples { pedal_file }

test "a drawing is saved at the quit, and opens again" with scenarios {
  on_machine(() => {
    first = open_editor()
    first.type_text("ares\r\rv470k\rq")
    expect first.wait_for_exit(1s) == 0
    press(open_editor(), "", "R1: Resistor 470k")
  })
}

test "a drawing is saved at Ctrl-C and at a signal too" with scenarios {
  on_machine(() => {
    first = open_editor()
    first.type_text("ares\r\r\x03")
    expect first.wait_for_exit(1s) == 130 and saved_names() == "R1"

    second = open_editor()
    press(second, "cLL\r", "4 loose pins")
    second.signal(each(:term, :hup))
    expect second.wait_for_exit(1s) is not none and saved_names() == "R1 R2"
  })
}

test "an edit that's a second old survives a kill, and so does an undo" with scenarios {
  on_machine(() => {
    editor = open_editor()
    editor.type_text("ares\r\rcLL\r")
    _ = tasks.sleep(1s)
    editor.type_text("u")
    _ = tasks.sleep(1s)
    editor.signal(:kill)
    expect saved_names() == "R1"
  })
}

test "a save that fails is reported and tried again, and at the quit it's printed" with scenarios {
  on_machine(() => {
    editor = open_editor()
    main_host().edit_disk(disk => disk.free_bytes = 0)
    press(editor, "ares\r\r", "Not saved")
    main_host().edit_disk(disk => disk.free_bytes = 1 << 20)
    expect becomes_true(
      2s,
      () => saved_names() == "R1" and not screen(editor).contains("Not saved"),
    )

    main_host().edit_disk(disk => disk.free_bytes = 0)
    editor.type_text("cLL\rq")
    expect editor.wait_for_exit(1s) == 1 and saved_names() == "R1"
    expect editor.terminal_output().contains(`"name": "R2"`)
  })
}

test "an edit that's undone after its save failed doesn't come back" with scenarios {
  on_machine(() => {
    editor = open_editor()
    editor.type_text("ares\r\r")
    expect becomes_true(2s, () => saved_names() == "R1")

    // The new file takes the old one's place, and then the folder can't be synced.
    main_host().edit_disk(disk => disk.syncs_before_failure = 1)
    press(editor, "d", "Not saved")
    main_host().edit_disk(disk => disk.syncs_before_failure = none)
    editor.type_text("uq")
    expect editor.wait_for_exit(1s) == 0
    expect saved_names() == "R1"
  })
}

test "an edit is saved even if Ctrl-Z comes right after it" with scenarios {
  on_machine(() => {
    editor = open_editor()
    editor.type_text("ares\r\r\x1a")
    _ = tasks.sleep(1s)
    expect saved_names() == "R1"
  })
}

// Gives the editor time to save, on a disk that may fail. A save syncs twice: before the new file
// takes the old one's place, and after.
fn try_to_save() {
  working_syncs = each(0, 1, 2)
  main_host().edit_disk(disk => disk.syncs_before_failure = working_syncs)
  _ = tasks.sleep(600ms)
  main_host().edit_disk(disk => disk.syncs_before_failure = none)
}

test "whichever saves failed, and however I leave, the file has what was on the screen"
    with scenarios {
  set_time_limit(120s)
  on_machine(() => {
    editor = open_editor()
    editor.type_text("ares\r\r")
    try_to_save()
    editor.type_text("cLL\r")
    try_to_save()

    (keys, names) = each(("", "R1 R2"), ("u", "R1"), ("uu", ""), ("cLL\r", "R1 R2 R3"))
    editor.type_text(keys)
    _ = tasks.sleep(1ms)
    leave(editor, each(Departure.all))
    expect saved_names() == names
  })
}

test "whatever fails, the file has the old drawing or the new one" with scenarios {
  on_machine(() => {
    first = open_editor()
    first.type_text("ares\r\rq")
    expect first.wait_for_exit(1s) == 0

    var exit_code: Int? = none
    simulate(() => {
      second = start_command("fuzz", has_terminal: true)
      _ = tasks.sleep(1s)
      second.type_text("cLL\rq")
      exit_code = second.wait_for_exit(1m)
    })

    expect saved_names() == "R1 R2" or (saved_names() == "R1" and exit_code != 0)
  })
}

test "opening and quitting writes nothing, to a new folder or a file laid out by hand"
    with scenarios {
  on_machine(() => {
    if each(false, true) { write_file(file, pedal_file.replace("\n", "")) }
    before = read_file(file)
    editor = open_editor()
    main_host().edit_disk(disk => disk.free_bytes = 0)
    _ = tasks.sleep(1s)
    editor.type_text("q")
    expect editor.wait_for_exit(1s) == 0
    expect read_file(file) == before and read_file(other_file(1)) is none
  })
}

test "a part that's moved to another sheet is still there after quitting" with scenarios {
  on_machine(() => {
    first = open_editor()
    first.type_text("+\r1ares\r\rcllll\rm2\rq")
    expect first.wait_for_exit(1s) == 0
    press(open_editor(), "2hh", "Net N$1: R1.2 R2.1")
  })
}
