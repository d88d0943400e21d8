// Another program deletes or replaces schematic.json while the editor is open.
import sim
import tasks
import server/scenarios {
  HostProcess, becomes_true, main_host, read_file, read_file_bytes, remove_file, write_file,
}
import ./testing/machine {
  Departure, file, leave, on_machine, open_editor, open_pedal, other_file, press, saved_sheet_count,
  screen,
}
import ./testing/samples { pedal_file }

fn add_third_sheet(editor: HostProcess) {
  editor.type_text("+Tone\r")
  expect becomes_true(2s, () => saved_sheet_count() == 3)
}

test "quitting writes the drawing again if its file has gone" with scenarios {
  on_machine(() => {
    editor = open_pedal()
    add_third_sheet(editor)
    remove_file(file)
    editor.type_text("q")
    expect editor.wait_for_exit(1s) == 0
    expect saved_sheet_count() == 3 and read_file(other_file(1)) is none
    press(open_editor(), "", "3 Tone")
  })
}

test "an older copy that replaces the file is kept, and so is the new sheet" with scenarios {
  on_machine(() => {
    editor = open_pedal()
    add_third_sheet(editor)
    write_file(file, pedal_file)
    editor.type_text("q")
    expect editor.wait_for_exit(1s) == 0
    expect saved_sheet_count() == 3 and read_file(other_file(1)) == pedal_file.utf8_lossy()
  })
}

test "another version gets the lowest free number, even if nothing was edited" with scenarios {
  on_machine(() => {
    for number in [1, 3] { write_file(other_file(number), "taken") }
    editor = open_pedal()
    write_file(file, "oops")
    editor.type_text("q")
    expect editor.wait_for_exit(1s) == 0
    expect read_file(other_file(2)) == "oops" and read_file(file) == pedal_file.utf8_lossy()
    expect editor.terminal_output().contains("schematic.other2.json")
    for number in [1, 3] { expect read_file(other_file(number)) == "taken" }
  })
}

test "a save names the kept file on the screen, where the next key doesn't clear it"
    with scenarios {
  on_machine(() => {
    editor = open_pedal()
    write_file(file, "oops")
    press(editor, "+Tone\r", "is kept")
    press(editor, "l", "1,0")
    expect screen(editor).contains("is kept as schematic.other1.json.")
  })
}

test "a version that can't be kept is left alone, and the save fails" with scenarios {
  on_machine(() => {
    editor = open_pedal()
    write_file(file, "oops")
    main_host().edit_disk(disk => disk.denied = [other_file(1)])
    editor.type_text("q")
    expect editor.wait_for_exit(1s) == 1 and read_file(file) == "oops"
    expect editor.terminal_output().contains(`"name": "Q1"`)
    expect not editor.terminal_output().contains("is kept")
  })
}

test "a kept file is named even if my drawing then can't be written" with scenarios {
  on_machine(() => {
    editor = open_pedal()
    write_file(file, "oops")
    working_syncs = each(0, 1)
    main_host().edit_disk(disk => disk.syncs_before_failure = working_syncs)
    editor.type_text("q")
    expect editor.wait_for_exit(1s) == 1 and read_file(other_file(1)) == "oops"
    expect editor.terminal_output().contains("is kept as schematic.other1.json.")
  })
}

test "a version that arrives while another is being kept isn't destroyed" with scenarios {
  set_time_limit(120s)
  on_machine(() => {
    editor = open_pedal()
    write_file(file, "first")
    operation = each(1..=60)
    (exit_code, arrival) = sim.pause_at_file_operation(
      operation,
      1m,
      () => {
        editor.type_text("q")
        editor.wait_for_exit(1m)
      },
      _ => write_file(file, "second"),
    )

    // The save ended before that operation, so none was left out.
    if operation == 60 { expect arrival is none }
    if arrival is none { return }
    expect [file, other_file(1)].any(path => read_file(path) == "second")
    expect exit_code == 0 or editor.terminal_output().contains(`"name": "Q1"`)
  })
}

// No system call replaces a file only if it's unchanged, so a version can still arrive unseen in
// the five quick operations from the library's last look to its rename.
test "a version that arrives during a save survives, up to the save's last look" with scenarios {
  set_time_limit(120s)
  on_machine(() => {
    var lost = List<Int>(), operation = 0
    loop {
      operation += 1
      editor = open_pedal()
      version = "version {operation}"
      (_, arrival) = sim.pause_at_file_operation(
        operation,
        1m,
        () => {
          editor.type_text("+\rq")
          editor.wait_for_exit(1m)
        },
        _ => write_file(file, version),
      )

      if arrival is none { break }
      if not [file, other_file(1)].any(path => read_file(path) == version) { lost.push(operation) }
      remove_file(other_file(1))
    }

    expect operation > 10
    expect lost.all(each => each < lost[0] + 5)
  })
}

type WorkingSyncs = Int where 0 <= it <= 3

type Incident =
  | add_sheet
  | undo
  | deleted
  | replaced(is_readable: Bool)
  | time_to_save(WorkingSyncs?)

// What the folder should hold in the end. `others` are the versions that another program left.
data Expected { sheet_count: Int = 2, others: List<List<u8>> = [] }

// A version that the other program itself deletes or overwrites isn't the editor's to keep.
fn Expected.forget_current_file(edit self) {
  if @others.last() == read_file_bytes(file) { _ = @others.pop() }
}

// `serial` makes each version differ from the rest.
fn Expected.follow(edit self, editor: HostProcess, incident: Incident, serial: Size) {
  match incident {
    :add_sheet => {
      editor.type_text("+\r")
      @sheet_count += 1
    }
    :undo => {
      editor.type_text("u")
      @sheet_count = max(@sheet_count - 1, 2)
    }
    :deleted => {
      @forget_current_file()
      remove_file(file)
    }
    :replaced(is_readable) => {
      @forget_current_file()
      version = concat([if is_readable { pedal_file } else { [0xff, 0] }, " ".repeat(serial + 1)])
      write_file(file, version)
      @others.push(version)
    }
    :time_to_save(working_syncs) => {
      main_host().edit_disk(disk => disk.syncs_before_failure = working_syncs)
      _ = tasks.sleep(1100ms)
      main_host().edit_disk(disk => disk.syncs_before_failure = none)
    }
  }

  // A key that the editor hasn't read yet isn't part of the drawing.
  _ = tasks.sleep(20ms)
}

test "whatever happens to the file, the folder ends with my drawing and each other version once" (
  incidents: [Incident; 10],
  departure: Departure,
) with scenarios {
  set_time_limit(120s)
  on_machine(() => {
    editor = open_pedal()
    var expected = Expected {}
    for serial, incident in incidents { expected.follow(editor, incident, serial) }

    // A kill gives the editor no last look at the file, so an edit that needs saving has to.
    if departure is :kill_a_second_later { editor.type_text("T last\r") }
    leave(editor, departure)

    expect saved_sheet_count() == expected.sheet_count
    expect read_file_bytes(other_file(expected.others.size + 1)) is none
    for index, version in expected.others {
      expect read_file_bytes(other_file(index + 1)) == version
      expect editor.terminal_output().contains("schematic.other{index + 1}.json")
        or departure is :ctrl_z | :kill_a_second_later
    }
  })
}
