// No sheet that has anything on it is deleted without my yes.
import server/scenarios
import ./design { Design }
import ./geometry { SheetId }
import ./testing/bench { Bench, command_keys, names_after, screen_after }
import ./testing/machine { on_machine, open_pedal, press, press_and_pause, saved_sheet_count }

const question = "Delete this sheet?"

test "D asks about a full sheet by its title, and D, Enter or q then keeps it" {
  var bench = Bench.with_pedal()
  before = bench.press("").text()
  for key in ["D", "\r", "q"] {
    asked = bench.press("D").text()
    expect asked.contains(question) and asked.contains("│ Distortion")
    expect bench.press(key).text() == before and not bench.session.has_quit()
  }

  expect bench.undo_count() == 0
}

test "D and y deletes a full sheet, as one undo" {
  var bench = Bench.with_pedal()
  pedal = bench.drawn()
  bench.press("D{each("y", "Y")}")
  expect bench.drawn().sheets.size == 1 and bench.drawn().parts.sections.size == 6
  bench.press("u")
  expect bench.drawn() == pedal
}

test "an empty sheet goes at once, and the only sheet is refused at once" {
  var bench = Bench.with_pedal()
  expect not bench.press("+\rD").text().contains(question) and bench.drawn().sheets.size == 2
  refused = bench.press("DyD").text()
  expect refused.contains("The only sheet can't be deleted.") and not refused.contains(question)
}

// The keys that put just one thing on a sheet. The cursor is then taken far from it.
const contents: List<Text> = ["ares\r\r", "wl\r", "tx\r", "g"]

test "whatever is on a sheet, y and Y delete it, and any other key just ends the question" {
  var start = Bench.new()
  start.press("+\r{each(contents)}LLLLLL")
  (drawn, before) = (start.drawn(), start.press("").text())
  sequences: List<Text> = ["é", "\x1b[D", "\x1b[Z", "\x1b[3~", "\x1b[6~", "\x1bOP"]
  for key in List.filled_by(128, code => "{Char(u8(code))}") + sequences {
    var bench = copy start
    bench.press("D")
    after = bench.press(key).text()
    if key == "y" or key == "Y" {
      expect bench.drawn() == Design.new()
    } else {
      expect (key, after) == (key, before)
      expect bench.drawn() == drawn and not bench.screen.app.wants_export
    }
  }
}

test "neither Alt-Y nor a pasted y is an answer" {
  var bench = Bench.with_pedal()
  asked = bench.press("D").text()
  expect asked.contains(question)
  expect bench.press(each("\x1by", "\x1bY", "\x1b[200~y\x1b[201~")).text() == asked
}

fn sheets_in_use(drawn: Design) -> List<SheetId> {
  drawn.parts.sections.map(section => section.at.sheet)
    + drawn.wires.map(wire => wire.from.sheet)
    + drawn.labels.map(label => label.at.sheet)
}

const gestures: List<Text> = command_keys
  + ["D", "D", "D", "D", "y", "Y", "y", "u", "U", "\t", "\r", "\x1b", "+\r", "+\r", "mJ\t\r"]
  + contents

// A redo only repeats a deletion that has had its yes.
test "whatever keys are pressed, a sheet with anything on it goes only at my yes" (
  choices: [u8; 40],
) {
  var bench = Bench.new()
  bench.press("g+\rwl\r+\rares\r\r")
  for choice in choices {
    gesture = gestures[choice % gestures.size]
    (used, is_asking) = (sheets_in_use(bench.drawn()), bench.press("").text().contains(question))
    bench.press(gesture)
    if used.any(sheet => bench.drawn().sheet_index(sheet) is none) {
      expect gesture == "U" or (is_asking and gesture.lower_ascii() == "y")
    }
  }
}

test "redoing a sheet's deletion asks no question" {
  var bench = Bench.with_pedal()
  expect not bench.press("DyuU").text().contains(question)
  expect bench.drawn().sheets.size == 1 and bench.drawn().parts.sections.size == 6
}

test "D deletes the sheet that Tab, Shift-Tab or a digit has led to" {
  expect names_after("ares\r\r+\racap\r\r\tDy") == "C1"
  expect names_after("ares\r\r+\racap\r\r+\r\x1b[ZDy") == "R1"
  expect names_after("ares\r\r+\r1Dyu") == "R1"
  expect screen_after("D").contains("The only sheet can't be deleted.")
}

test "undoing a new sheet, or redoing its deletion, leaves the cursor on one that exists" {
  expect not screen_after("+Power\ru").contains("Power")
  expect not screen_after("+Power\rDuU").contains("Power")
}

test "Ctrl-C quits while D is asking, and keeps the sheet" with scenarios {
  on_machine(() => {
    editor = open_pedal()
    press(editor, "+\rtX\rD", "Delete this sheet?")
    editor.type_text("\x03")
    expect editor.wait_for_exit(1s) == 130 and saved_sheet_count() == 3
  })
}

test "Ctrl-Z gives the terminal back while D is asking, and keeps the sheet" with scenarios {
  leave_full_screen = "\x1b[?1049l"
  on_machine(() => {
    editor = open_pedal()
    press_and_pause(editor, "+\rtX\rD\x1a")
    expect editor.terminal_output().contains(leave_full_screen) and editor.exit_code() is none
    expect saved_sheet_count() == 3
  })
}
