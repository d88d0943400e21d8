import ./testing/bench { Bench, command_keys }

const question = "Delete this sheet?"

test "D asks about a full sheet by its title, and D, Enter or q then keeps it" {
  var bench = Bench.with_pedal()
  before = bench.press("").text()
  for key in ["D", "\r", "q"] {
    asked = bench.press("D").text()
    expect asked.contains(question) and asked.contains("│ Distortion")
    expect bench.press(key).text() == before and not bench.session.has_quit()
  }

  expect bench.undo_count() == 0
}

test "D and y deletes a full sheet, as one undo" {
  var bench = Bench.with_pedal()
  pedal = bench.drawn()
  bench.press("D{each("y", "Y")}")
  expect bench.drawn().sheets.size == 1 and bench.drawn().parts.sections.size == 6
  bench.press("u")
  expect bench.drawn() == pedal
}

test "an empty sheet goes at once, and the only sheet is refused at once" {
  var bench = Bench.with_pedal()
  expect not bench.press("+\rD").text().contains(question) and bench.drawn().sheets.size == 2
  refused = bench.press("DyD").text()
  expect refused.contains("The only sheet can't be deleted.") and not refused.contains(question)
}

// The keys that put just one thing on a sheet. The cursor is then taken far from it.
const contents: List<Text> = ["ares\r\r", "wl\r", "tx\r", "g"]

test "whatever is on a sheet, y and Y delete it, and any other key just ends the question" {
  var start = Bench.new()
  start.press("+\r{each(contents)}LLLLLL")
  (drawn, before) = (start.drawn(), start.press("").text())
  sequences: List<Text> = ["é", "\x1b[D", "\x1b[Z", "\x1b[3~", "\x1b[6~", "\x1bOP"]
  for key in List.filled_by(128, code => "{Char(u8(code))}") + sequences {
    var bench = copy start
    bench.press("D")
    after = bench.press(key).text()
    if key == "y" or key == "Y" {
      expect bench.drawn() == Design.new()
    } else {
      expect (key, after) == (key, before)
      expect bench.drawn() == drawn and not bench.screen.app.wants_export
    }
  }
}

test "neither Alt-Y nor a pasted y is an answer" {
  var bench = Bench.with_pedal()
  asked = bench.press("D").text()
  expect asked.contains(question)
  expect bench.press(each("\x1by", "\x1bY", "\x1b[200~y\x1b[201~")).text() == asked
}

fn sheets_in_use(drawn: Design) -> List<SheetId> {
  drawn.parts.sections.map(section => section.at.sheet)
    + drawn.wires.map(wire => wire.from.sheet)
    + drawn.labels.map(label => label.at.sheet)
}

const gestures: List<Text> = command_keys
  + ["D", "D", "D", "D", "y", "Y", "y", "u", "U", "\t", "\r", "\x1b", "+\r", "+\r", "mJ\t\r"]
  + contents

// A redo only repeats a deletion that has had its yes.
test "whatever keys are pressed, a sheet with anything on it goes only at my yes" (
  choices: [u8; 40],
) {
  var bench = Bench.new()
  bench.press("g+\rwl\r+\rares\r\r")
  for choice in choices {
    gesture = gestures[choice % gestures.size]
    (used, is_asking) = (sheets_in_use(bench.drawn()), bench.press("").text().contains(question))
    bench.press(gesture)
    if used.any(sheet => bench.drawn().sheet_index(sheet) is none) {
      expect gesture == "U" or (is_asking and gesture.lower_ascii() == "y")
    }
  }
}

test "redoing a sheet's deletion asks no question" {
  var bench = Bench.with_pedal()
  expect not bench.press("DyuU").text().contains(question)
  expect bench.drawn().sheets.size == 1 and bench.drawn().parts.sections.size == 6
}
