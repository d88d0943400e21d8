import ./design { Design }
import ./testing/bench {
  Bench, buffer_form, clear_line, command_keys, escape, names_after, screen_after, two_diodes,
}
import ./testing/samples { reopened }

test "undo and redo step through the edits, and go to where each was made" {
  expect names_after("ares\r\rcLL\ru") == "R1"
  expect names_after("ares\r\rcLL\ruuUU") == "R1 R2"
  expect screen_after("ares\r\rcLL\rJJu").contains("10,0")
  expect screen_after("u").contains("There's nothing to undo.")
}

test "an edit ends what could be redone, unless it changes nothing" {
  expect names_after("ares\r\ruacap\r\rU") == "C1"
  expect names_after("ares\r\rcLL\ruNU") == "R1 R2"
}

// Each of these is typed as a whole, so that generated runs get past the dialogs.
const gestures: List<Text> = command_keys
  + ["h", "j", "k", "l", "hh", "ll", "H", "L", "\r", "\r", "\t", "2", escape, "\x1b[B", "\x1b[3~"]
  + ["ares\r\r", "aop\rr\r", "wllj\r", "mjr\r", "tx\r", "n{clear_line}R1\r", "{buffer_form}\r"]
  + ["adual op\rJ\r", "cJ\r", "c\t", "Dy", "n{clear_line}U1B\r", "s\rGates\t\t1 | 2\r"]

test "whatever keys are pressed, the design can be saved, and undone to the start" (
  choices: List<u8>,
  columns: u8,
  rows: u8,
) {
  var bench = Bench.new((Int(columns) / 2, Int(rows) / 6))
  bench.press(two_diodes)
  for choice in choices.first_items(40) { bench.press(gestures[choice % gestures.size]) }

  drawn = bench.drawn()
  expect reopened(drawn) == drawn
  while bench.undo_count() > 0 { bench.screen.app.undo() }
  expect bench.drawn() == Design.new()
}
