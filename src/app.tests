import ./bench { Bench }

const question = "Delete this sheet?"

test "D asks about a full sheet by its title, and D, Enter or q then keeps it" {
  var bench = Bench.with_pedal()
  before = bench.press("").text()
  for key in ["D", "\r", "q"] {
    asked = bench.press("D").text()
    expect asked.contains(question) and asked.contains("│ Distortion")
    expect bench.press(key).text() == before and not bench.session.has_quit()
  }

  expect bench.screen.app.past.is_empty()
}

test "D and y deletes a full sheet, as one undo" {
  var bench = Bench.with_pedal()
  pedal = bench.drawn()
  bench.press("D{each("y", "Y")}")
  expect bench.drawn().sheets.size == 1 and bench.drawn().parts.all.size == 6
  bench.press("u")
  expect bench.drawn() == pedal
}

test "an empty sheet goes at once, and the only sheet is refused at once" {
  var bench = Bench.with_pedal()
  expect not bench.press("+\rD").text().contains(question) and bench.drawn().sheets.size == 2
  refused = bench.press("DyD").text()
  expect refused.contains("The only sheet can't be deleted.") and not refused.contains(question)
}
