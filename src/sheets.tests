// Adds sheets and goes between them. sheet_deletion.tests has the tests of D.
import ./testing/bench { Bench, screen_after }
import ./testing/samples { point }

test "sheets are added and retitled, and a key for one that can't be opened says why" {
  expect screen_after("+Power\rT supply\r").contains("1 Main  2 Power supply")
  expect screen_after("7").contains("There's no sheet 7.")
  expect screen_after("w\t").contains("Press Enter to finish this first")
}

test "the tabs scroll to the sheet that's open" {
  expect screen_after("+A long title\r".repeat(12) + "+Last\r").contains("14 Last")
}

test "a warning leads to another sheet, and each sheet remembers where the cursor was" {
  var bench = Bench.new()
  bench.press("wLl\rgHhp+9V\r+\r")
  bench.press_at(3, 4, "")
  expect bench.press("!\r").text().contains("The supply rails GND and +9V are joined.")
  expect bench.cursor() == point(0, 0)

  bench.press_at(0, 9, "2")
  expect bench.cursor() == point(3, 4, sheet: 2)
  bench.press("1")
  expect bench.cursor() == point(0, 9)
}
