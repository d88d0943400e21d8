// What the screen shows: the cursor, the lit net, the line below the sheet and the help.
import ./testing/bench { Bench, crossing, screen_after }
import ./testing/paper { Listing, terminal_points }
import ./testing/random_drawings { random_drawing }

test "letters and arrows move the cursor, and Shift moves it further" {
  expect screen_after("llj").contains("2,1")
  expect screen_after("\x1b[D\x1b[A").contains("-1,-1")
  expect screen_after("L\x1b[1;2B").contains("5,5")
}

test "the cursor stays on a screen of any size" (columns: u8, rows: u8, strides: List<u8>) {
  var bench = Bench.new((Int(columns), Int(rows)))
  for stride in strides.first_items(20) {
    frame = bench.press(["h", "j", "k", "l", "H", "J", "K", "LLLL"][stride % 8])
    if columns >= 4 and rows >= 6 { expect frame.cursor is not none }
  }
}

test "the help lists every key" {
  for command in Command.all {
    expect screen_after("?").contains("{command.key}  {command.help}")
  }
}

test "the net under the cursor lights up, and the wire that crosses it doesn't" {
  on_level = screen_after("{crossing}l")
  on_upright = screen_after("{crossing}k")
  expect on_level.contains("○━━━━━━━○") and not on_level.contains("┃")
  expect on_upright.contains("○───┃───○")
  expect screen_after("{crossing}.k").contains("○━━━●━━━○")
  expect screen_after(crossing).contains("Crossing, not joined.")
}

test "the line below the sheet says what's under the cursor" {
  wired = "ares\r\rv1M\racap\rLL\rhhwhhhh"
  expect screen_after(wired).contains("Net: C1.1")
  expect screen_after("{wired}hh").contains("Net: C1.1 R1.2")
  expect screen_after("{wired}hh\rltin\r").contains("Net IN: C1.1 R1.2")
  expect screen_after("ares\r\rv1M\ro").contains("R1 (locked): Resistor 1M")
}

// OUT is on the first and third of three sheets, and the cursor is on the first one's wire.
const three_sheets = "wlll\rtout\rh+Power\r+Tone\rJJwL\rtout\rj1"

test "a net lights up on every sheet that has it" {
  expect screen_after(three_sheets).contains("1 Main◆ 2 Power  3 Tone◆")
  expect screen_after("{three_sheets}3").contains("○━━━━━━━━━◆ OUT")
  beside = screen_after("{three_sheets}b")
  expect beside.contains("○━━━━━◆ OUT") and beside.contains("○━━━━━━━━━◆ OUT")
  expect screen_after("{three_sheets}bj").contains("○─────────◆ OUT")
}

test "the line below the sheet, and the tabs, say what the slow model finds" (seed: u64) {
  set_time_limit(120s)
  (drawn, paper) = random_drawing(seed)
  var bench = Bench.showing(drawn, (200, 6))
  for cursor in terminal_points(drawn) {
    bench.screen.app.cursor = cursor
    lines = bench.press("").text().lines().map(line => "{line}")
    (title, some(pins)) = lines[4].cut_text(": ") else panic("there's no net in {lines[4]}")
    expect Listing.read(title, pins.trim().trim_prefix("no pins")) == paper.listing(drawn, cursor)

    // A tab is marked if the net has a label on that sheet.
    labels = paper.visits_from(cursor).map(visit => visit.at).filter(at => paper.labels.has(at))
    for sheet in drawn.sheets {
      expect lines[0].contains("{sheet.title}◆") == labels.any(at => at.sheet == sheet.id)
    }
  }
}

test "the line below the sheet leaves out a value that's the same as the title" {
  var bench = Bench.new()
  bench.press("s\r3PDT\t\t1 2 3\r\r")
  expect bench.subject() == "U1: 3PDT"
  bench.press("v latching\r")
  expect bench.subject() == "U1: 3PDT 3PDT latching"
}

test "in a new schematic, a key that has nothing to act on says so" {
  var bench = Bench.new()
  for (key, answer) in [
    ("U", "There's nothing to redo."),
    ("d", "There's nothing under the cursor."),
    ("x", "Put the cursor on a pin first."),
    ("b", "Press + to add another sheet."),
  ] {
    expect bench.press(key).text().contains(answer)
  }
}
