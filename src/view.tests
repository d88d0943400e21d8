import ./design { Design, Label }
import ./testing/bench {
  Bench, buffer_form, clear_line, command_keys, crossing, drawing_after, escape, names_after,
  screen_after, two_diodes,
}
import ./testing/paper { Listing, terminal_points }
import ./testing/random_drawings { random_drawing }
import ./testing/samples { point, reopened }

test "letters and arrows move the cursor, and Shift moves it further" {
  expect screen_after("llj").contains("2,1")
  expect screen_after("\x1b[D\x1b[A").contains("-1,-1")
  expect screen_after("L\x1b[1;2B").contains("5,5")
}

test "the cursor stays on a screen of any size" (columns: u8, rows: u8, strides: List<u8>) {
  var bench = Bench.new((Int(columns), Int(rows)))
  for stride in strides.first_items(20) {
    frame = bench.press(["h", "j", "k", "l", "H", "J", "K", "LLLL"][stride % 8])
    if columns >= 4 and rows >= 6 { expect frame.cursor is not none }
  }
}

test "the help lists every key" {
  for command in Command.all {
    expect screen_after("?").contains("{command.key}  {command.help}")
  }
}

test "a caption moves out of a wire's way" {
  expect screen_after("ares\r\rv100k\rjhhhwLl\r").contains("100k")
}

test "renumbering leaves a name alone until it's unlocked" {
  right_to_left = "ares\r\rcHH\rcHH\r"
  expect names_after("{right_to_left}N") == "R3 R2 R1"
  expect names_after("{right_to_left}LLoN") == "R3 R2 R1"
  expect names_after("{right_to_left}oN") == "R2 R1 R3"
  expect names_after("{right_to_left}n{clear_line}r10\rN") == "R2 R1 R10"
  expect names_after("{right_to_left}n{clear_line}r10\roN") == "R3 R2 R1"
}

test "a name that's refused stays in the box, with the reason" {
  expect screen_after("ares\r\rnx\r").contains("R1x")
  expect screen_after("ares\r\rnx\r").contains("A name is letters")
  expect screen_after("ares\r\rocLL\rn\x7f1\r").contains("it's locked")
}

test "undo and redo step through the edits, and go to where each was made" {
  expect names_after("ares\r\rcLL\ru") == "R1"
  expect names_after("ares\r\rcLL\ruuUU") == "R1 R2"
  expect screen_after("ares\r\rcLL\rJJu").contains("10,0")
  expect screen_after("u").contains("There's nothing to undo.")
}

test "an edit ends what could be redone, unless it changes nothing" {
  expect names_after("ares\r\ruacap\r\rU") == "C1"
  expect names_after("ares\r\rcLL\ruNU") == "R1 R2"
}

test "the net under the cursor lights up, and the wire that crosses it doesn't" {
  on_level = screen_after("{crossing}l")
  on_upright = screen_after("{crossing}k")
  expect on_level.contains("○━━━━━━━○") and not on_level.contains("┃")
  expect on_upright.contains("○───┃───○")
  expect screen_after("{crossing}.k").contains("○━━━●━━━○")
  expect screen_after(crossing).contains("Crossing, not joined.")
}

test "the line below the sheet says what's under the cursor" {
  wired = "ares\r\rv1M\racap\rLL\rhhwhhhh"
  expect screen_after(wired).contains("Net: C1.1")
  expect screen_after("{wired}hh").contains("Net: C1.1 R1.2")
  expect screen_after("{wired}hh\rltin\r").contains("Net IN: C1.1 R1.2")
  expect screen_after("ares\r\rv1M\ro").contains("R1 (locked): Resistor 1M")
}

// OUT is on the first and third of three sheets, and the cursor is on the first one's wire.
const three_sheets = "wlll\rtout\rh+Power\r+Tone\rJJwL\rtout\rj1"

test "sheets are added and retitled, and a key for one that can't be opened says why" {
  expect screen_after("+Power\rT supply\r").contains("1 Main  2 Power supply")
  expect screen_after("7").contains("There's no sheet 7.")
  expect screen_after("w\t").contains("Press Enter to finish this first")
}

test "a net lights up on every sheet that has it" {
  expect screen_after(three_sheets).contains("1 Main◆ 2 Power  3 Tone◆")
  expect screen_after("{three_sheets}3").contains("○━━━━━━━━━◆ OUT")
  beside = screen_after("{three_sheets}b")
  expect beside.contains("○━━━━━◆ OUT") and beside.contains("○━━━━━━━━━◆ OUT")
  expect screen_after("{three_sheets}bj").contains("○─────────◆ OUT")
}

test "the line below the sheet, and the tabs, say what the slow model finds" (seed: u64) {
  set_time_limit(120s)
  (drawn, paper) = random_drawing(seed)
  var bench = Bench.showing(drawn, (200, 6))
  for cursor in terminal_points(drawn) {
    bench.screen.app.cursor = cursor
    lines = bench.press("").text().lines().map(line => "{line}")
    (title, some(pins)) = lines[4].cut_text(": ") else panic("there's no net in {lines[4]}")
    expect Listing.read(title, pins.trim().trim_prefix("no pins")) == paper.listing(drawn, cursor)

    // A tab is marked if the net has a label on that sheet.
    labels = paper.visits_from(cursor).map(visit => visit.at).filter(at => paper.labels.has(at))
    for sheet in drawn.sheets {
      expect lines[0].contains("{sheet.title}◆") == labels.any(at => at.sheet == sheet.id)
    }
  }
}

test "the tabs scroll to the sheet that's open" {
  expect screen_after("+A long title\r".repeat(12) + "+Last\r").contains("14 Last")
}

test "loose pins are counted, listed and visited, and can be marked as unused" {
  expect screen_after("!").contains("No pin is loose")
  expect screen_after("adio\r\r").contains("! 2 loose pins")
  visited = "adio\r\r+\r!\x1b[B\r"
  expect screen_after(visited).contains("Net: D1.K")
  expect screen_after("{visited}x").contains("○───▶├──×")
  expect screen_after("{visited}xhhhhg").contains("! 1 loose pin")
  expect screen_after("{visited}xhhhhgx").contains("No warnings")
}

test "joined rails show while the wire that joins them is still being drawn" {
  expect screen_after("gLp+9v\rwH").contains("! GND joined to +9V")
  expect screen_after("gLp+9v\rwHl").contains("No warnings")
}

test "the warnings are listed worst first, and the top line counts only loose pins as loose" {
  var bench = Bench.new()
  bench.press("ares\r\rcllll\rhhxJgLp+9v\rwH\rJabat\r\rhhgllllg")
  var contents = bench.drawn().contents()
  contents.labels.push(Label { at: contents.sections[1].at, name: "HIDDEN" })
  bench.screen.app = App.new(Design.of(contents))

  // The keys mend the fault that each warning leads to.
  for (summary, first, key) in [
    ("! GND joined to +9V", "The supply rails GND and +9V are joined.", "d"),
    ("! BT1 is shorted", "Battery BT1 is shorted.", "dlld"),
    ("! Something is under R2", "Something is under R2.", "d"),
    ("! Unused pin R1.2 is connected", "Pin R1.2 is marked as unused, but is connected.", "x"),
    ("! 2 loose pins", "Pin R1.1 is loose.", "x"),
  ] {
    screen = bench.press("!").text()
    expect screen.lines()[0].ends_with(summary) and screen.contains(first)
    bench.press("\r{key}")
  }
}

test "a dragged part takes its wire along, and Esc puts it back" {
  expect drawing_after("{two_diodes}mhhh\r").contains("○───▶├────────────▶├──○")
  expect screen_after("{two_diodes}mjjr\rkk").contains("Net: D1.K D2.A")
  expect screen_after("{two_diodes}f!").contains("Pin D2.K is loose")

  var bench = Bench.new()
  bench.press("{two_diodes}mjj{escape}")
  expect bench.press("kk").text() == screen_after(two_diodes)
}

test "a drag can pass over a place that's refused, but can't end there" {
  expect screen_after("{two_diodes}mHH").contains("A part is in the way.")
  expect screen_after("{two_diodes}mHH\r").contains("A part is in the way.")
  expect screen_after("{two_diodes}mHH\rLL\r") == screen_after(two_diodes)
  expect screen_after("adio\r\rcLL\rmHh\r").contains("That would change which pins are connected.")
}

test "a pin's unused mark can be taken off where it meets another pin" {
  met = "{two_diodes}hhxllmHh\rhh"
  expect screen_after(met).contains("├──×───▶")
  expect not screen_after("{met}x").contains("×")
}

test "the line below the sheet leaves out a value that's the same as the title" {
  var bench = Bench.new()
  bench.press("s\r3PDT\t\t1 2 3\r\r")
  expect bench.subject() == "U1: 3PDT"
  bench.press("v latching\r")
  expect bench.subject() == "U1: 3PDT 3PDT latching"
}

fn Bench.label_place(self, name: Str) -> (Int, Int)? {
  label = try @drawn().labels.first_where(each => each.name == name)
  (label.at.x, label.at.y)
}

test "a chip with 16 tags takes them all along, and one undo puts them back" {
  var bench = Bench.new()
  bench.press("s\rChip\t\t1 2 3 4 5 6 7 8\t16 15 14 13 12 11 10 9\r\r")
  center = bench.cursor()
  for pin in bench.drawn().pins() {
    bench.screen.app.cursor = pin.at
    bench.press("w{if pin.at.x < 0 { "hh" } else { "ll" }}\rtp{pin.name}\r")
  }

  before = bench.drawn()
  expect bench.label_place("P1") == (-5, -4) and bench.label_place("P9") == (5, 3)

  bench.screen.app.cursor = center
  bench.press("mk\r")
  expect bench.label_place("P1") == (-5, -5) and bench.label_place("P9") == (5, 2)
  wires = bench.drawn().wires
  expect wires.size == 16 and wires.all(wire => wire.to == wire.from.plus(2, 0))

  bench.press("u")
  expect bench.drawn() == before
  bench.press("mL\r")
  expect bench.label_place("P1") == (0, -4) and bench.label_place("P9") == (10, 3)
}

// Each of these is typed as a whole, so that generated runs get past the dialogs.
const gestures: List<Text> = command_keys
  + ["h", "j", "k", "l", "hh", "ll", "H", "L", "\r", "\r", "\t", "2", escape, "\x1b[B", "\x1b[3~"]
  + ["ares\r\r", "aop\rr\r", "wllj\r", "mjr\r", "tx\r", "n{clear_line}R1\r", "{buffer_form}\r"]
  + ["adual op\rJ\r", "cJ\r", "c\t", "Dy", "n{clear_line}U1B\r", "s\rGates\t\t1 | 2\r"]

test "whatever keys are pressed, the design can be saved, and undone to the start" (
  choices: List<u8>,
  columns: u8,
  rows: u8,
) {
  var bench = Bench.new((Int(columns) / 2, Int(rows) / 6))
  bench.press(two_diodes)
  for choice in choices.first_items(40) { bench.press(gestures[choice % gestures.size]) }

  drawn = bench.drawn()
  expect reopened(drawn) == drawn
  while bench.undo_count() > 0 { bench.screen.app.undo() }
  expect bench.drawn() == Design.new()
}

test "in a new schematic, a key that has nothing to act on says so" {
  var bench = Bench.new()
  for (key, answer) in [
    ("U", "There's nothing to redo."),
    ("d", "There's nothing under the cursor."),
    ("x", "Put the cursor on a pin first."),
    ("b", "Press + to add another sheet."),
  ] {
    expect bench.press(key).text().contains(answer)
  }
}

test "a warning leads to another sheet, and each sheet remembers where the cursor was" {
  var bench = Bench.new()
  bench.press("wLl\rgHhp+9V\r+\r")
  bench.press_at(3, 4, "")
  expect bench.press("!\r").text().contains("The supply rails GND and +9V are joined.")
  expect bench.cursor() == point(0, 0)

  bench.press_at(0, 9, "2")
  expect bench.cursor() == point(3, 4, sheet: 2)
  bench.press("1")
  expect bench.cursor() == point(0, 9)
}
