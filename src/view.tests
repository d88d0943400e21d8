import extra/tui { Frame }

const escape = "\x1b"

// An editor on a terminal that isn't there.
type Bench { screen: Screen, session: ui.Session }

fn Bench.new(size: (Int, Int) = (80, 24)) -> Bench {
  Bench { screen: Screen { app: App.new() }, session: ui.Session.new(size) }
}

// Types the keys, and returns the screen after them.
fn Bench.press(edit self, typed: Str) -> ignorable Frame {
  @session.send_keys(typed, uses_alt: false)
  @session.render((edit provider) => with ui.View = edit provider { show(edit @screen) })
}

fn screen_after(typed: Str) -> Text {
  var bench = Bench.new()
  bench.press(typed).text()
}

test "letters and arrows move the cursor, and Shift moves it further" {
  expect screen_after("llj").contains("2,1")
  expect screen_after("\x1b[D\x1b[A").contains("-1,-1")
  expect screen_after("L\x1b[1;2B").contains("5,5")
}

test "the cursor stays on a screen of any size" (columns: u8, rows: u8, strides: List<u8>) {
  var bench = Bench.new((Int(columns), Int(rows)))
  for stride in strides.first_items(20) {
    frame = bench.press(["h", "j", "k", "l", "H", "J", "K", "LLLL"][stride % 8])
    if columns >= 4 and rows >= 6 { expect frame.cursor is not none }
  }
}

test "a part is found by its title, turned, placed and erased" {
  expect screen_after("ares\r\r").contains("○─\u{2571}\u{2572}")
  expect screen_after("adio\rrr\r").contains("○──┤◀───○")
  expect screen_after("adio\rf\r").contains("○──┤◀───○")
  expect screen_after("a\x1b[B\r\r").contains("○──┤ ├──○")
  expect not screen_after("adio\r\rd").contains("○")
  expect not screen_after("adio\r{escape}").contains("○")
}

test "a search that finds nothing places nothing" {
  expect screen_after("azzz\r").contains("Add a part")
}

test "parts can meet at their pins, but can't overlap" {
  expect screen_after("adio\r\radio\rllll\r").contains("○───▶├──────▶├──○")
  expect screen_after("adio\r\radio\rlll\r").contains("A part is in the way.")
}

test "the help lists every key" {
  for command in Command.all {
    expect screen_after("?").contains("{command.key}  {command.help}")
  }
}

// Two wires that cross at 2,0, where the cursor is left.
const crossing = "wllll\rhhkkwjjjj\rkk"

test "a wire follows the cursor, until Enter keeps it or Esc drops it" {
  expect screen_after("wlllhjj\r").contains("○───┐")
  expect screen_after("wllw").contains("○───○")
  expect not screen_after("wlll{escape}").contains("○")
}

test "a wire stops at a part, and a part can't be put on a wire" {
  expect screen_after("adio\r\rHwL").contains("A part is in the way.")
  expect screen_after("adio\r\rHwL\r").contains("○─────────▶├──○")
  expect screen_after("wL\radio\r\r").contains("A wire is in the way.")
}

test "a crossing has a dot only while one is put there" {
  expect screen_after(crossing).contains("○───│───○")
  expect screen_after("{crossing}.").contains("○───●───○")
  expect screen_after("{crossing}..").contains("○───│───○")
  expect screen_after("{crossing}l.").contains("A dot goes where two wires cross.")
}

test "a wire that ends on another has a dot, which goes when it's erased" {
  expect screen_after("wllll\rhhwjj\r").contains("○───●───○")
  expect screen_after("wllll\rhhwjj\rd").contains("○───────○")
}
