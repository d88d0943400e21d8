// Reads the text on a painted sheet, as a person would.
import random
import extra/tui { Frame, Style }
import ./geometry { Orientation }
import ./picture { Viewport }
import ./snapshot { Snapshot }
import ./testing/bench { screen_after }
import ./testing/samples { point, stock_sections, wire }
import ./wiring { Wire }

const viewport = Viewport { corner: point(-20, -15), width: 50, height: 40 }

fn painted(drawn: Design) -> Frame {
  var frame = Frame.new((2 * viewport.width, viewport.height))
  picture.paint_sheet(edit frame, viewport, Snapshot.of(drawn).value, none)
  frame
}

// Resistors that lie side by side, `pitch` squares apart, with a wire at each end.
fn ladder(ratings: [Str], pitch: Int, is_upright: Bool) -> Design {
  orientation = Orientation { swaps_axes: is_upright }
  var drawn = Design.new()
  for index, value in ratings {
    (x, y) = orientation.apply(0, index * pitch)
    section = Section { ..Section.new(:stock(:resistor), point(x, y)), orientation, value }
    drawn.place_new_part(section)
    drawn.add_wires(
      section.footprint().pins.map(pin => Wire.between(pin.at, pin.at.step(pin.inward, -6)))
    )
  }

  drawn
}

test "resistors that are two rows apart each show their name and their value" {
  screen = painted(ladder(["10k", "47k", "1M", "2k2"], 2, is_upright: false)).text()
  for word in ["R1", "10k", "R2", "47k", "R3", "1M", "R4", "2k2"] { expect screen.contains(word) }
}

test "a value that has no room isn't cut down to another value" {
  screen = painted(ladder(["100k", "470k", "1M"], 3, is_upright: true)).text()
  expect screen.count("47") == screen.count("470k")
}

test "a label's name isn't written beside the label above it" {
  var drawn = Design.new()
  drawn.add_wires([wire(0, 0, 6, 0), wire(-6, 1, 6, 1)])
  drawn.add_wires([wire(-6, 2, 6, 2)])
  drawn.put_label(Label { at: point(0, 1), name: "OUT" })
  drawn.put_label(Label { at: point(0, 0), name: "IN" })
  expect not painted(drawn).text().contains("OUT ◆")
}

test "text that has no width, or is very wide, still gets a place on a crowded sheet" {
  text = each("\u{301}", "W".repeat(300))
  var drawn = ladder([text, text, text], 1, is_upright: each(false, true))
  for pin in drawn.pins() {
    drawn.put_label(Label { at: pin.at, name: text, is_rail: true })
  }

  expect lay_out(drawn).size == 12
}

// No piece of one of these is another, and nor are pieces of two.
const values: List<Text> = ["", "", "470k", "1M", "2N3904"]
const label_names: List<Text> = ["A", "+9V", "GND", "OUTPUT"]

const number_style = Style { color: :cyan, dim: true }

fn crowded_sheet(seed: u64) -> Design {
  var rng = random.new(seed), drawn = Design.new()
  kinds = stock_sections()
  for _ in 0..rng.between(1, 40) {
    at = point(rng.below(12), rng.below(12))
    match rng.below(3) {
      0 => {
        (stock, letter) = kinds[rng.below(kinds.size)]
        drawn.place_new_part(Section {
          ..Section.new(:stock(stock), at),
          letter,
          orientation: Orientation { swaps_axes: rng.chance(0.5) },
          value: values[rng.below(values.size)],
        }) catch _ {}
      }
      1 => drawn.put_label(Label {
        at,
        name: label_names[rng.below(label_names.size)],
        is_rail: rng.chance(0.5),
      }) catch _ {}
      else => {
        end = at.step(Direction.all[rng.below(4)], rng.between(1, 9))
        drawn.add_wires([Wire.between(at, end)]) catch _ {}
      }
    }
  }

  drawn
}

// A word on the screen, and the squares that it's in.
data Sighting { text: Text, area: Rect }

fn words_in(frame: Frame, style: Style) -> List<Sighting> {
  var found = List<Sighting>()
  for row, runs in frame.runs() {
    // Everything else in the row is blanked, including the labels' own marks.
    var line = ""
    for run in runs {
      for char in run.text.chars {
        line.push_char(if run.style == style and char is '!'..='~' { char } else { ' ' })
      }
    }

    var column = 0
    for text in line.split(' ') {
      low = viewport.corner.plus(column / 2, row)
      high = viewport.corner.plus((column + text.size) / 2, row)
      if not text.is_empty() { found.push(Sighting { text, area: Rect { low, high } }) }
      column += text.size + 1
    }
  }

  found
}

// A word is taken to name what's right beside it, or else what's just above or below it.
fn Sighting.seems_to_name(self, things: [(Text, Rect)]) -> List<Text> {
  for (dx, dy) in [(1, 0), (0, 1)] {
    near = Rect { low: @area.low.plus(-dx, -dy), high: @area.high.plus(dx, dy) }
    names = things.filter(thing => thing.1.overlaps(near)).map(thing => thing.0)
    if not names.is_empty() { return names }
  }

  []
}

test "however crowded a sheet is, each word on it is whole, and names the right thing" (seed: u64) {
  drawn = crowded_sheet(seed)
  frame = painted(drawn)
  for word in words_in(frame, Style {}) { expect values.has(word.text) }

  labels = drawn.labels.map(label => ("{label.name}", Rect.between(label.at, label.at)))
  for word in words_in(frame, Style { color: :magenta }) {
    expect label_names.has(word.text)
    named = word.seems_to_name(labels)
    expect named.is_empty() or named.has(word.text)
  }

  bodies = drawn.parts.sections.map(section => ("{section.name()}", section.footprint().body))
  for word in words_in(frame, Style { bold: true }) {
    expect bodies.any(body => body.0 == word.text)

    // A name that has a value with it may stand further off, beyond the value.
    if drawn.parts.sections.any(
      section => "{section.name()}" == word.text and section.value.is_empty()
    ) {
      named = word.seems_to_name(bodies)
      expect named.is_empty() or named.has(word.text)
    }
  }
}

// Returns the names of the pins that are next to a number, even diagonally.
fn Sighting.pins_nearby(self, drawn: Design) -> List<Text> {
  drawn.pins().filter(pin => @area.grown(1).has(pin.at)).map(pin => pin.name)
}

test "a section that has room shows its name, its value and every number" (
  orientation: Orientation,
) {
  for (stock, letter) in stock_sections() {
    if letter is none { continue }
    var drawn = Design.new()
    section = Section {
      ..Section.new(:stock(stock), point(0, 0)),
      letter,
      orientation,
      value: "TL072",
    }

    drawn.place_new_part(section)
    drawn.add_wires(
      section.footprint().pins.map(pin => Wire.between(pin.at, pin.at.step(pin.inward, -4)))
    )
    frame = painted(drawn)
    expect frame.text().contains("{section.name()}") and frame.text().contains("TL072")
    expect words_in(frame, number_style).map(word => word.text).sorted()
      == section.pins().map(pin => pin.name).sorted()
  }
}

test "however crowded a sheet is, a number on it is next to its own pin and no other" (seed: u64) {
  drawn = crowded_sheet(seed)
  for word in words_in(painted(drawn), number_style) {
    expect word.pins_nearby(drawn) == [word.text]
  }
}

test "a row of parts has all its text in the export, and none of it is on other text or a part" {
  drawn = ladder(["10k", "47k", "1M", "2k2"], each(1..=5), is_upright: each(false, true))
  texts = lay_out(drawn)
  expect texts.size == 8

  var cells = Set<(Int, Int)>()
  for caption in texts {
    start = 2 * caption.at.x + caption.shift()
    for column in start..start + caption.text.size {
      expect not cells.has((column, caption.at.y))
      cells.add((column, caption.at.y))
    }

    expect not drawn.parts.sections.any(
      section => section.footprint().body.overlaps(caption.room())
    )
  }
}

test "a caption moves out of a wire's way" {
  expect screen_after("ares\r\rv100k\rjhhhwLl\r").contains("100k")
}
