import random
import ./app { App }
import ./geometry { Orientation }
import ./symbols { Stock }
import ./testing/bench { Bench, clear_line, screen_after, two_diodes }
import ./testing/paper { Paper }
import ./testing/random_drawings { random_name, random_orientation, random_step }
import ./testing/samples { connections_of, pedal_design, point, reopened, warnings_of, wire }
import ./testing/steps { LabelName, Spot, Step, play, spot_at, take_step }

fn Design.rail(edit self, name: Str, at: Point) { @put_label(Label { at, name, is_rail: true }) }

test "a pin is loose until it reaches another pin, even on a rail" {
  var drawn = Design.new()
  drawn.place_new_part(Section.new(:stock(:resistor), point(0, 0)))
  drawn.add_wires([wire(2, 0, 5, 0)])
  drawn.put_label(Label { at: point(5, 0), name: "OUT" })
  expect warnings_of(drawn) == ["Pin R1.1 is loose.", "Pin R1.2 is loose."]

  drawn.rail("GND", point(-2, 0))
  drawn.place_new_part(Section.new(:stock(:diode), point(0, 0, sheet: 2)))
  drawn.put_label(Label { at: point(2, 0, sheet: 2), name: "OUT" })
  expect warnings_of(drawn) == ["Pin D1.A is loose.", "Pin R1.1 is loose."]

  drawn.rail("GND", point(-2, 0, sheet: 2))
  expect warnings_of(drawn).is_empty()
}

test "a pin that's marked as unused gets no warning" {
  var drawn = Design.new()
  drawn.place_new_part(Section.new(:stock(:resistor), point(0, 0)))
  drawn.toggle_unused(point(2, 0))
  expect warnings_of(drawn) == ["Pin R1.1 is loose."]
  drawn.toggle_unused(point(2, 0))
  expect warnings_of(drawn).size == 2
}

test "rails are joined through a label on another sheet, but not through a part" {
  var drawn = Design.new()
  drawn.place_new_part(Section.new(:stock(:resistor), point(0, 0)))
  drawn.add_wires([wire(2, 0, 5, 0)])
  drawn.rail("GND", point(-2, 0))
  drawn.rail("+9V", point(4, 0))
  drawn.put_label(Label { at: point(5, 0), name: "VCC" })
  expect warnings_of(drawn) == ["Pin R1.1 is loose.", "Pin R1.2 is loose."]

  drawn.add_wires([wire(0, 0, 9, 0, sheet: 2)])
  drawn.put_label(Label { at: point(0, 0, sheet: 2), name: "VCC" })
  for x, name in ["GND", "GND", "VB"] { drawn.rail(name, point(x + 1, 0, sheet: 2)) }
  expect warnings_of(drawn)
    == ["The supply rails GND and +9V are joined.", "The supply rails GND and VB are joined."]
}

test "missing sections come after marked pins and before loose ones, and lead to the first letter" {
  var drawn = Design.new()
  quad = Section.new(:stock(:quad_op_amp), point(0, 0))
  drawn.place_new_part(Section { ..quad, letter: 'E' })
  drawn.place_section(Section { ..quad, letter: 'C', at: point(10, 0) })
  drawn.place_new_part(Section.new(:stock(:resistor), point(14, 0)))
  drawn.toggle_unused(point(16, 0))
  drawn.rail("VB", point(16, 0))
  drawn.rail("VB", point(0, 2))
  expect warnings_of(drawn) == [
    "Pin R1.2 is marked as unused, but is connected.",
    "Section U1A isn't placed.",
    "Section U1B isn't placed.",
    "Section U1D isn't placed.",
    "Pin U1.9 is loose.",
    "Pin U1.10 is loose.",
    "Pin U1.4 is loose.",
  ]
  expect find(drawn)[1..4].all(warning => warning.place() == point(10, 0))
}

// Draws a wire from 0,0 to 6,0, and types these keys at its ends. The cursor is left at 0,0.
fn wire_between(left: Str, right: Str) -> Bench {
  var bench = Bench.new()
  bench.press("wLl\r{right}Hh{left}")
  bench
}

test "a plain label that's GND or a voltage counts as a rail" {
  name = each("+9V", "9V", "-12V", "4.5V", "3V3", "+1234567890.25V05")
  bench = wire_between("t{name}\r", each("g", "tGND\r"))
  expect bench.warnings() == ["The supply rails GND and {name} are joined."]
}

test "a plain label with any other name doesn't count as a rail" {
  name = each("GND", "VCC", "AGND", "9VREF", "V5", "+9", "GND2", "٩V", "９V")
  expect wire_between("t{name}\r", "g").warnings().is_empty()
}

test "a rail that's made a plain label keeps its warning, and is saved as a plain one" {
  var bench = wire_between("p+9V\r", "g")
  expect bench.press("t\r").text().contains("! GND joined to +9V")
  saved = reopened(bench.drawn())
  expect saved.labels[1] == Label { at: point(0, 0), name: "+9V", is_rail: false }
}

test "a shorted battery gets a warning that leads to its + pin, even if that's marked" {
  var bench = Bench.with_pedal()
  pedal = bench.drawn()
  bench.press("2")
  bench.press_at(-16, -2, "gL1")
  expect bench.warnings() == ["Battery BT1 is shorted."]
  expect bench.connections().filter(line => line.starts_with("Warning"))
    == ["Warning: Battery BT1 is shorted."]

  listed = bench.press("!").text()
  expect listed.lines()[0].ends_with("! BT1 is shorted")
    and listed.contains("Battery BT1 is shorted.")
  bench.press("\r")
  expect bench.cursor() == point(-16, -2, sheet: 2)
  bench.press("x")
  expect bench.warnings()
    == ["Battery BT1 is shorted.", "Pin BT1.+ is marked as unused, but is connected."]

  expect bench.press("uu").text().contains("No warnings") and bench.drawn() == pedal
}

test "a symbol of my own is never a shorted battery, whatever it's called" {
  var bench = Bench.new()
  bench.press("s\rBattery\t{clear_line}BT\t+\t-\r\r")
  for pin in bench.drawn().pins() { bench.press_at(pin.at.x, pin.at.y, "g") }
  expect bench.connections() == ["GND: BT1.+ BT1.-"]
}

// Random edits seldom bring marked pins together.
test "a cross comes and goes where three pins meet, whichever of them were marked before" {
  var drawn = Design.new(), paper = Paper {}
  for (x, y, swaps_axes) in [(5, 5, false), (1, 5, false), (3, 7, true)] {
    drawn.place_new_part(Section {
      ..Section.new(:stock(:resistor), spot_at(x, y).point()),
      orientation: Orientation { swaps_axes },
      unused_pins: each("", "1", "2", "1 2").words().map(name => "{name}"),
    })
  }

  for _ in 0..2 { take_step(edit drawn, edit paper, :mark_unused(0)) }
}

test "three rails that are joined, on two sheets, are all named" {
  elsewhere = Spot { is_on_first_sheet: false, x: 0, y: 0 }
  steps: List<Step> = [
    :wire(spot_at(0, 0), :right, 5),
    :label(spot_at(0, 0), :a, true),
    :label(spot_at(5, 0), :numbered, false),
    :wire(elsewhere, :down, 5),
    :label(elsewhere, :numbered, true),
    :label(Spot { ..elsewhere, y: 3 }, :ground, true),
  ]
  expect play(steps) == steps
}

test "any two labels are warned of just if both are supplies, on one sheet or through another" {
  elsewhere = Spot { is_on_first_sheet: false, x: 0, y: 0 }
  var steps: List<Step> = [
    :wire(spot_at(0, 0), :right, 5),
    :label(spot_at(0, 0), each(LabelName.all), each(false, true)),
  ]
  var far_end = spot_at(5, 0)
  if each(false, true) {
    steps.extend([
      :label(far_end, :numbered, false),
      :wire(elsewhere, :down, 5),
      :label(elsewhere, :numbered, false),
    ])
    far_end = Spot { ..elsewhere, y: 5 }
  }

  steps.push(:label(far_end, each(LabelName.all), each(false, true)))
  expect play(steps) == steps
}

// Random edits seldom short a battery. These have three, and a capacitor whose pins are + and -
// too.
test "a battery is warned of just while its pins are joined, by whatever means" (seed: u64) {
  set_time_limit(120s)
  var rng = random.new(seed), steps = List<Step>()
  for i, stock in [Stock.battery, Stock.electrolytic, Stock.battery, Stock.battery] {
    spot = Spot { is_on_first_sheet: i < 3, x: 8 - 2 * i, y: 3 * i }
    steps.push(:place(stock, spot, random_orientation(edit rng)))
  }

  for _ in 0..8 {
    steps.push(:label_pin(u8(rng.below(8)), random_name(edit rng), rng.chance(0.5)))
    steps.push(random_step(edit rng))
  }

  play(steps)
}

test "loose pins are counted, listed and visited, and can be marked as unused" {
  expect screen_after("!").contains("No pin is loose")
  expect screen_after("adio\r\r").contains("! 2 loose pins")
  visited = "adio\r\r+\r!\x1b[B\r"
  expect screen_after(visited).contains("Net: D1.K")
  expect screen_after("{visited}x").contains("○───▶├──×")
  expect screen_after("{visited}xhhhhg").contains("! 1 loose pin")
  expect screen_after("{visited}xhhhhgx").contains("No warnings")
}

test "joined rails show while the wire that joins them is still being drawn" {
  expect screen_after("gLp+9v\rwH").contains("! GND joined to +9V")
  expect screen_after("gLp+9v\rwHl").contains("No warnings")
}

test "the warnings are listed worst first, and the top line counts only loose pins as loose" {
  var bench = Bench.new()
  bench.press("ares\r\rcllll\rhhxJgLp+9v\rwH\rJabat\r\rhhgllllg")
  var contents = bench.drawn().contents()
  contents.labels.push(Label { at: contents.sections[1].at, name: "HIDDEN" })
  bench.screen.app = App.new(Design.of(contents))

  // The keys mend the fault that each warning leads to.
  for (summary, first, key) in [
    ("! GND joined to +9V", "The supply rails GND and +9V are joined.", "d"),
    ("! BT1 is shorted", "Battery BT1 is shorted.", "dlld"),
    ("! Something is under R2", "Something is under R2.", "d"),
    ("! Unused pin R1.2 is connected", "Pin R1.2 is marked as unused, but is connected.", "x"),
    ("! 2 loose pins", "Pin R1.1 is loose.", "x"),
  ] {
    screen = bench.press("!").text()
    expect screen.lines()[0].ends_with(summary) and screen.contains(first)
    bench.press("\r{key}")
  }
}

test "a pin's unused mark can be taken off where it meets another pin" {
  met = "{two_diodes}hhxllmHh\rhh"
  expect screen_after(met).contains("├──×───▶")
  expect not screen_after("{met}x").contains("×")
}

const above_r2 = point(-2, -11)

fn with_misspelled_rail() -> Design {
  var pedal = pedal_design()
  pedal.put_label(Label { at: above_r2, name: "9V", is_rail: true })
  pedal
}

test "a misspelled rail leaves its pin loose, until that's marked as unused" {
  var pedal = with_misspelled_rail()
  expect warnings_of(pedal) == ["Pin R2.1 is loose."]
  pedal.toggle_unused(above_r2)
  expect warnings_of(pedal).is_empty() and connections_of(pedal).contains("\n9V: R2.1\n")
}

test "a wired pin that's marked as unused gets a warning, and keeps its net" {
  left_of_c1 = point(-15, 0)
  var pedal = with_misspelled_rail()
  pedal.toggle_unused(left_of_c1)
  expect warnings_of(pedal)
    == ["Pin C1.1 is marked as unused, but is connected.", "Pin R2.1 is loose."]
  for line in ["9V: R2.1", "net2: C1.1 J1.TIP"] {
    expect connections_of(pedal).contains("\n{line}\n")
  }

  for pin in [left_of_c1, above_r2] { pedal.toggle_unused(pin) }
  expect warnings_of(pedal).is_empty()
}
