import ./captions

const origin = Point { sheet: 1, x: 0, y: 0 }

fn expect_pins_around_body(footprint: Footprint) {
  for pin in footprint.pins {
    expect not footprint.body.has(pin.at) and footprint.body.has(pin.at.step(pin.inward))
    expect footprint.pins.count(other => other.at == pin.at or other.name == pin.name) == 1
  }
}

test "every pin has its own name, and its own place beside the body" (orientation: Orientation) {
  for stock in Stock.all {
    expect_pins_around_body(stock.footprint(origin, orientation))
  }
}

test "a turned diode has its anode at the top" {
  pins = Stock.diode.footprint(origin, Orientation {}.turned()).pins
  expect pins[0] == Pin { name: "A", at: origin.plus(0, -2), inward: :down }
}

type NameLength = Int where 0 <= it <= 7

fn own_symbol(pins: [(Direction, NameLength)]) -> OwnSymbol {
  named =
    List.filled_by(pins.size, i => OwnPin { name: "{i}{"X".repeat(pins[i].1)}", side: pins[i].0 })
  OwnSymbol { title: "Chip", prefix: "U", pins: named }
}

test "a box has room for every pin and its name" (
  pins: List<(Direction, NameLength)>,
  orientation: Orientation,
) {
  footprint = own_symbol(pins).footprint(origin, orientation)
  expect_pins_around_body(footprint)
  expect footprint.body.has(origin)

  var cells = Set<(Int, Int)>()
  for name in captions.pin_names(footprint) {
    start = 2 * name.at.x + name.shift()
    expect 2 * footprint.body.low.x < start and start + name.text.size <= 2 * footprint.body.high.x
    expect footprint.body.low.y < name.at.y < footprint.body.high.y
    expect not cells.has((start - 1, name.at.y))
      and not cells.has((start + name.text.size, name.at.y))
    for column in start..start + name.text.size {
      expect not cells.has((column, name.at.y))
      cells.add((column, name.at.y))
    }
  }
}

test "a quarter turn takes a box's left pins to the top, with the first on the right" {
  pins = own_symbol([(:left, 0), (:left, 0)]).footprint(origin, Orientation {}.turned()).pins
  expect pins.all(pin => pin.inward is :down) and pins[0].at.x > pins[1].at.x
}
