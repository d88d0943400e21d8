const origin = Point { sheet: 1, x: 0, y: 0 }

fn expect_pins_around_body(footprint: Footprint) {
  for pin in footprint.pins {
    expect not footprint.body.has(pin.at) and footprint.body.has(pin.at.step(pin.inward))
    expect footprint.pins.count(other => other.at == pin.at or other.name == pin.name) == 1
  }
}

test "every pin has its own name, and its own place beside the body" (orientation: Orientation) {
  for stock in Stock.all {
    expect_pins_around_body(stock.footprint(origin, orientation))
  }
}

test "a turned diode has its anode at the top" {
  pins = Stock.diode.footprint(origin, Orientation {}.turned()).pins
  expect pins[0] == Pin { name: "A", at: origin.plus(0, -2), inward: :down }
}
