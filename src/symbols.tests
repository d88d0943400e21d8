import ./captions
import ./testing/samples { origin, stock_sections }

fn expect_pins_around_body(footprint: Footprint) {
  for pin in footprint.pins {
    expect not footprint.body.has(pin.at) and footprint.body.has(pin.at.step(pin.inward))
    expect footprint.pins.count(other => other.at == pin.at or other.name == pin.name) == 1
  }
}

test "every pin has its own name, and its own place beside the body" (orientation: Orientation) {
  for (stock, letter) in stock_sections() {
    expect_pins_around_body(stock.footprint(letter, origin, orientation))
  }
}

test "a stock section has just as many numbers as its figure has pins" {
  for stock in Stock.all {
    :split(sections) = stock.makeup else continue
    for (figure, numbers) in sections { expect numbers.words().count() == figure.pins.size }
  }
}

test "a turned diode has its anode at the top" {
  pins = Stock.diode.footprint(none, origin, Orientation {}.turned()).pins
  expect pins[0] == Pin { name: "A", at: origin.plus(0, -2), inward: :down }
}

test "a section has the single symbol's prefix, body and pins, with the package's numbers" (
  orientation: Orientation,
) {
  amplifiers = "IN-=2 IN+=3 OUT=1, IN-=6 IN+=5 OUT=7"
  poles = "COM=2 A=1 B=3, COM=5 A=4 B=6"
  for (stock, single, numbers) in [
    (Stock.dual_op_amp, Stock.op_amp, "{amplifiers}, V+=8 V-=4"),
    (:quad_op_amp, :op_amp, "{amplifiers}, IN-=9 IN+=10 OUT=8, IN-=13 IN+=12 OUT=14, V+=4 V-=11"),
    (:dpdt_switch, :switch, "{poles}"),
    (:three_pdt_switch, :switch, "{poles}, COM=8 A=7 B=9"),
    (:dual_potentiometer, :potentiometer, "1=1 2=2 3=3, 1=4 2=5 3=6"),
  ] {
    plain = single.footprint(none, origin, orientation)
    sections =
      Symbol.stock(stock).letters().map(letter => stock.footprint(letter, origin, orientation))
    expect stock.prefix == single.prefix and sections.all(section => section.body == plain.body)
    found = sections.map(
      section => section.pins
        .map(pin => {
          "{plain.pins.first_where(other => other.at == pin.at)?.name else "none"}={pin.name}"
        })
        .join(" ")
    )
    expect found.join(", ") == numbers
  }
}

type NameLength = Int where 0 <= it <= 7

fn own_symbol(pins: [(Direction, NameLength)]) -> OwnSymbol {
  named =
    List.filled_by(pins.size, i => OwnPin { name: "{i}{"X".repeat(pins[i].1)}", side: pins[i].0 })
  OwnSymbol { title: "Chip", prefix: "U", pins: named }
}

test "a box has room for every pin and its name" (
  pins: List<(Direction, NameLength)>,
  orientation: Orientation,
) {
  footprint = own_symbol(pins).footprint(none, origin, orientation)
  expect_pins_around_body(footprint)
  expect footprint.body.has(origin)

  var cells = Set<(Int, Int)>()
  for name in captions.pin_names(footprint) {
    start = 2 * name.at.x + name.shift()
    expect 2 * footprint.body.low.x < start and start + name.text.size <= 2 * footprint.body.high.x
    expect footprint.body.low.y < name.at.y < footprint.body.high.y
    expect not cells.has((start - 1, name.at.y))
      and not cells.has((start + name.text.size, name.at.y))
    for column in start..start + name.text.size {
      expect not cells.has((column, name.at.y))
      cells.add((column, name.at.y))
    }
  }
}

test "a quarter turn takes a box's left pins to the top, with the first on the right" {
  pins = own_symbol([(:left, 0), (:left, 0)]).footprint(none, origin, Orientation {}.turned()).pins
  expect pins.all(pin => pin.inward is :down) and pins[0].at.x > pins[1].at.x
}
