import ./symbols { Symbol }
import ./testing/samples { point, stock_sections }

test "a symbol's art fits its body, and has a lead at every pin" (orientation: Orientation) {
  for (stock, letter) in stock_sections() {
    footprint = Symbol.stock(stock).footprint(letter, point(0, 0), orientation)
    body = footprint.body
    rows = figure_art(stock.figure(letter), orientation).map(row => row.char_list())
    expect rows.size == body.high.y - body.low.y + 1
    expect rows.all(row => row.size == 2 * (body.high.x - body.low.x) + 3)
    for pin in footprint.pins {
      inside = pin.at.step(pin.inward)
      expect rows[inside.y - body.low.y][2 * (inside.x - body.low.x) + 1 - pin.inward.dx] != ' '
    }
  }
}

test "a diode points at its cathode whichever way it's turned" {
  once = Orientation {}.turned()
  expect figure_art(:diode, once) == [" │ ", " ▼ ", "─┬─"]
  expect figure_art(:diode, once.turned()) == ["──┤◀───"]
  expect figure_art(:diode, once.turned().turned()) == ["─┴─", " ▲ ", " │ "]
}
