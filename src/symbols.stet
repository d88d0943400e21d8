// The symbols that can be placed, and the room that each takes on the grid.
import ./geometry { Direction, Orientation, Point, Rect }

// A body is three squares wide, and reaches `half_height` squares above and below its center.
pub table Stock | title: Str               | prefix: Str | half_height: Int {
  resistor      | "Resistor"               | "R"         | 0
  capacitor     | "Capacitor"              | "C"         | 0
  electrolytic  | "Electrolytic capacitor" | "C"         | 0
  potentiometer | "Potentiometer"          | "RV"        | 0
  inductor      | "Inductor"               | "L"         | 0
  diode         | "Diode"                  | "D"         | 0
  led           | "LED"                    | "D"         | 0
  npn           | "NPN transistor"         | "Q"         | 1
  pnp           | "PNP transistor"         | "Q"         | 1
  jfet          | "N-channel JFET"         | "Q"         | 1
  op_amp        | "Op amp"                 | "U"         | 1
  switch        | "SPDT switch"            | "SW"        | 1
  jack          | "Jack"                   | "J"         | 1
  battery       | "Battery"                | "BT"        | 0
}

// Each pin's name, and where it is from the center before the symbol is turned.
fn Stock.pins(self) -> List<(Str, Int, Int)> {
  match self {
    :resistor | :capacitor | :inductor => [("1", -2, 0), ("2", 2, 0)]
    :electrolytic | :battery => [("+", -2, 0), ("-", 2, 0)]
    :potentiometer => [("1", -2, 0), ("2", 0, -1), ("3", 2, 0)]
    :diode | :led => [("A", -2, 0), ("K", 2, 0)]
    :npn | :pnp => [("B", -2, 0), ("C", 1, -2), ("E", 1, 2)]
    :jfet => [("G", -2, 0), ("D", 1, -2), ("S", 1, 2)]
    :op_amp => [("IN-", -2, -1), ("IN+", -2, 1), ("OUT", 2, 0), ("V+", 0, -2), ("V-", 0, 2)]
    :switch => [("COM", -2, 0), ("A", 2, -1), ("B", 2, 1)]
    :jack => [("TIP", 2, -1), ("SLEEVE", 2, 1)]
  }
}

// A pin is one square outside its body, which lies in the direction `inward`.
pub data Pin { name: Text, at: Point, inward: Direction }

// A symbol's pins come in the same order wherever it is, and however it's turned.
pub data Footprint { body: Rect, pins: List<Pin> }

pub fn Stock.footprint(self, center: Point, orientation: Orientation) -> Footprint {
  (reach_x, reach_y) = orientation.apply(1, @half_height)
  body = Rect.between(center.plus(-reach_x, -reach_y), center.plus(reach_x, reach_y))
  pins = @pins().map(((name, x, y)) => {
    (dx, dy) = orientation.apply(x, y)
    at = center.plus(dx, dy)
    Pin { name, at, inward: body.direction_from(at) }
  })

  Footprint { body, pins }
}

pub fn Footprint.collides_with(self, other: Footprint) -> Bool {
  @body.overlaps(other.body)
    or @pins.any(pin => other.body.has(pin.at))
    or other.pins.any(pin => @body.has(pin.at))
}
