// The symbols that come with the program.
//
// A new one needs a row in Stock. If it looks like no other, it needs a row in Figure too, and the
// compiler then asks for one in each of the tables that draw a figure, in art.stet and svg.stet.
part of symbols

// The list of symbols has these in this order, and saved files use the first column.
pub table Stock      | title: Str               | prefix: Str | makeup: Makeup {
  resistor           | "Resistor"               | "R"         | :whole(:resistor)
  capacitor          | "Capacitor"              | "C"         | :whole(:capacitor)
  electrolytic       | "Electrolytic capacitor" | "C"         | :whole(:electrolytic)
  potentiometer      | "Potentiometer"          | "RV"        | :whole(:potentiometer)
  inductor           | "Inductor"               | "L"         | :whole(:inductor)
  diode              | "Diode"                  | "D"         | :whole(:diode)
  led                | "LED"                    | "D"         | :whole(:led)
  npn                | "NPN transistor"         | "Q"         | :whole(:npn)
  pnp                | "PNP transistor"         | "Q"         | :whole(:pnp)
  jfet               | "N-channel JFET"         | "Q"         | :whole(:jfet)
  op_amp             | "Op amp"                 | "U"         | :whole(:op_amp)
  switch             | "SPDT switch"            | "SW"        | :whole(:switch)
  jack               | "Jack"                   | "J"         | :whole(:jack)
  battery            | "Battery"                | "BT"        | :whole(:battery)
  dual_op_amp        | "Dual op amp"            | "U"         | :split(dual_op_amp_sections)
  quad_op_amp        | "Quad op amp"            | "U"         | :split(quad_op_amp_sections)
  dpdt_switch        | "DPDT switch"            | "SW"        | :split(dpdt_switch_sections)
  three_pdt_switch   | "3PDT switch"            | "SW"        | :split(three_pdt_switch_sections)
  dual_potentiometer | "Dual potentiometer"     | "RV"        | :split(dual_potentiometer_sections)
}

// A symbol is placed as one figure, or else as sections from A onward.
pub type Makeup = whole(Figure) | split(Sections)

// Each section's figure, and the numbers on the package of that figure's pins, in their order.
pub type Sections = List<(Figure, Str)>

const dual_op_amp_sections: Sections = [
  (:amplifier, "2 3 1"),
  (:amplifier, "6 5 7"),
  (:op_amp_supply, "8 4"),
]

const quad_op_amp_sections: Sections = [
  (:amplifier, "2 3 1"),
  (:amplifier, "6 5 7"),
  (:amplifier, "9 10 8"),
  (:amplifier, "13 12 14"),
  (:op_amp_supply, "4 11"),
]

const dpdt_switch_sections: Sections = [(:switch, "2 1 3"), (:switch, "5 4 6")]
const three_pdt_switch_sections: Sections = dpdt_switch_sections + [(:switch, "8 7 9")]
const dual_potentiometer_sections: Sections = [(:potentiometer, "1 2 3"), (:potentiometer, "4 5 6")]

// What a section looks like. Its body is three squares wide, and reaches `half_height` squares
// above and below its center. Each pin has a name, and a place from the center before it's turned.
pub table Figure | half_height: Int | pins: List<(Str, Int, Int)> {
  resistor       | 0                | [("1", -2, 0), ("2", 2, 0)]
  capacitor      | 0                | [("1", -2, 0), ("2", 2, 0)]
  electrolytic   | 0                | [("+", -2, 0), ("-", 2, 0)]
  potentiometer  | 0                | [("1", -2, 0), ("2", 0, -1), ("3", 2, 0)]
  inductor       | 0                | [("1", -2, 0), ("2", 2, 0)]
  diode          | 0                | [("A", -2, 0), ("K", 2, 0)]
  led            | 0                | [("A", -2, 0), ("K", 2, 0)]
  npn            | 1                | [("B", -2, 0), ("C", 1, -2), ("E", 1, 2)]
  pnp            | 1                | [("B", -2, 0), ("C", 1, -2), ("E", 1, 2)]
  jfet           | 1                | [("G", -2, 0), ("D", 1, -2), ("S", 1, 2)]
  op_amp         | 1                | signal_pins + supply_pins
  amplifier      | 1                | signal_pins
  op_amp_supply  | 1                | supply_pins
  switch         | 1                | [("COM", -2, 0), ("A", 2, -1), ("B", 2, 1)]
  jack           | 1                | [("TIP", 2, -1), ("SLEEVE", 2, 1)]
  battery        | 0                | [("+", -2, 0), ("-", 2, 0)]
}

const signal_pins: List<(Str, Int, Int)> = [("IN-", -2, -1), ("IN+", -2, 1), ("OUT", 2, 0)]
const supply_pins: List<(Str, Int, Int)> = [("V+", 0, -2), ("V-", 0, 2)]

fn Stock.section_count(self) -> Size {
  if @makeup is :split(sections) { sections.size } else { 0 }
}

fn place_of(letter: Letter?) -> Size {
  place_in_alphabet(letter else panic("a split symbol's section has a letter"))
}

pub fn Stock.figure(self, letter: Letter?) -> Figure {
  match @makeup {
    :whole(figure) => figure
    :split(sections) => sections[place_of(letter)].0
  }
}

fn Stock.footprint(self, letter: Letter?, center: Point, orientation: Orientation) -> Footprint {
  match @makeup {
    :whole(figure) => figure.footprint(center, orientation, numbers: none)
    :split(sections) => {
      (figure, numbers) = sections[place_of(letter)]
      figure.footprint(center, orientation, numbers.words().list())
    }
  }
}

// The pins go by these numbers if there are any, and otherwise by their names.
fn Figure.footprint(self, center: Point, orientation: Orientation, numbers: [Str]?) -> Footprint {
  (reach_x, reach_y) = orientation.apply(1, @half_height)
  body = Rect.between(center.plus(-reach_x, -reach_y), center.plus(reach_x, reach_y))
  pins = List.filled_by(@pins.size, i => {
    (name, x, y) = @pins[i]
    (dx, dy) = orientation.apply(x, y)
    at = center.plus(dx, dy)
    Pin {
      name: if numbers is some(all) { all[i] } else { name },
      at,
      inward: body.direction_from(at),
    }
  })

  Footprint { body, pins }
}
