// The points, wires and small drawings that many tests begin with.
import ../design { Design }
import ../drag
import ../file_format
import ../geometry { Orientation, Point, SheetId }
import ../lists
import ../parts { Section }
import ../snapshot { Snapshot }
import ../symbols { Letter, Stock, Symbol }
import ../warnings
import ../wiring { Wire }

pub fn point(x: Int, y: Int, sheet: SheetId = 1) -> Point { Point { sheet, x, y } }

pub fn wire(x1: Int, y1: Int, x2: Int, y2: Int, sheet: SheetId = 1) -> Wire {
  Wire.between(point(x1, y1, sheet), point(x2, y2, sheet))
}

pub const origin = point(0, 0)

// The example, which was drawn with the program itself.
pub const pedal_file: [u8] = embed "../../examples/pedal/schematic.json"

pub fn pedal_design() -> Design { file_format.decode(pedal_file) }

// The connection list that the pedal was drawn to have.
pub const pedal_connections = """
  +9V: C3.+ D3.K R2.1 R4.1
  GND: BT1.- C3.- D1.K D2.A D4.K J1.SLEEVE J2.SLEEVE R3.2 RV1.3
  OUT: J2.TIP RV1.2
  net1: BT1.+ D3.A
  net2: C1.1 J1.TIP
  net3: C1.2 Q1.B R1.1
  net4: C2.1 Q1.C R1.2 R2.2
  net5: C2.2 D1.A D2.K RV1.1
  net6: D4.A R4.2
  net7: Q1.E R3.1

  """

// R1 is at the origin, and R2 is ten squares to its right.
pub fn two_resistors() -> Design {
  var drawn = Design.new()
  for x in [0, 10] {
    drawn.place_new_part(Section.new(:stock(:resistor), point(x, 0)))
  }

  drawn
}

// Draws a wire through these corners of the first sheet.
pub fn draw(edit drawn: Design, corners: [(Int, Int)]) {
  drawn.add_wires(wiring.wires_along(corners.map(((x, y)) => point(x, y))))
}

pub fn stock_sections() -> List<(Stock, Letter?)> {
  Stock.all.flat_map(stock => Symbol.stock(stock).letters_to_place().map(letter => (stock, letter)))
}

// A test that calls this runs once for each of the eight.
pub fn any_orientation() -> Orientation {
  Orientation {
    swaps_axes: each(false, true),
    flips_x: each(false, true),
    flips_y: each(false, true),
  }
}

pub fn warnings_of(drawn: Design) -> List<Text> { warnings.find(drawn).map(warning => "{warning}") }

pub fn connections_of(drawn: Design) -> Text { lists.connection_list(Snapshot.of(drawn).value) }

// Returns the design as it would be once it had been saved and opened again.
pub fn reopened(drawn: Design) -> Design { file_format.decode(file_format.encode(drawn)) }

// Drags the design's first section, without turning it.
pub fn shifted(drawn: Design, dx: Int, dy: Int) -> Design {
  section = drawn.parts.sections[0]
  drag.dragged(drawn, 0, section.at.plus(dx, dy), section.orientation)
}

pub fn joins(drawn: Design, a: Point, b: Point) -> Bool {
  found = drawn.nets()
  found.at(:point(a)) == found.at(:point(b))
}
