// The points, wires and small drawings that many tests begin with.
import ../geometry { Point, SheetId }
import ../wiring { Wire }

pub fn point(x: Int, y: Int, sheet: SheetId = 1) -> Point { Point { sheet, x, y } }

pub fn wire(x1: Int, y1: Int, x2: Int, y2: Int, sheet: SheetId = 1) -> Wire {
  Wire.between(point(x1, y1, sheet), point(x2, y2, sheet))
}

pub const origin = point(0, 0)
