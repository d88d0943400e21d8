// The grid that everything is drawn on. Its squares are square, x grows to the right, and y grows
// downward.

// Tells one sheet from the others, for as long as that sheet exists.
pub type SheetId = Int

pub data Point is Ordered { sheet: SheetId, x: Int, y: Int }

pub table Direction | dx: Int | dy: Int {
  left              | -1      | 0
  right             | 1       | 0
  up                | 0       | -1
  down              | 0       | 1
}

pub fn Point.plus(self, dx: Int, dy: Int) -> Point {
  Point { sheet: @sheet, x: @x + dx, y: @y + dy }
}

pub fn Point.step(self, direction: Direction, steps: Int = 1) -> Point {
  @plus(direction.dx * steps, direction.dy * steps)
}
