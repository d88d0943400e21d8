// The grid that everything is drawn on. Its squares are square, x grows to the right, and y grows
// downward.

// Tells one sheet from the others, for as long as that sheet exists.
pub type SheetId = Int where 1 <= it <= 1_000_000_000

pub data Point is Ordered { sheet: SheetId, x: Int, y: Int }

// How far a sheet reaches in each direction. It's there only so that arithmetic can't overflow.
const sheet_reach = 1_000_000_000

pub fn Point.is_on_paper(self) -> Bool {
  -sheet_reach <= @x <= sheet_reach and -sheet_reach <= @y <= sheet_reach
}

pub table Direction | dx: Int | dy: Int {
  left              | -1      | 0
  right             | 1       | 0
  up                | 0       | -1
  down              | 0       | 1
}

pub table Direction.opposite(self) -> Direction {
  :left  => :right
  :right => :left
  :up    => :down
  :down  => :up
}

pub fn Point.plus(self, dx: Int, dy: Int) -> Point {
  Point { sheet: @sheet, x: @x + dx, y: @y + dy }
}

pub fn Point.step(self, direction: Direction, steps: Int = 1) -> Point {
  @plus(direction.dx * steps, direction.dy * steps)
}

// The points from the top left corner, `low`, to the bottom right one, `high`, with both included.
pub data Rect { low: Point, high: Point }

pub fn Rect.between(a: Point, b: Point) -> Rect {
  Rect {
    low: Point { sheet: a.sheet, x: min(a.x, b.x), y: min(a.y, b.y) },
    high: Point { sheet: a.sheet, x: max(a.x, b.x), y: max(a.y, b.y) },
  }
}

pub fn Rect.overlaps(self, other: Rect) -> Bool {
  @low.sheet == other.low.sheet
    and @low.x <= other.high.x
    and other.low.x <= @high.x
    and @low.y <= other.high.y
    and other.low.y <= @high.y
}

pub fn Rect.has(self, point: Point) -> Bool { @overlaps(Rect { low: point, high: point }) }

pub fn Rect.grown(self, margin: Int) -> Rect {
  Rect { low: @low.plus(-margin, -margin), high: @high.plus(margin, margin) }
}

// Returns the smallest rectangle that has both of these, which are on one sheet.
pub fn Rect.around(self, other: Rect) -> Rect {
  Rect { low: Rect.between(@low, other.low).low, high: Rect.between(@high, other.high).high }
}

// Returns how many steps it takes to get from a point on the same sheet into this rectangle.
pub fn Rect.distance(self, point: Point) -> Int {
  (point.x - point.x.clamp(@low.x, @high.x)).abs()
    + (point.y - point.y.clamp(@low.y, @high.y)).abs()
}

pub fn Rect.center(self) -> Point { @low.plus((@high.x - @low.x) / 2, (@high.y - @low.y) / 2) }

// Returns the way from a point that's beside this rectangle into it.
pub fn Rect.direction_from(self, point: Point) -> Direction {
  if point.x < @low.x { return :right }
  if point.x > @high.x { return :left }
  if point.y < @low.y { :down } else { :up }
}

// One of the eight ways to turn and mirror a symbol. Its axes are swapped first, and then flipped.
pub data Orientation { swaps_axes: Bool = false, flips_x: Bool = false, flips_y: Bool = false }

pub fn Orientation.apply(self, dx: Int, dy: Int) -> (Int, Int) {
  (x, y) = if @swaps_axes { (dy, dx) } else { (dx, dy) }
  (if @flips_x { -x } else { x }, if @flips_y { -y } else { y })
}

// The reverse of `apply`.
pub fn Orientation.undo(self, dx: Int, dy: Int) -> (Int, Int) {
  (x, y) = (if @flips_x { -dx } else { dx }, if @flips_y { -dy } else { dy })
  if @swaps_axes { (y, x) } else { (x, y) }
}

// Returns the side of a symbol that this one becomes.
pub fn Orientation.side_for(self, side: Direction) -> Direction {
  Direction.all.first_where(each => (each.dx, each.dy) == @apply(side.dx, side.dy))
    else panic("a turned side is a side")
}

// Returns this orientation after a quarter turn clockwise.
pub fn Orientation.turned(self) -> Orientation {
  Orientation { swaps_axes: not @swaps_axes, flips_x: not @flips_y, flips_y: @flips_x }
}

// Returns this orientation with left and right exchanged.
pub fn Orientation.mirrored(self) -> Orientation { Orientation { ..self, flips_x: not @flips_x } }

test "a turn is clockwise, and a mirror exchanges left and right" (orientation: Orientation) {
  (x, y) = orientation.apply(2, 1)
  expect orientation.turned().apply(2, 1) == (-y, x)
  expect orientation.mirrored().apply(2, 1) == (-x, y)
}
