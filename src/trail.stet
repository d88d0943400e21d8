// The path that the cursor has taken since the user began a wire.
import ./geometry { Direction, Point }
import ./wiring { Wire }

// Has where it began, each corner, and where it has got to.
pub type Trail { points: List<Point> }

pub fn Trail.new(start: Point) -> Trail { Trail { points: [start] } }

pub fn Trail.end(self) -> Point { @points.last() else panic("a trail keeps its start") }

pub fn Trail.wires(self) -> List<Wire> { wiring.wires_along(@points) }

// Goes one square further. A step back the way it came shortens the trail.
pub fn Trail.step(edit self, direction: Direction) {
  next = @end().step(direction)
  if @points.size > 1 {
    corner = @points[@points.size - 2]
    if corner.x == next.x or corner.y == next.y { @points.truncate(@points.size - 1) }
  }

  if next != @end() { @points.push(next) }
}

test "a trail keeps only its corners, and can be backed out of" {
  start = Point { sheet: 1, x: 0, y: 0 }
  var trail = Trail.new(start)
  for direction in [Direction.right, :right, :right, :left, :down] { trail.step(direction) }
  expect trail.points == [start, start.plus(2, 0), start.plus(2, 1)]
  for direction in [Direction.up, :left, :left] { trail.step(direction) }
  expect trail.points == [start]
}
