// Finds a way for a wire between two places, which touches nothing else on the way. It may cross
// other wires at right angles.
import ./geometry { Direction, Point, Rect }
import ./wiring { Wire }

// A route turns only in the rows and columns that are this near one of its two ends. So a search
// costs no more when they're far apart.
const reach = 8

// How many squares longer a route may be to save a corner, or a crossing.
const corner_cost = 3
const crossing_cost = 4

// What's in the way. `terminals` are the other points that a wire would connect to by passing.
pub data Field { bodies: List<Rect>, wires: List<Wire>, terminals: List<Point> }

fn Field.within(self, area: Rect) -> Field {
  Field {
    bodies: @bodies.filter(body => body.overlaps(area)),
    wires: @wires.filter(wire => wire.extent().overlaps(area)),
    terminals: @terminals.filter(point => area.has(point)),
  }
}

fn Field.has_knot(self, point: Point) -> Bool {
  @terminals.has(point) or @wires.any(wire => wire.ends_at(point))
}

// Whether a new wire would hit a body, pass a knot or lie along another wire.
fn Field.blocks(self, stretch: Wire) -> Bool {
  @bodies.any(body => body.overlaps(stretch.extent()))
    or @terminals.any(point => stretch.passes(point))
    or @wires.any(wire => {
      stretch.passes(wire.from)
        or stretch.passes(wire.to)
        or (wire.is_level() == stretch.is_level()
          and wire.extent().has(stretch.from)
          and wire.extent().has(stretch.to))
    })
}

// One end of a route: a point, and the wires at that point, any of which will do as well.
data End { point: Point, wires: List<Wire> }

fn Field.end_at(self, point: Point) -> End {
  End { point, wires: @wires.filter(wire => wire.extent().has(point)) }
}

fn End.distance(self, from: Point) -> Int {
  to_point = Rect.between(@point, @point).distance(from)
  min(to_point, @wires.map(wire => wire.extent().distance(from)).min() else to_point)
}

// The columns and the rows in which a route may turn, each in order.
data Lanes { xs: List<Int>, ys: List<Int> }

fn lanes_near(a: Int, b: Int) -> List<Int> {
  Set.of([a, b].flat_map(center => List.filled_by(2 * reach + 1, i => center - reach + i)))
    .keys()
    .sorted()
}

fn Lanes.next(self, point: Point, direction: Direction) -> Point? {
  x = try @xs.get(@xs.partition_point(lane => lane < point.x) + direction.dx)
  y = try @ys.get(@ys.partition_point(lane => lane < point.y) + direction.dy)
  Point { ..point, x, y }
}

// A route so far. `corners` has its start and each turn, and `heading` is none at its start.
data Probe { corners: List<Point>, at: Point, heading: Direction?, cost: Int, estimate: Int }

fn is_better(a: Probe, b: Probe) -> Bool { (a.estimate, b.cost) < (b.estimate, a.cost) }

// Returns the cheapest wires that it finds to join two points on one sheet, by an A* search. They
// may begin or end on a wire that's already at one of those points.
pub fn route(whole: Field, from: Point, to: Point) -> List<Wire>? {
  field = whole.within(Rect.between(from, to).grown(reach))
  (start, goal) = (field.end_at(from), field.end_at(to))
  if goal.distance(from) == 0 or start.distance(to) == 0 { return [] }

  lanes = Lanes { xs: lanes_near(from.x, to.x), ys: lanes_near(from.y, to.y) }
  var open = Heap<Probe>(), seen = Set<(Point, Direction?)>()
  for x in lanes.xs {
    for y in lanes.ys {
      at = Point { ..from, x, y }
      if start.distance(at) > 0 { continue }
      open.push(
        Probe { corners: [], at, heading: none, cost: 0, estimate: goal.distance(at) },
        is_better,
      )
    }
  }

  while open.pop(is_better) is some(probe) {
    if seen.has((probe.at, probe.heading)) { continue }
    seen.add((probe.at, probe.heading))
    if probe.heading is not none {
      if goal.distance(probe.at) == 0 { return wiring.wires_along(probe.corners + [probe.at]) }
      if field.has_knot(probe.at) { continue }
    }

    for direction in Direction.all {
      next = lanes.next(probe.at, direction) else continue
      if probe.heading?.opposite() == direction or field.blocks(Wire.between(probe.at, next)) {
        continue
      }

      open.push(probe.extended(direction, next, field, goal), is_better)
    }
  }

  none
}

fn Probe.extended(self, direction: Direction, next: Point, field: Field, goal: End) -> Probe {
  var corners = @corners, cost = @cost + Rect.between(@at, @at).distance(next)
  if @heading != direction { corners.push(@at) }
  if @heading is some(heading) {
    if heading != direction { cost += corner_cost }
    if field.wires.any(wire => wire.passes(@at)) { cost += crossing_cost }
  }

  Probe { corners, at: next, heading: direction, cost, estimate: cost + goal.distance(next) }
}
