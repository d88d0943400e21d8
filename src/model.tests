// Checks the editor's nets against a slow model, which follows the ink from square to square as a
// reader of the drawing would.
import ./design { Design, Label }
import ./drag
import ./file_format
import ./geometry { Direction, Orientation, Point }
import ./parts { Part }
import ./symbols { Stock }
import ./warnings
import ./wiring { Wire }

// A place that's been reached, and whether that was along the level line or the upright one.
data Visit { at: Point, is_level: Bool }

// `ink` has each way that a line leaves each point. Lines meet wherever they touch, but at
// `crossings`.
type Paper {
  ink: Set<(Point, Int, Int)> = Set(),
  crossings: Set<Point> = Set(),
  labels: Map<Point, Text> = Map(),
}

fn offset(at: Point, dx: Int, dy: Int) -> Point { Point { ..at, x: at.x + dx, y: at.y + dy } }

fn Paper.line_count(self, at: Point) -> Int {
  [(1, 0), (-1, 0), (0, 1), (0, -1)].count(((dx, dy)) => @ink.has((at, dx, dy)))
}

fn Paper.draw(edit self, from: Point, to: Point) {
  (dx, dy) = ((to.x - from.x).sign(), (to.y - from.y).sign())
  var at = from
  while at != to {
    next = offset(at, dx, dy)
    is_across = @line_count(next) == 2 and @ink.has((next, dy, dx)) and @ink.has((next, -dy, -dx))
    if is_across { @crossings.add(next) }
    @ink.extend([(at, dx, dy), (next, -dx, -dy)])
    at = next
  }

  @crossings.retain(crossing => crossing != from and crossing != to)
}

fn Paper.reached_from(self, start: Point) -> Set<Point> {
  var seen = Set<Visit>(), waiting: List<Visit> = [Visit { at: start, is_level: true }]
  while waiting.pop() is some(visit) {
    if seen.has(visit) { continue }
    seen.add(visit)
    if not @crossings.has(visit.at) {
      waiting.push(Visit { ..visit, is_level: not visit.is_level })
    }

    for sign in [1, -1] {
      (dx, dy) = if visit.is_level { (sign, 0) } else { (0, sign) }
      if @ink.has((visit.at, dx, dy)) {
        waiting.push(Visit { ..visit, at: offset(visit.at, dx, dy) })
      }
    }

    for at, name in @labels {
      if @labels.get(visit.at) == name { waiting.push(Visit { ..visit, at }) }
    }
  }

  Set.of(seen.map(visit => visit.at))
}

// Returns which of these points each of them is connected to.
fn Paper.connections(self, points: [Point]) -> List<List<Bool>> {
  points.map(from => {
    reached = @reached_from(from)
    points.map(to => reached.has(to))
  })
}

// The model doesn't say where a drag puts wires, so after one it starts from the new picture.
fn Paper.traced_from(drawn: Design) -> Paper {
  var paper = Paper { labels: Map.of(drawn.labels, label => (label.at, label.name)) }
  for wire in drawn.wires { paper.draw(wire.from, wire.to) }
  paper
}

type Coordinate = Int where 0 <= it <= 9
type Length = Int where 1 <= it <= 9
type Shift = Int where -4 <= it <= 4
type LabelName = a | b | c
data Spot { is_on_first_sheet: Bool, x: Coordinate, y: Coordinate }

type Step =
  | place(Stock, Spot, Orientation)
  | wire(Spot, Direction, Length)
  | wire_from_pin(u8, Direction, Length)
  | dot(u8)
  | label(Spot, LabelName, Bool)
  | erase(Spot)
  | drag(u8, Shift, Shift, Orientation)

fn Spot.point(self) -> Point {
  Point { sheet: if @is_on_first_sheet { 1 } else { 2 }, x: @x, y: @y }
}

fn pin_points(drawn: Design) -> List<Point> { drawn.pins().map(pin => pin.at) }

fn draw_on_both(edit drawn: Design, edit paper: Paper, from: Point, to: Point) {
  drawn.add_wires([Wire.between(from, to)])
  paper.draw(from, to)
}

fn take_step(edit drawn: Design, edit paper: Paper, step: Step) {
  match step {
    :place(stock, spot, orientation) =>
      drawn.place(Part { ..Part.new(:stock(stock), spot.point()), orientation })
    :wire(spot, direction, length) => {
      draw_on_both(edit drawn, edit paper, spot.point(), spot.point().step(direction, length))
    }
    :wire_from_pin(choice, direction, length) => {
      pins = pin_points(drawn)
      if pins.is_empty() { return }
      from = pins[choice % pins.size]
      draw_on_both(edit drawn, edit paper, from, from.step(direction, length))
    }
    :dot(choice) => {
      places = paper.ink.map(line => line.0).filter(at => paper.line_count(at) == 4)
      if places.is_empty() { return }
      at = places[choice % places.size]
      drawn.toggle_dot(at)
      if paper.crossings.has(at) {
        _ = paper.crossings.swap_remove(at)
      } else {
        paper.crossings.add(at)
      }
    }
    :label(spot, name, is_rail) => {
      drawn.put_label(Label { at: spot.point(), name: name.name.upper_ascii(), is_rail })
      paper.labels[spot.point()] = name.name.upper_ascii()
    }
    :erase(spot) => {
      drawn.erase(spot.point())
      crossings = paper.crossings
      paper = Paper.traced_from(drawn)
      expect paper.crossings == crossings.filter(at => paper.line_count(at) == 4)
    }
    :drag(choice, dx, dy, orientation) => {
      if drawn.parts.all.is_empty() { return }
      index = choice % drawn.parts.all.size
      target = offset(drawn.parts.all[index].at, dx, dy)
      before = paper.connections(pin_points(drawn))
      after = drag.dragged(drawn, index, target, orientation)
      paper = Paper.traced_from(after)
      expect paper.connections(pin_points(after)) == before
      expect after.parts.all[index] == Part { ..drawn.parts.all[index], at: target, orientation }
      drawn = after
    }
  }
}

fn expect_agreement(drawn: Design, paper: Paper) {
  found = drawn.nets()
  points = pin_points(drawn) + paper.labels.keys() + drawn.wires.map(wire => wire.from)
  expect points.map(a => points.map(b => found.at_point(a) == found.at_point(b)))
    == paper.connections(points)

  // Nothing is hidden under a part.
  for part in drawn.parts.all {
    body = part.footprint().body
    expect not paper.ink.any(line => body.has(line.0)) and not points.any(at => body.has(at))
  }

  warned = warnings.find(drawn)
  for pin in drawn.pins() {
    reached = paper.reached_from(pin.at)
    is_loose = pin_points(drawn).count(at => reached.has(at)) == 1
      and not drawn.labels.any(label => label.is_rail and reached.has(label.at))
    expect warned.has(:loose_pin(pin)) == is_loose
  }
}

fn play(steps: [Step]) {
  var drawn = Design.new(), paper = Paper {}
  drawn.add_sheet("Second")
  for step in steps {
    before = copy drawn
    take_step(edit drawn, edit paper, step) catch _ { expect drawn == before }
    expect_agreement(drawn, paper)
  }

  expect file_format.decode(file_format.encode(drawn)) == drawn
}

test "the nets are what a reader of the drawing would find" (steps: List<Step>) {
  set_time_limit(120s)
  play(steps.first_items(25))
}

// Generated steps are mostly refused on an empty sheet, so these begin on a busy one.
test "and they still are on a busy sheet" (steps: [Step; 8]) {
  set_time_limit(120s)
  var start: List<Step> = [
    :place(:npn, spot_at(2, 2), Orientation {}),
    :place(:resistor, spot_at(7, 7), Orientation {}),
  ]
  start.extend([
    :wire(spot_at(3, 4), :right, 6),
    :wire(spot_at(5, 0), :down, 7),
    :wire(spot_at(0, 2), :down, 7),
  ])
  start.extend([:wire(spot_at(9, 1), :down, 6), :wire(spot_at(3, 0), :right, 4)])
  play(start + steps)
}

fn spot_at(x: Coordinate, y: Coordinate) -> Spot { Spot { is_on_first_sheet: true, x, y } }
