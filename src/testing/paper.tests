// The slow model of a drawing. It follows the ink from square to square, as a reader would.
import ../design { Design }
import ../geometry { Point }

// A place that's been reached, and whether that was along the level line or the upright one.
pub data Visit { at: Point, is_level: Bool }

// `ink` has each way that a line leaves each point. Lines meet wherever they touch, but at
// `crossings`.
pub data Paper {
  ink: Set<(Point, Int, Int)> = Set(),
  crossings: Set<Point> = Set(),
  labels: Map<Point, Text> = Map(),
}

pub fn offset(at: Point, dx: Int, dy: Int) -> Point { Point { ..at, x: at.x + dx, y: at.y + dy } }

pub const ways: List<(Int, Int)> = [(1, 0), (-1, 0), (0, 1), (0, -1)]

pub fn Paper.line_count(self, at: Point) -> Int { ways.count(((dx, dy)) => @ink.has((at, dx, dy))) }

pub fn Paper.draw(edit self, from: Point, to: Point) {
  (dx, dy) = ((to.x - from.x).sign(), (to.y - from.y).sign())
  var at = from
  while at != to {
    next = offset(at, dx, dy)
    is_across = @line_count(next) == 2 and @ink.has((next, dy, dx)) and @ink.has((next, -dy, -dx))
    if is_across { @crossings.add(next) }
    @ink.extend([(at, dx, dy), (next, -dx, -dy)])
    at = next
  }

  @crossings.retain(crossing => crossing != from and crossing != to)
}

pub fn Paper.rub_out(edit self, from: Point, to: Point) {
  var line = Paper {}
  line.draw(from, to)
  @ink = @ink.difference(line.ink)
  @crossings = @crossings.filter(at => @line_count(at) == 4)
}

// From a crossing, this follows the level line if `is_level`, and otherwise the upright one.
pub fn Paper.visits_from(self, start: Point, is_level: Bool = true) -> Set<Visit> {
  var seen = Set<Visit>(), waiting: List<Visit> = [Visit { at: start, is_level }]
  while waiting.pop() is some(visit) {
    if seen.has(visit) { continue }
    seen.add(visit)
    if not @crossings.has(visit.at) {
      waiting.push(Visit { ..visit, is_level: not visit.is_level })
    }

    for sign in [1, -1] {
      (dx, dy) = if visit.is_level { (sign, 0) } else { (0, sign) }
      if @ink.has((visit.at, dx, dy)) {
        waiting.push(Visit { ..visit, at: offset(visit.at, dx, dy) })
      }
    }

    for at, name in @labels {
      if @labels.get(visit.at) == name { waiting.push(Visit { ..visit, at }) }
    }
  }

  seen
}

pub fn Paper.reached_from(self, start: Point) -> Set<Point> {
  Set.of(@visits_from(start).map(visit => visit.at))
}

// Returns which of these points each of them is connected to.
pub fn Paper.connections(self, points: [Point]) -> List<List<Bool>> {
  points.map(from => {
    reached = @reached_from(from)
    points.map(to => reached.has(to))
  })
}

// The model doesn't say where a drag puts wires, so after one it starts from the new picture.
pub fn Paper.traced_from(drawn: Design) -> Paper {
  var paper = Paper { labels: Map.of(drawn.labels, label => (label.at, label.name)) }
  for wire in drawn.wires { paper.draw(wire.from, wire.to) }
  paper
}

// Returns the lines that leave the points which were visited.
pub fn Paper.ink_on(self, visits: Set<Visit>) -> Set<(Point, Int, Int)> {
  @ink.filter(((at, dx, _)) => visits.has(Visit { at, is_level: dx != 0 }))
}

pub fn pin_points(drawn: Design) -> List<Point> { drawn.pins().map(pin => pin.at) }

pub fn terminal_points(drawn: Design) -> List<Point> {
  pin_points(drawn) + drawn.labels.map(label => label.at)
}

// The names of the labels and of the pins on a net, each in the order of its text.
pub data Listing is Ordered { labels: List<Text>, pins: List<Text> }

// Reads what's on each side of the colon in a line such as "GND = VB: C1.2 R1.1".
pub fn Listing.read(title: Str, pins: Str) -> Listing {
  // A word with small letters, such as "net1", isn't a label.
  labels = title.words().filter(word => word != "=" and word == word.upper_ascii())
  Listing {
    labels: labels.map(word => "{word}").sorted(),
    pins: pins.words().map(word => "{word}").sorted(),
  }
}

pub fn Paper.listing(self, drawn: Design, start: Point) -> Listing {
  reached = @reached_from(start)
  names = @labels.filter((at, _) => reached.has(at)).values()
  pins = drawn.pins().filter(pin => reached.has(pin.at))
  Listing {
    labels: Set.of(names).keys().sorted(),
    pins: pins
      .map(pin => "{pin.section.part_name.prefix}{pin.section.part_name.number}.{pin.name}")
      .sorted(),
  }
}
