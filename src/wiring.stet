// Wires, and the form that they're kept in.
//
// A wire connects only its two ends. A *knot* is a point where a wire ends, or where there's a pin
// or a label. In tidy wiring no wire runs past a knot, so whatever touches a wire meets one of its
// ends. Two wires that cross have no knot there, and so they have nothing in common.
import ./geometry { Direction, Point, Rect }

pub data Wire { from: Point, to: Point }
  where from.sheet == to.sheet and (from.x == to.x or from.y == to.y) and from < to,
    "has to run straight right or straight down, on one sheet"

pub fn Wire.between(a: Point, b: Point) -> Wire {
  if a < b { Wire { from: a, to: b } } else { Wire { from: b, to: a } }
}

// Returns the wires that lead from each of these corners to the next.
pub fn wires_along(corners: [Point]) -> List<Wire> {
  var wires = List<Wire>()
  for i in 1..corners.size { wires.push(Wire.between(corners[i - 1], corners[i])) }
  wires
}

pub fn Wire.is_level(self) -> Bool { @from.y == @to.y }

pub fn Wire.extent(self) -> Rect { Rect { low: @from, high: @to } }

pub fn Wire.ends_at(self, point: Point) -> Bool { point == @from or point == @to }

pub fn Wire.passes(self, point: Point) -> Bool { @extent().has(point) and not @ends_at(point) }

// Whether this wire has the stretch from a point to the next one in that direction.
pub fn Wire.leaves(self, point: Point, direction: Direction) -> Bool {
  @extent().has(point) and @extent().has(point.step(direction))
}

// Sorts points row by row if `is_level`, and otherwise column by column.
fn position(point: Point, is_level: Bool) -> (Int, Int, Int) {
  if is_level { (point.sheet, point.y, point.x) } else { (point.sheet, point.x, point.y) }
}

pub spec fn has_end_at(wires: [Wire], point: Point) -> Bool {
  any wire in wires { wire.from == point or wire.to == point }
}

spec fn all_end_in(wires: [Wire], points: Set<Point>) -> Bool {
  every wire in wires { points.has(wire.from) and points.has(wire.to) }
}

// Returns wires that cover the same stretches, each once. They're cut at every knot, and run on
// unbroken where nothing branches off. `terminals` are the points that have a pin or a label.
pub fn tidy(wires: [Wire], terminals: Set<Point>) -> List<Wire> {
  // No new knot appears, so wires that merely crossed still do.
  claim every wire in result {
    (terminals.has(wire.from) or has_end_at(wires, wire.from))
      and (terminals.has(wire.to) or has_end_at(wires, wire.to))
  }

  merge_straight_runs(cut_at(wires, knots_of(wires, terminals)), terminals)
}

fn knots_of(wires: [Wire], terminals: Set<Point>) -> Set<Point> {
  claim all_end_in(wires, result)
  claim every knot in result { terminals.has(knot) or has_end_at(wires, knot) }

  var knots = terminals
  for wire in wires {
    knots.add(wire.from)
    knots.add(wire.to)
  }

  knots
}

pub fn cut_at(wires: [Wire], knots: Set<Point>) -> List<Wire> {
  claim if all_end_in(wires, knots) { all_end_in(result, knots) }

  by_row = knots.keys().sorted_by(knot => position(knot, true))
  by_column = knots.keys().sorted_by(knot => position(knot, false))
  var pieces = List<Wire>()
  for wire in wires {
    is_level = wire.is_level()
    stops = if is_level { by_row[..] } else { by_column[..] }
    first = stops.partition_point(stop => position(stop, is_level) <= position(wire.from, is_level))
    var from = wire.from
    for stop in stops[first..] {
      if not wire.passes(stop) { break }
      pieces.push(Wire { from, to: stop })
      from = stop
    }

    pieces.push(Wire { from, to: wire.to })
  }

  pieces
}

// Returns how many wires end at each point.
pub fn end_counts(wires: [Wire]) -> Map<Point, Int> {
  var counts = Map<Point, Int>()
  for wire in wires {
    counts.increment(wire.from)
    counts.increment(wire.to)
  }

  counts
}

fn merge_straight_runs(take pieces: List<Wire>, terminals: Set<Point>) -> List<Wire> {
  claim every wire in result {
    has_end_at(old pieces, wire.from) and has_end_at(old pieces, wire.to)
  }

  pieces.sort_by(piece => (piece.is_level(), position(piece.from, piece.is_level())))
  pieces.dedup()
  counts = end_counts(pieces)
  var merged = List<Wire>()
  for piece in pieces {
    is_plain = counts.get(piece.from) == 2 and not terminals.has(piece.from)
    if is_plain
        and merged.last() is some(run)
        and run.to == piece.from
        and run.is_level() == piece.is_level() {
      merged[merged.size - 1].to = piece.to
    } else {
      merged.push(piece)
    }
  }

  merged
}

// Makes the four wires that meet at a point into two that cross there, if there are four.
pub fn uncrossed(wires: [Wire], point: Point) -> List<Wire>? {
  [a, b] = wires.filter(wire => wire.is_level() and wire.ends_at(point)) else return none
  [c, d] = wires.filter(wire => not wire.is_level() and wire.ends_at(point)) else return none
  var kept = wires.filter(wire => not wire.ends_at(point))
  kept.push(Wire.between(a.other_end(point), b.other_end(point)))
  kept.push(Wire.between(c.other_end(point), d.other_end(point)))
  kept
}

pub fn Wire.other_end(self, end: Point) -> Point {
  if end == @from { @to } else { @from }
}
