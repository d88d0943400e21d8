// Wires, and the form that they're kept in.
//
// A wire connects only its two ends. A *knot* is a point where a wire ends, or where there's a pin
// or a label. In tidy wiring no wire runs past a knot, so whatever touches a wire meets one of its
// ends. Two wires that cross have no knot there, and so they have nothing in common.
import ./geometry { Direction, Point, Rect }

pub data Wire { from: Point, to: Point }
  where from.sheet == to.sheet and (from.x == to.x or from.y == to.y) and from < to,
    "has to run straight right or straight down, on one sheet"

pub fn Wire.between(a: Point, b: Point) -> Wire {
  if a < b { Wire { from: a, to: b } } else { Wire { from: b, to: a } }
}

// Returns the wires that lead from each of these corners to the next.
pub fn wires_along(corners: [Point]) -> List<Wire> {
  var wires = List<Wire>()
  for i in 1..corners.size { wires.push(Wire.between(corners[i - 1], corners[i])) }
  wires
}

pub fn Wire.is_level(self) -> Bool { @from.y == @to.y }

pub fn Wire.length(self) -> Int { @to.x - @from.x + @to.y - @from.y }

pub fn Wire.extent(self) -> Rect { Rect { low: @from, high: @to } }

pub fn Wire.ends_at(self, point: Point) -> Bool { point == @from or point == @to }

pub fn Wire.passes(self, point: Point) -> Bool { @extent().has(point) and not @ends_at(point) }

pub fn Wire.includes(self, other: Wire) -> Bool {
  @extent().has(other.from) and @extent().has(other.to)
}

// Whether this wire has the stretch from a point to the next one in that direction.
pub fn Wire.leaves(self, point: Point, direction: Direction) -> Bool {
  @extent().has(point) and @extent().has(point.step(direction))
}

// Sorts points row by row if `is_level`, and otherwise column by column.
fn position(point: Point, is_level: Bool) -> (Int, Int, Int) {
  if is_level { (point.sheet, point.y, point.x) } else { (point.sheet, point.x, point.y) }
}

pub spec fn has_end_at(wires: [Wire], point: Point) -> Bool {
  any wire in wires { wire.from == point or wire.to == point }
}

pub spec fn lies_on(point: Point, wire: Wire) -> Bool {
  point.sheet == wire.from.sheet
    and wire.from.x <= point.x <= wire.to.x
    and wire.from.y <= point.y <= wire.to.y
}

pub spec fn runs_past(wire: Wire, point: Point) -> Bool {
  lies_on(point, wire) and point != wire.from and point != wire.to
}

// The line from a point to the next one on its right if `is_level`, and otherwise to the one below.
pub data Stretch { start: Point, is_level: Bool }

pub spec fn has_stretch(wire: Wire, stretch: Stretch) -> Bool {
  wire.is_level() == stretch.is_level and lies_on(stretch.start, wire) and stretch.start != wire.to
}

pub spec fn covers(wires: [Wire], stretch: Stretch) -> Bool {
  any wire in wires { has_stretch(wire, stretch) }
}

pub spec fn has_same_lines(a: [Wire], b: [Wire]) -> Bool {
  every stretch: Stretch { covers(a, stretch) == covers(b, stretch) }
}

// Whether a level wire and an upright one both run past this point.
pub spec fn cross_at(wires: [Wire], point: Point) -> Bool {
  (any wire in wires { wire.is_level() and runs_past(wire, point) })
    and (any wire in wires { not wire.is_level() and runs_past(wire, point) })
}

pub spec fn is_passed(wires: [Wire], point: Point) -> Bool {
  any wire in wires { runs_past(wire, point) }
}

// No wire runs past a knot. `terminals` are the points that have a pin or a label.
pub spec fn is_tidy(wires: [Wire], terminals: Set<Point>) -> Bool {
  every point: Point {
    if is_passed(wires, point) { not terminals.has(point) and not has_end_at(wires, point) }
  }
}

spec fn all_end_in(wires: [Wire], points: Set<Point>) -> Bool {
  every wire in wires { points.has(wire.from) and points.has(wire.to) }
}

// Returns wires that cover the same stretches, each once. They're cut at every knot, and run on
// unbroken where nothing branches off. `terminals` are the points that have a pin or a label.
pub fn tidy(wires: [Wire], terminals: Set<Point>) -> List<Wire> {
  claim is_tidy(result, terminals)
  claim has_same_lines(result, wires)

  // Wires that merely crossed still do, and those that were joined don't come to cross.
  claim every point: Point {
    cross_at(result, point)
      == (cross_at(wires, point) and not has_end_at(wires, point) and not terminals.has(point))
  }

  // No new knot appears.
  claim every point: Point {
    if has_end_at(result, point) {
      has_end_at(wires, point) or (terminals.has(point) and is_passed(wires, point))
    }
  }

  pieces = lined_up(cut_at(wires, knots_of(wires, terminals)))
  merged = merge_straight_runs(pieces, terminals)
  prove every point: Point {
    if not has_end_at(wires, point) and not has_end_at(merged, point) {
      cross_at(merged, point) == cross_at(wires, point)
    }
  } by {
    lines_decide_crossings(merged, wires, point)
  }

  merged
}

// Where no wire ends, the lines alone say whether there's a crossing.
pub proof fn lines_decide_crossings(a: [Wire], b: [Wire], point: Point) {
  require has_same_lines(a, b), not has_end_at(a, point), not has_end_at(b, point)

  claim cross_at(a, point) == cross_at(b, point)

  level = Stretch { start: point, is_level: true }
  upright = Stretch { start: point, is_level: false }
  prove cross_at(a, point) == (covers(a, level) and covers(a, upright))
  prove cross_at(b, point) == (covers(b, level) and covers(b, upright))
}

fn knots_of(wires: [Wire], terminals: Set<Point>) -> Set<Point> {
  claim all_end_in(wires, result)
  claim every terminal in terminals { result.has(terminal) }
  claim every knot in result { terminals.has(knot) or has_end_at(wires, knot) }

  var knots = terminals
  for wire in wires {
    knots.add(wire.from)
    knots.add(wire.to)
  }

  knots
}

pub fn cut_at(wires: [Wire], knots: Set<Point>) -> List<Wire> {
  claim has_same_lines(result, wires)
  claim every knot in knots { not is_passed(result, knot) }
  claim every point: Point {
    has_end_at(result, point)
      == (has_end_at(wires, point) or (knots.has(point) and is_passed(wires, point)))
  }

  by_row = in_order(knots, true)
  by_column = in_order(knots, false)
  var pieces = List<Wire>()
  for done, wire in wires {
    invariant every point: Point {
      has_end_at(pieces, point)
        == (has_end_at(wires[..done], point)
          or (knots.has(point) and is_passed(wires[..done], point)))
    }

    pieces.append(pieces_of(wire, if wire.is_level() { by_row[..] } else { by_column[..] }))
  }

  pieces
}

spec fn is_in_order(points: [Point], is_level: Bool) -> Bool {
  every i in 0..points.size {
    every j in 0..i {
      position(points[j], is_level) <= position(points[i], is_level)
    }
  }
}

fn in_order(points: Set<Point>, is_level: Bool) -> List<Point> {
  claim is_in_order(result, is_level)
  claim every point: Point { result.has(point) == points.has(point) }

  points.keys().sorted_by(point => position(point, is_level))
}

// Cuts a wire at each of these stops that it passes.
fn pieces_of(wire: Wire, stops: [Point]) -> List<Wire> {
  proved require is_in_order(stops, wire.is_level())

  claim every stretch: Stretch { covers(result, stretch) == has_stretch(wire, stretch) }
  claim every stop in stops { not is_passed(result, stop) }
  claim every point: Point {
    has_end_at(result, point)
      == (wire.ends_at(point) or (stops.has(point) and runs_past(wire, point)))
  }

  passed = stops_along(wire, stops)
  var pieces = List<Wire>(), from = wire.from
  for done, stop in passed {
    invariant from == if done == 0 { wire.from } else { passed[done - 1] }

    // The pieces so far cover the wire as far as `from`.
    invariant every stretch: Stretch {
      covers(pieces, stretch) == (has_stretch(wire, stretch) and stretch.start < from)
    }

    invariant every point in stops { not is_passed(pieces, point) }
    invariant every point: Point {
      (has_end_at(pieces, point) or point == from)
        == (point == wire.from or passed[..done].has(point))
    }

    pieces.push(Wire { from, to: stop })
    from = stop
  }

  pieces.push(Wire { from, to: wire.to })
  pieces
}

// Returns the stops that a wire passes, by a binary search for the first.
fn stops_along(wire: Wire, stops: [Point]) -> [Point] {
  proved require is_in_order(stops, wire.is_level())

  claim is_in_order(result, wire.is_level())
  claim every point: Point {
    result.has(point) == (stops.has(point) and runs_past(wire, point))
  }

  is_level = wire.is_level()
  first = stops.partition_point(stop => position(stop, is_level) <= position(wire.from, is_level))
  var end = first
  while end < stops.size and wire.passes(stops[end]) { end += 1 }

  stops[first..end]
}

pub spec fn end_count(wires: [Wire], point: Point) -> Int {
  wires.count(wire => wire.from == point or wire.to == point)
}

// Returns how many wires end at each point.
pub fn end_counts(wires: [Wire]) -> Map<Point, Int> {
  claim every point: Point { (result.get(point) else 0) == end_count(wires, point) }

  var counts = Map<Point, Int>()
  for wire in wires {
    counts.increment(wire.from)
    counts.increment(wire.to)
  }

  counts
}

// Puts the pieces of each straight line next to each other, in order.
fn lined_up(take pieces: List<Wire>) -> List<Wire> {
  claim every wire in result { (old pieces).has(wire) }
  claim every wire in old pieces { result.has(wire) }

  pieces.sort_by(piece => (piece.is_level(), position(piece.from, piece.is_level())))
  pieces.dedup()
  pieces
}

// Joins each piece to the one before it, if it carries straight on and nothing else is there.
fn merge_straight_runs(pieces: [Wire], terminals: Set<Point>) -> List<Wire> {
  proved require is_tidy(pieces, terminals)

  claim is_tidy(result, terminals)
  claim has_same_lines(result, pieces)
  claim every point: Point {
    if has_end_at(result, point) { has_end_at(pieces, point) }
  }

  claim every point: Point {
    if cross_at(result, point) { not has_end_at(pieces, point) }
  }

  counts = end_counts(pieces)
  var merged = List<Wire>()
  for done, piece in pieces {
    invariant done == 0
      or (merged.size > 0
        and merged[merged.size - 1].to == pieces[done - 1].to
        and merged[merged.size - 1].is_level() == pieces[done - 1].is_level())
    invariant merged.size <= done
    invariant every stretch: Stretch { covers(merged, stretch) == covers(pieces[..done], stretch) }
    invariant every point: Point { end_count(merged, point) <= end_count(pieces[..done], point) }

    // A run passes a point only once both of the pieces that ended there are part of it.
    invariant every point: Point {
      if is_passed(merged, point) {
        not terminals.has(point)
          and end_count(merged, point) == 0
          and end_count(pieces[done..], point) == 0
      }
    }

    is_plain = counts.get(piece.from) == 2 and not terminals.has(piece.from)
    if is_plain
        and merged.last() is some(run)
        and run.to == piece.from
        and run.is_level() == piece.is_level() {
      merged[merged.size - 1].to = piece.to
    } else {
      merged.push(piece)
    }
  }

  merged
}

// Makes the four wires that meet at a point into two that cross there, if there are four.
pub fn uncrossed(wires: [Wire], point: Point) -> List<Wire>? {
  proved require is_tidy(wires, Set())

  claim if result is some(parted) { has_same_lines(parted, wires) and cross_at(parted, point) }
  claim if result is some(parted) {
    every other: Point {
      has_end_at(parted, other) == (has_end_at(wires, other) and other != point)
    }
  }

  [a, b] = wires.filter(wire => wire.is_level() and wire.ends_at(point)) else return none
  [c, d] = wires.filter(wire => not wire.is_level() and wire.ends_at(point)) else return none
  var kept = wires.filter(wire => not wire.ends_at(point))
  kept.push(Wire.between(a.other_end(point), b.other_end(point)))
  kept.push(Wire.between(c.other_end(point), d.other_end(point)))
  kept
}

pub fn Wire.other_end(self, end: Point) -> Point {
  if end == @from { @to } else { @from }
}
