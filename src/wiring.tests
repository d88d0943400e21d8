import ./testing/samples { point, wire }

test "wires that cross are left whole" {
  crossed = [wire(2, 0, 2, 4), wire(0, 2, 4, 2)]
  expect tidy(crossed, Set()) == crossed
}

test "a wire is cut where another ends on it, and at a terminal" {
  expect tidy([wire(0, 0, 6, 0), wire(2, 0, 2, 3)], Set.of([point(5, 0)]))
    == [wire(2, 0, 2, 3), wire(0, 0, 2, 0), wire(2, 0, 5, 0), wire(5, 0, 6, 0)]
}

test "wires that overlap or carry straight on become one" {
  expect tidy([wire(3, 0, 8, 0), wire(0, 0, 5, 0), wire(8, 0, 9, 0)], Set()) == [wire(0, 0, 9, 0)]
}

test "four wires that meet can be made to cross" {
  crossed = [wire(0, 2, 4, 2), wire(2, 0, 2, 4)]
  expect uncrossed(cut_at(crossed, Set.of([point(2, 2)])), point(2, 2)) == crossed
  expect uncrossed(crossed, point(2, 2)) is none
}

type Small = Int where 0 <= it <= 4
data Stroke { is_on_top_sheet: Bool, x: Small, y: Small, direction: Direction, length: Small }

// Returns each stretch between two neighboring points that a wire covers.
fn stretches(wires: [Wire]) -> List<Wire> {
  wires.flat_map(each => {
    direction: Direction = if each.is_level() { :right } else { :down }
    List.filled_by(each.to.x - each.from.x + each.to.y - each.from.y, i => {
      Wire { from: each.from.step(direction, i), to: each.from.step(direction, i + 1) }
    })
  })
}

test "tidy wiring covers each stretch once, and runs past no knot" (
  strokes: List<Stroke>,
  places: List<(Small, Small)>,
) {
  terminals = Set.of(places.map(((x, y)) => point(x, y)))
  wires = strokes.map(stroke => {
    from = Point { sheet: if stroke.is_on_top_sheet { 1 } else { 2 }, x: stroke.x, y: stroke.y }
    Wire.between(from, from.step(stroke.direction, stroke.length + 1))
  })

  tidied = tidy(wires, terminals)
  expect Set.of(stretches(tidied)) == Set.of(stretches(wires))
  expect stretches(tidied).size == Set.of(stretches(wires)).size
  knots = terminals.keys() + end_counts(tidied).keys()
  expect not tidied.any(each => knots.any(knot => each.passes(knot)))
  expect tidy(tidied, terminals) == tidied
}
