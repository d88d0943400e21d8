import ./testing/samples { point, wire }

const open_field = Field { bodies: [], wires: [], terminals: [] }

test "in the open, a route is straight or has one corner, however long it is" {
  expect route(open_field, point(0, 0), point(0, 0)) == []
  expect route(open_field, point(0, 0), point(5, 0)) == [wire(0, 0, 5, 0)]
  expect route(open_field, point(0, 0), point(900_000_000, -900_000_000))?.size == 2
}

test "a route goes around a body, a pin or a wire's end, and straight across a wire" {
  (from, to) = (point(0, 0), point(40, 0))
  x = each(2, 20)
  body = Rect.between(point(x, -1), point(x + 2, 1))
  expect route(Field { ..open_field, bodies: [body] }, from, to)?.size == 3
  expect route(Field { ..open_field, terminals: [point(x, 0)] }, from, to)?.size == 3
  expect route(Field { ..open_field, wires: [wire(x, 0, x, 5)] }, from, to)?.size == 3
  expect route(Field { ..open_field, wires: [wire(x, -9, x, 9)] }, from, to) == [wire(0, 0, 40, 0)]
}

test "a route ends at the nearest place on its goal's wire" {
  field = Field { ..open_field, wires: [wire(0, 0, 9, 0)] }
  expect route(field, point(6, 4), point(1, 0)) == [wire(6, 0, 6, 4)]
}

test "there's no route from a point that's walled in" {
  walls = Direction.all.map(direction => point(0, 0).step(direction))
  expect route(Field { ..open_field, terminals: walls }, point(0, 0), point(5, 5)) is none
}
