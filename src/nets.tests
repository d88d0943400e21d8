fn link(a: Str, b: Str) -> Link { Link { a: :name(a), b: :name(b) } }

test "links connect their nodes in any order, and nothing else" {
  nets = Nets.of([link("a", "b"), link("c", "d"), link("e", "f"), link("d", "b"), link("a", "a")])
  expect nets.at(:name("a")) == nets.at(:name("c"))
  expect nets.at(:name("a")) != nets.at(:name("e"))
  expect nets.at(:name("x")) != nets.at(:name("y"))
}
