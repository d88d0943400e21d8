// What a design connects to what, and the proofs that this is just what the drawing shows.
part of design

pub fn Design.nets(self) -> Nets {
  claim every a: Node {
    every b: Node { (result.at(a) == result.at(b)) == @connects(a, b) }
  }

  wired = @wires.map(wire => Link { a: :point(wire.from), b: :point(wire.to) })
  labeled = @labels.map(label => Link { a: :point(label.at), b: :name(label.name) })
  Nets.of(wired + labeled)
}

// Whether a chain of wires and matching labels leads from one node to the other. A wire counts only
// at its two ends, and not where another crosses it.
pub spec fn Design.connects(self, from: Node, to: Node) -> Bool {
  opaque

  nets.has_chain(@links(), from, to)
}

spec fn Design.links(self) -> [Link] {
  @wires.map(wire => Link { a: :point(wire.from), b: :point(wire.to) })
    + @labels.map(label => Link { a: :point(label.at), b: :name(label.name) })
}

// Since the wires are tidy, counting only their ends gives the connections that the drawing shows.
// A pin or a label is connected to a wire that it touches anywhere along its length.
pub proof fn touching_connects(drawn: Design, wire: Wire, point: Point) {
  require drawn.wires.has(wire), lies_on(point, wire)
  require is_terminal(drawn.parts.sections, drawn.labels, point) or has_end_at(drawn.wires, point)

  claim drawn.connects(:point(point), :point(wire.from))

  nets.a_link_is_a_chain(drawn.links(), Link { a: :point(wire.from), b: :point(wire.to) })
  nets.a_node_reaches_itself(drawn.links(), :point(wire.from))
}

// Two wires that have a point in common are connected, unless it's a crossing.
pub proof fn meeting_connects(drawn: Design, a: Wire, b: Wire, point: Point) {
  require drawn.wires.has(a), drawn.wires.has(b), lies_on(point, a), lies_on(point, b)
  require not cross_at(drawn.wires, point)

  claim drawn.connects(:point(a.from), :point(b.from))

  // If neither ends at the point, they lie along each other from where the later one begins.
  knot = if has_end_at(drawn.wires, point) {
    point
  } else if a.from < b.from {
    b.from
  } else {
    a.from
  }

  touching_connects(drawn, a, knot)

  // The other wire touches that knot too, so a chain goes through it.
  touching_connects(drawn, b, knot)
  nets.chains_reverse(drawn.links(), :point(knot), :point(a.from))
  nets.chains_join(drawn.links(), :point(a.from), :point(knot), :point(b.from))
}

pub proof fn matching_labels_connect(drawn: Design, a: Label, b: Label) {
  require drawn.labels.has(a), drawn.labels.has(b), a.name == b.name

  claim drawn.connects(:point(a.at), :point(b.at))

  nets.a_link_is_a_chain(drawn.links(), Link { a: :point(a.at), b: :name(a.name) })
  nets.a_link_is_a_chain(drawn.links(), Link { a: :point(b.at), b: :name(b.name) })
  nets.chains_join(drawn.links(), :point(a.at), :name(a.name), :point(b.at))
}

// No chain goes through a crossing.
pub proof fn crossings_join_nothing(drawn: Design, point: Point, other: Node) {
  require cross_at(drawn.wires, point)

  claim drawn.connects(:point(point), other) == (other == :point(point))

  nets.no_chain_without_a_link(drawn.links(), :point(point), other)
}
