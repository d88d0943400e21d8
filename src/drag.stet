// Moves a section and takes its wires along. `propose` does its best, and then a check that's
// proved decides whether the result may stand.
import ./design { Design, Label, Refusal }
import ./geometry { Orientation, Point }
import ./nets { Net, Nets, Node }
import ./parts { Section, PartPin }
import ./router { Field }
import ./tags { Tag, are_tags_of, has_tag_to }
import ./wiring { Wire, has_end_at, lies_on, runs_past }

// Returns the design with one section at a new place on its sheet, or fails with a Refusal.
pub fn dragged(before: Design, index: Size, at: Point, orientation: Orientation) -> Design {
  require index < before.parts.sections.size

  claim if succeeds {
    moves_one_section(before, result, index, Section {
      ..before.parts.sections[index],
      at,
      orientation,
    })
  }

  claim if succeeds {
    dragged_pins = before.parts.sections[index].pins() + result.parts.sections[index].pins()
    has_same_connections(before, before.pins(), result, result.pins(), dragged_pins)
      and leaves_other_wires(before, result, dragged_pins)
  }

  section = before.parts.sections[index]
  if section.at == at and section.orientation == orientation { return before }
  moved = Section { ..section, at, orientation }
  own_tags = tags.find(before, section)
  attempt(before, index, moved, own_tags) catch refusal {
    if own_tags.is_empty() { fail refusal }
    attempt(before, index, moved, carried: [])
  }
}

// Takes these tags along. Any others have their wires redrawn, and their labels stay.
fn attempt(before: Design, index: Size, moved: Section, carried: [Tag]) -> Design {
  proved require index < before.parts.sections.size
    and is_moved(before.parts.sections[index], moved)
  proved require are_tags_of(before, before.parts.sections[index], carried)

  claim if succeeds { moves_one_section(before, result, index, moved) }
  claim if succeeds {
    dragged_pins = before.parts.sections[index].pins() + result.parts.sections[index].pins()
    has_same_connections(before, before.pins(), result, result.pins(), dragged_pins)
      and leaves_other_wires(before, result, dragged_pins)
  }

  after = propose(before, index, moved, carried)
  if not keeps_connections(
    before,
    after,
    before.parts.sections[index].pins() + after.parts.sections[index].pins(),
  ) {
    fail Refusal.changes_connections
  }

  after
}

// The section is where it was put. No other section changes, and nor does a label, except that one
// on the section's pin or on one of its tags may move.
spec fn moves_one_section(before: Design, after: Design, index: Size, moved: Section) -> Bool {
  index < before.parts.sections.size
    and after.parts.sections == before.parts.sections.with_item_at(index, moved)
    and carries_labels(before, before.parts.sections[index], after.labels)
    and after.sheets == before.sheets
    and after.own_symbols == before.own_symbols
}

pub spec fn is_moved(section: Section, moved: Section) -> Bool {
  moved == Section { ..section, at: moved.at, orientation: moved.orientation }
}

spec fn carries_labels(before: Design, section: Section, after: [Label]) -> Bool {
  after.size == before.labels.size and every i, label in before.labels {
    after[i].name == label.name
      and after[i].is_rail == label.is_rail
      and (after[i].at == label.at
        or section.has_pin_at(label.at)
        or has_tag_to(before, section, label.at))
  }
}

// Whether the dragged section touches no wire of this one's net. `dragged_pins` has its pins both
// where they were and where they're put.
spec fn is_bystander(before: Design, dragged_pins: [PartPin], wire: Wire) -> Bool {
  every other in before.wires {
    if any pin in dragged_pins { lies_on(pin.at, other) } {
      not before.connects(:point(other.from), :point(wire.from))
    }
  }
}

// A wire of another net stays whole, so a new wire that crosses it isn't joined to it there.
pub spec fn leaves_other_wires(before: Design, after: Design, dragged_pins: [PartPin]) -> Bool {
  every wire in before.wires {
    if is_bystander(before, dragged_pins, wire) {
      after.wires.has(wire) and every point: Point {
        if runs_past(wire, point) { not has_end_at(after.wires, point) }
      }
    }
  }
}

// The names of labels, and the wires of other nets, mean the same after a drag as before it.
spec fn is_fixed(before: Design, dragged_pins: [PartPin], node: Node) -> Bool {
  match node {
    :name(name) => any label in before.labels { label.name == name }
    :point(at) => any wire in before.wires {
      wire.from == at and is_bystander(before, dragged_pins, wire)
    }
  }
}

// Both have the same pins. Any two things that are pins, labels or wires of other nets are
// connected in both or in neither.
pub spec fn has_same_connections(
  before: Design,
  old_pins: [PartPin],
  after: Design,
  new_pins: [PartPin],
  dragged_pins: [PartPin],
) -> Bool {
  new_pins.size == old_pins.size
    and (every i, pin in old_pins {
      new_pins[i].section == pin.section
        and new_pins[i].name == pin.name
        and (every j, other in old_pins {
          after.connects(:point(new_pins[i].at), :point(new_pins[j].at))
            == before.connects(:point(pin.at), :point(other.at))
        })
        and (every node: Node {
          if is_fixed(before, dragged_pins, node) {
            after.connects(:point(new_pins[i].at), node) == before.connects(:point(pin.at), node)
          }
        })
    })
    and (every a: Node {
      every b: Node {
        if is_fixed(before, dragged_pins, a) and is_fixed(before, dragged_pins, b) {
          after.connects(a, b) == before.connects(a, b)
        }
      }
    })
}

pub fn keeps_connections(before: Design, after: Design, dragged_pins: [PartPin]) -> Bool {
  claim if result {
    has_same_connections(before, before.pins(), after, after.pins(), dragged_pins)
  }

  claim if result { leaves_other_wires(before, after, dragged_pins) }

  (old_pins, new_pins) = (before.pins(), after.pins())
  if new_pins.size != old_pins.size { return false }
  (old_nets, new_nets) = (before.nets(), after.nets())
  others = bystanders(before, old_nets, dragged_pins)
  kept = Set.of(after.wires)
  if not others.all(wire => kept.has(wire)) { return false }

  var pairing = Pairing {}
  for i, pin in old_pins {
    invariant every j in 0..i {
      new_pins[j].section == old_pins[j].section
        and new_pins[j].name == old_pins[j].name
        and pairing.has(old_nets.at_point(old_pins[j].at), new_nets.at_point(new_pins[j].at))
    }

    if new_pins[i].section != pin.section or new_pins[i].name != pin.name { return false }
    if not pairing.add(old_nets.at_point(pin.at), new_nets.at_point(new_pins[i].at)) {
      return false
    }
  }

  fixed =
    before.labels.map(label => Node.name(label.name)) + others.map(wire => Node.point(wire.from))
  prove every node: Node {
    if is_fixed(before, dragged_pins, node) { fixed.has(node) }
  }

  for done, node in fixed {
    invariant every j, pin in old_pins {
      pairing.has(old_nets.at_point(pin.at), new_nets.at_point(new_pins[j].at))
    }

    invariant every seen in fixed[..done] { pairing.has(old_nets.at(seen), new_nets.at(seen)) }

    if not pairing.add(old_nets.at(node), new_nets.at(node)) { return false }
  }

  true
}

fn bystanders(before: Design, found: Nets, dragged_pins: [PartPin]) -> List<Wire> {
  proved require every a: Node {
    every b: Node { (found.at(a) == found.at(b)) == before.connects(a, b) }
  }

  claim every wire in before.wires {
    if is_bystander(before, dragged_pins, wire) { result.has(wire) }
  }

  touched = before.wires.filter(wire => dragged_pins.any(pin => wire.extent().has(pin.at)))
  touched_nets = Set.of(touched.map(wire => found.at_point(wire.from)))
  before.wires.filter(wire => not touched_nets.has(found.at_point(wire.from)))
}

// Matches nets from before a move with nets from after it, one to one.
type Pairing { forward: Map<Net, Net> = Map(), backward: Map<Net, Net> = Map() }

spec fn Pairing.has(self, was: Net, now: Net) -> Bool {
  @forward.get(was) == now and @backward.get(now) == was
}

// Returns false if either net is already paired with another, as when one was split or two were
// joined.
fn Pairing.add(edit self, was: Net, now: Net) -> Bool {
  if not @forward.has(was) { @forward[was] = now }
  if not @backward.has(now) { @backward[now] = was }
  @forward[was] == now and @backward[now] == was
}

// A connection that has to be drawn again, from a pin's new place to a point that stays.
data Lead { pin: Point, anchor: Point }

fn propose(before: Design, index: Size, moved: Section, carried: [Tag]) -> Design {
  proved require index < before.parts.sections.size
    and is_moved(before.parts.sections[index], moved)
  proved require are_tags_of(before, before.parts.sections[index], carried)

  claim if succeeds { moves_one_section(before, result, index, moved) }

  old_pins = before.parts.sections[index].pins().map(pin => pin.at)
  new_pins = moved.pins().map(pin => pin.at)
  destinations = Map.of(List.filled_by(old_pins.size, i => i), i => (old_pins[i], new_pins[i]))
  terminals = before.terminals()
  pin_places = before.pins().map(pin => pin.at)

  var wires = before.wires, labels = before.labels, leads = List<Lead>(), new_tags = List<Tag>()
  for tag in carried {
    new_tag = tag.carried(
      destinations[tag.pin],
      before.parts.sections[index].orientation,
      moved.orientation,
    )
    _ = lift_wire(edit wires, tag.pin)
    labels[before.label_at(tag.label) else panic("a tag has a label")].at = new_tag.label
    new_tags.push(new_tag)
  }

  for from, to in destinations {
    invariant carries_labels(before, before.parts.sections[index], labels)

    // Where two sections meet at their pins, the other one keeps what's there.
    if pin_places.count(place => place == from) > 1 {
      leads.push(Lead { pin: to, anchor: from })
      continue
    }

    if before.label_at(from) is some(label) { labels[label].at = to }
    while lift_wire(edit wires, from) is some(end) {
      is_corner = not terminals.has(end) and before.arms_at(end).size == 2
      anchor = if is_corner { lift_wire(edit wires, end) else end } else { end }
      is_carried = pin_places.count(place => place == anchor) == 1
      leads.push(Lead {
        pin: to,
        anchor: if is_carried { destinations.get(anchor) else anchor } else { anchor },
      })
    }
  }

  if new_tags.any(tag => tag.swallows_any(wires)) { fail Refusal.on_a_wire }

  var after = before
  after.relocate(index, moved, wires, labels)
  if not new_tags.is_empty() { after.add_wires(new_tags.map(tag => tag.wire())) }
  after.add_wires(
    route_all(after, leads) else route_all(after, leads.reversed()) else fail Refusal.no_route
  )

  // A route that ends partway along a wire can leave the rest of that wire going nowhere.
  for lead in leads {
    is_stub = before.arms_at(lead.anchor).size > 1 and after.arms_at(lead.anchor).size == 1
    if is_stub and not after.terminals().has(lead.anchor) {
      after.erase_wire(after.wire_at(lead.anchor) else panic("a stub is a wire"))
    }
  }

  if not new_tags.is_empty() { tags.check(after, moved, new_tags) }
  after
}

// Takes away a wire that ends at this point, and returns its other end.
fn lift_wire(edit wires: List<Wire>, end: Point) -> Point? {
  wires.remove(try wires.find_where(wire => wire.ends_at(end))).other_end(end)
}

// Routes the leads in turn, each around those before it.
fn route_all(drawn: Design, leads: [Lead]) -> List<Wire>? {
  var field = Field {
    bodies: drawn.parts.sections.map(section => section.footprint().body),
    wires: drawn.wires,
    terminals: drawn.terminals().keys() + leads.map(lead => lead.anchor),
  }

  for lead in leads {
    field.wires.append(try router.route(field, lead.pin, lead.anchor))
  }

  field.wires.split_off(drawn.wires.size)
}
