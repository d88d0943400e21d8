// Moves a part and takes its wires along. `propose` does its best, and then a check that's proved
// decides whether the result may stand.
import ./design { Design, Label, Refusal }
import ./geometry { Orientation, Point }
import ./nets { Net, Node }
import ./parts { Part, PartPin }
import ./router { Field }
import ./wiring { Wire }

// Returns the design with one part at a new place, or fails with a Refusal.
pub fn dragged(before: Design, index: Size, at: Point, orientation: Orientation) -> Design {
  require index < before.parts.all.size

  claim if succeeds {
    moves_one_part(before, result, index, Part { ..before.parts.all[index], at, orientation })
  }

  claim if succeeds {
    has_same_connections(before, before.pins(), result, result.pins())
  }

  part = before.parts.all[index]
  if part.at == at and part.orientation == orientation { return before }
  after = propose(before, index, Part { ..part, at, orientation })
  if not keeps_connections(before, after) { fail Refusal.changes_connections }
  after
}

// The part is where it was put. No other part changes, and nor does a label, except that one on
// the part's pin may move.
spec fn moves_one_part(before: Design, after: Design, index: Size, moved: Part) -> Bool {
  index < before.parts.all.size
    and after.parts.all == before.parts.all.with_item_at(index, moved)
    and carries_labels(before.parts.all[index], before.labels, after.labels)
    and after.sheets == before.sheets
    and after.own_symbols == before.own_symbols
}

spec fn carries_labels(part: Part, before: [Label], after: [Label]) -> Bool {
  after.size == before.size and every i, label in before {
    after[i].name == label.name
      and after[i].is_rail == label.is_rail
      and (after[i].at == label.at or part.has_pin_at(label.at))
  }
}

// Both have the same pins, and each pin is connected to the same pins and labels in both.
spec fn has_same_connections(
  before: Design,
  old_pins: [PartPin],
  after: Design,
  new_pins: [PartPin],
) -> Bool {
  new_pins.size == old_pins.size and every i, pin in old_pins {
    new_pins[i].part == pin.part
      and new_pins[i].name == pin.name
      and (every j, other in old_pins {
        after.connects(:point(new_pins[i].at), :point(new_pins[j].at))
          == before.connects(:point(pin.at), :point(other.at))
      })
      and (every label in before.labels {
        after.connects(:point(new_pins[i].at), :name(label.name))
          == before.connects(:point(pin.at), :name(label.name))
      })
  }
}

fn keeps_connections(before: Design, after: Design) -> Bool {
  claim if result {
    has_same_connections(before, before.pins(), after, after.pins())
  }

  (old_pins, new_pins) = (before.pins(), after.pins())
  if new_pins.size != old_pins.size { return false }
  (old_nets, new_nets) = (before.nets(), after.nets())
  var pairing = Pairing {}
  for i, pin in old_pins {
    invariant every j in 0..i {
      new_pins[j].part == old_pins[j].part
        and new_pins[j].name == old_pins[j].name
        and pairing.has(old_nets.at_point(old_pins[j].at), new_nets.at_point(new_pins[j].at))
    }

    if new_pins[i].part != pin.part or new_pins[i].name != pin.name { return false }
    if not pairing.add(old_nets.at_point(pin.at), new_nets.at_point(new_pins[i].at)) {
      return false
    }
  }

  for done, label in before.labels {
    invariant every j, pin in old_pins {
      pairing.has(old_nets.at_point(pin.at), new_nets.at_point(new_pins[j].at))
    }

    invariant every seen in before.labels[..done] {
      pairing.has(old_nets.at(:name(seen.name)), new_nets.at(:name(seen.name)))
    }

    name: Node = :name(label.name)
    if not pairing.add(old_nets.at(name), new_nets.at(name)) { return false }
  }

  true
}

// Matches nets from before a move with nets from after it, one to one.
type Pairing { forward: Map<Net, Net> = Map(), backward: Map<Net, Net> = Map() }

spec fn Pairing.has(self, was: Net, now: Net) -> Bool {
  @forward.get(was) == now and @backward.get(now) == was
}

// Returns false if either net is already paired with another, as when one was split or two were
// joined.
fn Pairing.add(edit self, was: Net, now: Net) -> Bool {
  if not @forward.has(was) { @forward[was] = now }
  if not @backward.has(now) { @backward[now] = was }
  @forward[was] == now and @backward[now] == was
}

// A connection that has to be drawn again, from a pin's new place to a point that stays.
data Lead { pin: Point, anchor: Point }

fn propose(before: Design, index: Size, moved: Part) -> Design {
  proved require index < before.parts.all.size and moved.name == before.parts.all[index].name

  claim if succeeds { moves_one_part(before, result, index, moved) }

  old_pins = before.parts.all[index].pins().map(pin => pin.at)
  new_pins = moved.pins().map(pin => pin.at)
  destinations = Map.of(List.filled_by(old_pins.size, i => i), i => (old_pins[i], new_pins[i]))
  terminals = before.terminals()
  pin_places = before.pins().map(pin => pin.at)

  var wires = before.wires, labels = before.labels, leads = List<Lead>()
  for from, to in destinations {
    invariant carries_labels(before.parts.all[index], before.labels, labels)

    // Where two parts meet at their pins, the other one keeps what's there.
    if pin_places.count(place => place == from) > 1 {
      leads.push(Lead { pin: to, anchor: from })
      continue
    }

    if before.label_at(from) is some(label) { labels[label].at = to }
    while lift_wire(edit wires, from) is some(end) {
      is_corner = not terminals.has(end) and before.arms_at(end).size == 2
      anchor = if is_corner { lift_wire(edit wires, end) else end } else { end }
      is_carried = pin_places.count(place => place == anchor) == 1
      leads.push(Lead {
        pin: to,
        anchor: if is_carried { destinations.get(anchor) else anchor } else { anchor },
      })
    }
  }

  var after = before
  after.relocate(index, moved, wires, labels)
  after.add_wires(
    route_all(after, leads) else route_all(after, leads.reversed()) else fail Refusal.no_route
  )

  // A route that ends partway along a wire can leave the rest of that wire going nowhere.
  for lead in leads {
    invariant moves_one_part(before, after, index, moved)

    is_stub = before.arms_at(lead.anchor).size > 1 and after.arms_at(lead.anchor).size == 1
    if is_stub and not after.terminals().has(lead.anchor) {
      after.erase_wire(after.wire_at(lead.anchor) else panic("a stub is a wire"))
    }
  }

  after
}

// Takes away a wire that ends at this point, and returns its other end.
fn lift_wire(edit wires: List<Wire>, end: Point) -> Point? {
  wires.remove(try wires.find_where(wire => wire.ends_at(end))).other_end(end)
}

// Routes the leads in turn, each around those before it.
fn route_all(drawn: Design, leads: [Lead]) -> List<Wire>? {
  var field = Field {
    bodies: drawn.parts.all.map(part => part.footprint().body),
    wires: drawn.wires,
    terminals: drawn.terminals().keys() + leads.map(lead => lead.anchor),
  }

  for lead in leads {
    field.wires.append(try router.route(field, lead.pin, lead.anchor))
  }

  field.wires.split_off(drawn.wires.size)
}
