// The check that decides whether a move may stand, be it a drag or a transfer. The wires and labels
// that those make aren't proved right, but this is.
import ./design { Design }
import ./geometry { Point }
import ./nets { Net, Nets, Node }
import ./parts { PartPin }
import ./refusals { Refusal }
import ./wiring { Wire, has_end_at, lies_on, runs_past }

// What every move of the section at `index` promises.
pub spec fn keeps_connections(before: Design, after: Design, index: Size) -> Bool {
  index < before.parts.sections.size and index < after.parts.sections.size and {
    moved_pins = before.parts.sections[index].pins() + after.parts.sections[index].pins()
    has_same_connections(before, before.pins(), after, after.pins(), moved_pins)
      and leaves_other_wires(before, after, moved_pins)
  }
}

// Refuses a move of the section at `index` unless it has kept the connections.
pub fn check(before: Design, after: Design, index: Size) {
  claim if succeeds { keeps_connections(before, after, index) }

  moved_pins = before.parts.sections[index].pins() + after.parts.sections[index].pins()
  if not passes(before, after, moved_pins) { fail Refusal.changes_connections }
}

// Whether the moved section touches no wire of this one's net. `moved_pins` has its pins both
// where they were and where they're put.
spec fn is_bystander(before: Design, moved_pins: [PartPin], wire: Wire) -> Bool {
  every other in before.wires {
    if any pin in moved_pins { lies_on(pin.at, other) } {
      not before.connects(:point(other.from), :point(wire.from))
    }
  }
}

// A wire of another net stays whole, so a new wire that crosses it isn't joined to it there.
spec fn leaves_other_wires(before: Design, after: Design, moved_pins: [PartPin]) -> Bool {
  every wire in before.wires {
    if is_bystander(before, moved_pins, wire) {
      after.wires.has(wire) and every point: Point {
        if runs_past(wire, point) { not has_end_at(after.wires, point) }
      }
    }
  }
}

// The names of labels, and the wires of other nets, mean the same after a move as before it.
spec fn is_fixed(before: Design, moved_pins: [PartPin], node: Node) -> Bool {
  match node {
    :name(name) => any label in before.labels { label.name == name }
    :point(at) => any wire in before.wires {
      wire.from == at and is_bystander(before, moved_pins, wire)
    }
  }
}

// Both have the same pins. Any two things that are pins, labels or wires of other nets are
// connected in both or in neither.
spec fn has_same_connections(
  before: Design,
  old_pins: [PartPin],
  after: Design,
  new_pins: [PartPin],
  moved_pins: [PartPin],
) -> Bool {
  new_pins.size == old_pins.size
    and (every i, pin in old_pins {
      new_pins[i].section == pin.section
        and new_pins[i].name == pin.name
        and (every j, other in old_pins {
          after.connects(:point(new_pins[i].at), :point(new_pins[j].at))
            == before.connects(:point(pin.at), :point(other.at))
        })
        and (every node: Node {
          if is_fixed(before, moved_pins, node) {
            after.connects(:point(new_pins[i].at), node) == before.connects(:point(pin.at), node)
          }
        })
    })
    and (every a: Node {
      every b: Node {
        if is_fixed(before, moved_pins, a) and is_fixed(before, moved_pins, b) {
          after.connects(a, b) == before.connects(a, b)
        }
      }
    })
}

fn passes(before: Design, after: Design, moved_pins: [PartPin]) -> Bool {
  claim if result {
    has_same_connections(before, before.pins(), after, after.pins(), moved_pins)
  }

  claim if result { leaves_other_wires(before, after, moved_pins) }

  (old_pins, new_pins) = (before.pins(), after.pins())
  if new_pins.size != old_pins.size { return false }
  (old_nets, new_nets) = (before.nets(), after.nets())
  others = bystanders(before, old_nets, moved_pins)
  kept = Set.of(after.wires)
  if not others.all(wire => kept.has(wire)) { return false }

  var pairing = Pairing {}
  for i, pin in old_pins {
    invariant every j in 0..i {
      new_pins[j].section == old_pins[j].section
        and new_pins[j].name == old_pins[j].name
        and pairing.has(old_nets.at_point(old_pins[j].at), new_nets.at_point(new_pins[j].at))
    }

    if new_pins[i].section != pin.section or new_pins[i].name != pin.name { return false }
    if not pairing.add(old_nets.at_point(pin.at), new_nets.at_point(new_pins[i].at)) {
      return false
    }
  }

  fixed =
    before.labels.map(label => Node.name(label.name)) + others.map(wire => Node.point(wire.from))
  prove every node: Node {
    if is_fixed(before, moved_pins, node) { fixed.has(node) }
  }

  for done, node in fixed {
    invariant every j, pin in old_pins {
      pairing.has(old_nets.at_point(pin.at), new_nets.at_point(new_pins[j].at))
    }

    invariant every seen in fixed[..done] { pairing.has(old_nets.at(seen), new_nets.at(seen)) }

    if not pairing.add(old_nets.at(node), new_nets.at(node)) { return false }
  }

  true
}

fn bystanders(before: Design, found: Nets, moved_pins: [PartPin]) -> List<Wire> {
  proved require every a: Node {
    every b: Node { (found.at(a) == found.at(b)) == before.connects(a, b) }
  }

  claim every wire in before.wires {
    if is_bystander(before, moved_pins, wire) { result.has(wire) }
  }

  touched = before.wires.filter(wire => moved_pins.any(pin => wire.extent().has(pin.at)))
  touched_nets = Set.of(touched.map(wire => found.at_point(wire.from)))
  before.wires.filter(wire => not touched_nets.has(found.at_point(wire.from)))
}

// Matches nets from before a move with nets from after it, one to one.
type Pairing { forward: Map<Net, Net> = Map(), backward: Map<Net, Net> = Map() }

spec fn Pairing.has(self, was: Net, now: Net) -> Bool {
  @forward.get(was) == now and @backward.get(now) == was
}

// Returns false if either net is already paired with another, as when one was split or two were
// joined.
fn Pairing.add(edit self, was: Net, now: Net) -> Bool {
  if not @forward.has(was) { @forward[was] = now }
  if not @backward.has(now) { @backward[now] = was }
  @forward[was] == now and @backward[now] == was
}
