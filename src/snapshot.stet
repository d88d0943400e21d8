// A design, with all that's worked out from it. That's done once for each edit, and not each frame.
import ./captions { Caption }
import ./design { Design, Label }
import ./geometry { Point, SheetId }
import ./nets { Net, Nets, Node }
import ./parts { PartPin }
import ./symbols { Footprint }
import ./warnings { Warning }
import ./wiring { cross_at, lies_on }

pub type Snapshot {
  pub readonly design: Frozen<Design>,
  // Has one for each of the design's sections.
  pub readonly footprints: List<Footprint>,
  pub readonly captions: List<Caption>,
  // Has every net with a pin or a label on it.
  pub readonly members: Map<Net, Members>,
  pub readonly warnings: List<Warning>,
  nets: Nets,
}
  // The nets that the screen and the exports look up are always those of this design.
  claim every a: Node {
    every b: Node { (@nets.at(a) == @nets.at(b)) == @design.connects(a, b) }
  }

// What's on one net. The pins are in the order of their parts' names, and then of their letters.
pub data Members { pins: List<PartPin> = [], labels: List<Label> = [] }

// Returns each name that the labels give the net, with those of rails first.
pub fn Members.names(self) -> List<Text> {
  Set.of(@labels.sorted_by(label => label.sort_key()).map(label => label.name)).keys()
}

pub fn Snapshot.of(take drawn: Design) -> Frozen<Snapshot> {
  claim result.design.value == old drawn and result.warnings == warnings.find(old drawn)
  claim lists_members(result.members, result.nets, (old drawn).pins(), (old drawn).labels)

  found = drawn.nets()
  members = group_by_net(drawn.pins().sorted_by(pin => pin.section.sort_key()), drawn.labels, found)
  Frozen.of(Snapshot {
    footprints: drawn.parts.sections.map(section => section.footprint()),
    captions: captions.lay_out(drawn),
    members,
    warnings: warnings.find(drawn),
    nets: found,
    design: Frozen.of(drawn),
  })
}

// Every pin and label is listed under its own net, and nothing else is listed.
spec fn lists_members(
  members: Map<Net, Members>,
  found: Nets,
  pins: [PartPin],
  labels: [Label],
) -> Bool {
  (every pin in pins {
    members.get(found.at_point(pin.at)) is some(listed) and listed.pins.has(pin)
  })
    and (every label in labels {
      members.get(found.at_point(label.at)) is some(listed) and listed.labels.has(label)
    })
    and (every net, listed in members {
      (every pin in listed.pins { pins.has(pin) and found.at_point(pin.at) == net })
        and (every label in listed.labels { labels.has(label) and found.at_point(label.at) == net })
    })
}

fn group_by_net(pins: [PartPin], labels: [Label], found: Nets) -> Map<Net, Members> {
  claim lists_members(result, found, pins, labels)

  var members = Map<Net, Members>()
  for done, pin in pins {
    invariant lists_members(members, found, pins[..done], [])

    members.get_or_insert(found.at_point(pin.at), Members {}).pins.push(pin)
  }

  for done, label in labels {
    invariant lists_members(members, found, pins, labels[..done])

    members.get_or_insert(found.at_point(label.at), Members {}).labels.push(label)
  }

  members
}

// Returns the net of a pin, a label or a wire's end.
pub fn Snapshot.net_of(self, knot: Point) -> Net { @nets.at_point(knot) }

// Returns the net of whatever is at this point. At a crossing, that's the level wire's.
pub fn Snapshot.net_under(self, point: Point) -> Net? {
  claim every wire in @design.wires {
    if lies_on(point, wire) and not cross_at(@design.wires, point) { result == @net_of(wire.from) }
  }

  if @design.wire_at(point) is some(index) {
    found = @design.wires[index]
    prove every wire in @design.wires {
      if lies_on(point, wire) and not cross_at(@design.wires, point) {
        @design.connects(:point(wire.from), :point(found.from))
      }
    } by {
      design.meeting_connects(@design.value, wire, found, point)
    }

    return @net_of(found.from)
  }

  if @members.has(@net_of(point)) { @net_of(point) } else { none }
}

// Returns where a net appears on a sheet, if it does. Only a label takes a net to another sheet.
pub fn Snapshot.label_on(self, sheet: SheetId, net: Net?) -> Point? {
  members = try @members.get(try net)
  (try members.labels.first_where(label => label.at.sheet == sheet)).at
}
