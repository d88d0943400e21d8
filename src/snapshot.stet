// A design, with all that's worked out from it. That's done once for each edit, and not each frame.
import ./captions { Caption }
import ./design { Design, Label }
import ./geometry { Point, SheetId }
import ./nets { Net, Nets }
import ./parts { PartPin }
import ./symbols { Footprint }
import ./warnings { Warning }

pub type Snapshot {
  pub readonly design: Frozen<Design>,
  // Has one for each of the design's parts.
  pub readonly footprints: List<Footprint>,
  pub readonly captions: List<Caption>,
  // Has every net with a pin or a label on it.
  pub readonly members: Map<Net, Members>,
  pub readonly warnings: List<Warning>,
  nets: Nets,
}

// What's on one net. The pins are in the order of their parts' names.
pub data Members { pins: List<PartPin> = [], labels: List<Label> = [] }

// Returns each name that the labels give the net, with those of rails first.
pub fn Members.names(self) -> List<Text> {
  Set.of(@labels.sorted_by(label => (not label.is_rail, label.name[..])).map(label => label.name))
    .keys()
}

pub fn Snapshot.of(take drawn: Design) -> Frozen<Snapshot> {
  found = drawn.nets()
  var members = Map<Net, Members>()
  for pin in drawn.pins().sorted_by(pin => pin.part) {
    members.get_or_insert(found.at_point(pin.at), Members {}).pins.push(pin)
  }

  for label in drawn.labels {
    members.get_or_insert(found.at_point(label.at), Members {}).labels.push(label)
  }

  Frozen.of(Snapshot {
    footprints: drawn.parts.all.map(part => part.footprint()),
    captions: captions.lay_out(drawn),
    members,
    warnings: warnings.find(drawn),
    nets: found,
    design: Frozen.of(drawn),
  })
}

// Returns the net of a pin, a label or a wire's end.
pub fn Snapshot.net_of(self, knot: Point) -> Net { @nets.at_point(knot) }

// Returns the net of whatever is at this point. At a crossing, that's the level wire's.
pub fn Snapshot.net_under(self, point: Point) -> Net? {
  if @design.wire_at(point) is some(index) { return @net_of(@design.wires[index].from) }
  if @members.has(@net_of(point)) { @net_of(point) } else { none }
}

// Returns where a net appears on a sheet, if it does. Only a label takes a net to another sheet.
pub fn Snapshot.label_on(self, sheet: SheetId, net: Net?) -> Point? {
  members = try @members.get(try net)
  (try members.labels.first_where(label => label.at.sheet == sheet)).at
}
