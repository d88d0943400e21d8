// Moves a section and takes its wires along. `propose` does its best, and then move_check
// decides whether the result may stand.
import ./design { Design, Label, Refusal }
import ./geometry { Orientation, Point }
import ./move_check { keeps_connections }
import ./parts { Section, is_moved }
import ./router { Field }
import ./tags { Tag, are_tags_of, has_tag_to }
import ./wiring { Wire }

// Returns the design with one section at a new place on its sheet, or fails with a Refusal.
pub fn dragged(before: Design, index: Size, at: Point, orientation: Orientation) -> Design {
  require index < before.parts.sections.size

  claim if succeeds {
    moves_one_section(before, result, index, Section {
      ..before.parts.sections[index],
      at,
      orientation,
    })
  }

  claim if succeeds { keeps_connections(before, result, index) }

  section = before.parts.sections[index]
  if section.at == at and section.orientation == orientation { return before }
  moved = Section { ..section, at, orientation }
  own_tags = tags.find(before, section)
  attempt(before, index, moved, own_tags) catch refusal {
    if own_tags.is_empty() { fail refusal }
    attempt(before, index, moved, carried: [])
  }
}

// Takes these tags along. Any others have their wires redrawn, and their labels stay.
fn attempt(before: Design, index: Size, moved: Section, carried: [Tag]) -> Design {
  proved require index < before.parts.sections.size
    and is_moved(before.parts.sections[index], moved)
  proved require are_tags_of(before, before.parts.sections[index], carried)

  claim if succeeds { moves_one_section(before, result, index, moved) }
  claim if succeeds { keeps_connections(before, result, index) }

  after = propose(before, index, moved, carried)
  move_check.check(before, after, index)
  after
}

// The section is where it was put. No other section changes, and nor does a label, except that one
// on the section's pin or on one of its tags may move.
spec fn moves_one_section(before: Design, after: Design, index: Size, moved: Section) -> Bool {
  index < before.parts.sections.size
    and after.parts.sections == before.parts.sections.with_item_at(index, moved)
    and carries_labels(before, before.parts.sections[index], after.labels)
    and after.sheets == before.sheets
    and after.own_symbols == before.own_symbols
}

spec fn carries_labels(before: Design, section: Section, after: [Label]) -> Bool {
  after.size == before.labels.size and every i, label in before.labels {
    after[i].name == label.name
      and after[i].is_rail == label.is_rail
      and (after[i].at == label.at
        or section.has_pin_at(label.at)
        or has_tag_to(before, section, label.at))
  }
}

// A connection that has to be drawn again, from a pin's new place to a point that stays.
data Lead { pin: Point, anchor: Point }

fn propose(before: Design, index: Size, moved: Section, carried: [Tag]) -> Design {
  proved require index < before.parts.sections.size
    and is_moved(before.parts.sections[index], moved)
  proved require are_tags_of(before, before.parts.sections[index], carried)

  claim if succeeds { moves_one_section(before, result, index, moved) }

  old_pins = before.parts.sections[index].pins().map(pin => pin.at)
  new_pins = moved.pins().map(pin => pin.at)
  destinations = Map.of(List.filled_by(old_pins.size, i => i), i => (old_pins[i], new_pins[i]))
  terminals = before.terminals()
  pin_places = before.pins().map(pin => pin.at)

  var wires = before.wires, labels = before.labels, leads = List<Lead>(), new_tags = List<Tag>()
  for tag in carried {
    new_tag = tag.carried(
      destinations[tag.pin],
      before.parts.sections[index].orientation,
      moved.orientation,
    )
    _ = lift_wire(edit wires, tag.pin)
    labels[before.label_at(tag.label) else panic("a tag has a label")].at = new_tag.label
    new_tags.push(new_tag)
  }

  for from, to in destinations {
    invariant carries_labels(before, before.parts.sections[index], labels)

    // Where two sections meet at their pins, the other one keeps what's there.
    if pin_places.count(place => place == from) > 1 {
      leads.push(Lead { pin: to, anchor: from })
      continue
    }

    if before.label_at(from) is some(label) { labels[label].at = to }
    while lift_wire(edit wires, from) is some(end) {
      is_corner = not terminals.has(end) and before.arms_at(end).size == 2
      anchor = if is_corner { lift_wire(edit wires, end) else end } else { end }
      is_carried = pin_places.count(place => place == anchor) == 1
      leads.push(Lead {
        pin: to,
        anchor: if is_carried { destinations.get(anchor) else anchor } else { anchor },
      })
    }
  }

  var after = before
  after.relocate(index, moved, wires, labels)
  tags.lay(edit after, new_tags, wires)
  after.add_wires(
    route_all(after, leads) else route_all(after, leads.reversed()) else fail Refusal.no_route
  )

  // A route that ends partway along a wire can leave the rest of that wire going nowhere.
  for lead in leads {
    is_stub = before.arms_at(lead.anchor).size > 1 and after.arms_at(lead.anchor).size == 1
    if is_stub and not after.terminals().has(lead.anchor) {
      after.erase_wire(after.wire_at(lead.anchor) else panic("a stub is a wire"))
    }
  }

  tags.check(after, moved, new_tags)

  // The editor would refuse this later, but by then the tags couldn't stay behind.
  if not new_tags.is_empty() and not after.is_on_paper() { fail Refusal.off_the_paper }
  after
}

// Takes away a wire that ends at this point, and returns its other end.
fn lift_wire(edit wires: List<Wire>, end: Point) -> Point? {
  wires.remove(try wires.find_where(wire => wire.ends_at(end))).other_end(end)
}

// Routes the leads in turn, each around those before it.
fn route_all(drawn: Design, leads: [Lead]) -> List<Wire>? {
  var field = Field {
    bodies: drawn.parts.sections.map(section => section.footprint().body),
    wires: drawn.wires,
    terminals: drawn.terminals().keys() + leads.map(lead => lead.anchor),
  }

  for lead in leads {
    field.wires.append(try router.route(field, lead.pin, lead.anchor))
  }

  field.wires.split_off(drawn.wires.size)
}
