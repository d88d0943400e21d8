// Moves a section and takes its wires along. `propose` does its best, and then move_check
// decides whether the result may stand.
import ./design { Design, Label }
import ./geometry { Orientation, Point }
import ./move_check { keeps_connections }
import ./parts { Section, is_moved }
import ./refusals { Refusal }
import ./router { Field }
import ./tags { Tag, are_tags_of, has_tag_to }
import ./wiring { Wire }

// Returns the design with one section at a new place on its sheet, or fails with a Refusal.
pub fn dragged(before: Design, index: Size, at: Point, orientation: Orientation) -> Design {
  require index < before.parts.sections.size

  claim if succeeds {
    moves_one_section(before, result, index, Section {
      ..before.parts.sections[index],
      at,
      orientation,
    })
  }

  claim if succeeds { keeps_connections(before, result, index) }

  section = before.parts.sections[index]
  if section.at == at and section.orientation == orientation { return before }
  moved = Section { ..section, at, orientation }
  own_tags = tags.find(before, section)
  attempt(before, index, moved, own_tags) catch refusal {
    if own_tags.is_empty() { fail refusal }
    attempt(before, index, moved, carried: [])
  }
}

// Takes these tags along. Any others have their wires redrawn, and their labels stay.
fn attempt(before: Design, index: Size, moved: Section, carried: [Tag]) -> Design {
  proved require index < before.parts.sections.size
    and is_moved(before.parts.sections[index], moved)
  proved require are_tags_of(before, before.parts.sections[index], carried)

  claim if succeeds { moves_one_section(before, result, index, moved) }
  claim if succeeds { keeps_connections(before, result, index) }

  after = propose(before, index, moved, carried)
  move_check.check(before, after, index)
  after
}

// The section is where it was put. No other section changes, and nor does a label, except that one
// on the section's pin or on one of its tags may move.
spec fn moves_one_section(before: Design, after: Design, index: Size, moved: Section) -> Bool {
  index < before.parts.sections.size
    and after.parts.sections == before.parts.sections.with_item_at(index, moved)
    and carries_labels(before, before.parts.sections[index], after.labels)
    and after.sheets == before.sheets
    and after.own_symbols == before.own_symbols
}

spec fn carries_labels(before: Design, section: Section, after: [Label]) -> Bool {
  after.size == before.labels.size and every i, label in before.labels {
    after[i].name == label.name
      and after[i].is_rail == label.is_rail
      and (after[i].at == label.at
        or section.has_pin_at(label.at)
        or has_tag_to(before, section, label.at))
  }
}

fn propose(before: Design, index: Size, moved: Section, carried: [Tag]) -> Design {
  proved require index < before.parts.sections.size
    and is_moved(before.parts.sections[index], moved)
  proved require are_tags_of(before, before.parts.sections[index], carried)

  claim if succeeds { moves_one_section(before, result, index, moved) }

  section = before.parts.sections[index]
  pins = Pins.of(before, section, moved)
  new_tags = carried.map(tag => {
    tag.carried(pins.destinations[tag.pin], section.orientation, moved.orientation)
  })

  var wires = before.wires.filter(wire => not carried.any(tag => wire.ends_at(tag.label)))
  leads = lift_leads(edit wires, before, pins)

  // `lay` refuses this too, but on a large drawing it's quicker to give up here.
  tags.refuse_swallowing(new_tags, wires)

  var after = before
  after.relocate(index, moved, wires, moved_labels(before, section, pins, carried, new_tags))
  tags.lay(edit after, new_tags, wires)
  after.add_wires(
    route_all(after, leads) else route_all(after, leads.reversed()) else fail Refusal.no_route
  )

  trim_stubs(edit after, before, leads)
  tags.check(after, moved, new_tags)

  // The editor would refuse this later, but by then the tags couldn't stay behind.
  if not new_tags.is_empty() and not after.is_on_paper() { fail Refusal.off_the_paper }
  after
}

// `destinations` says where each of the section's pins goes, and `all` is where every pin of the
// design was.
data Pins { destinations: Map<Point, Point>, all: List<Point> }

fn Pins.of(before: Design, section: Section, moved: Section) -> Pins {
  claim every from, _ in result.destinations { section.has_pin_at(from) }

  new_pins = moved.pins()
  var destinations = Map<Point, Point>()
  for i, pin in section.pins() { destinations[pin.at] = new_pins[i].at }
  Pins { destinations, all: before.pins().map(pin => pin.at) }
}

// Where two sections meet at their pins, the one that stays keeps the wires and any label.
fn Pins.is_shared(self, point: Point) -> Bool { @all.count(at => at == point) > 1 }

// Returns where a wire's far end has to be afterward. It moves too if it's on another of the
// section's own pins.
fn Pins.follow(self, end: Point) -> Point {
  if @destinations.get(end) is some(to) and not @is_shared(end) { to } else { end }
}

// Returns all the labels, with those on the section's pins and tags at their new places.
fn moved_labels(
  before: Design,
  section: Section,
  pins: Pins,
  old_tags: [Tag],
  new_tags: [Tag],
) -> List<Label> {
  proved require are_tags_of(before, section, old_tags)
  proved require every from, _ in pins.destinations { section.has_pin_at(from) }

  claim carries_labels(before, section, result)

  var labels = before.labels
  for i, tag in old_tags {
    labels[before.label_at(tag.label) else panic("a tag has a label")].at = new_tags[i].label
  }

  for from, to in pins.destinations {
    if before.label_at(from) is some(label) and not pins.is_shared(from) { labels[label].at = to }
  }

  labels
}

// A connection that has to be drawn again, from a pin's new place to what it was wired to.
data Lead { pin: Point, anchor: Point }

// Takes away the wires that reach the section's pins, and returns what has to be drawn instead.
fn lift_leads(edit wires: List<Wire>, before: Design, pins: Pins) -> List<Lead> {
  var leads = List<Lead>()
  for from, to in pins.destinations {
    if pins.is_shared(from) {
      leads.push(Lead { pin: to, anchor: from })
      continue
    }

    while lift_wire(edit wires, from) is some(end) {
      // The wire beyond a bare corner goes too, so that a bend can shift or straighten out.
      is_bare_corner =
        before.arms_at(end).size == 2 and before.label_at(end) is none and not pins.all.has(end)
      far_end = if is_bare_corner { lift_wire(edit wires, end) else end } else { end }
      leads.push(Lead { pin: to, anchor: pins.follow(far_end) })
    }
  }

  leads
}

// Takes away a wire that ends at this point, and returns its other end.
fn lift_wire(edit wires: List<Wire>, end: Point) -> Point? {
  wires.remove(try wires.find_where(wire => wire.ends_at(end))).other_end(end)
}

// Routes the leads in turn, each around those before it.
fn route_all(drawn: Design, leads: [Lead]) -> List<Wire>? {
  var field = Field {
    bodies: drawn.parts.sections.map(section => section.footprint().body),
    wires: drawn.wires,
    terminals: drawn.terminals().keys() + leads.map(lead => lead.anchor),
  }

  for lead in leads {
    field.wires.append(try router.route(field, lead.pin, lead.anchor))
  }

  field.wires.split_off(drawn.wires.size)
}

// A route that ends partway along a wire can leave the rest of that wire going nowhere.
fn trim_stubs(edit after: Design, before: Design, leads: [Lead]) {
  for lead in leads {
    is_stub = before.arms_at(lead.anchor).size > 1 and after.arms_at(lead.anchor).size == 1
    if is_stub and not after.terminals().has(lead.anchor) {
      after.erase_wire(after.wire_at(lead.anchor) else panic("a stub is a wire"))
    }
  }
}
