// Takes a section to another sheet. Its wires can't follow it there, so labels stand in for them.
import ./design { Design, Label }
import ./geometry { Orientation, Point }
import ./move_check { keeps_connections }
import ./nets { Net, Nets }
import ./parts { PartPin, Section, is_moved }
import ./refusals { Refusal }
import ./tags { Tag, are_tags_of, has_tag_to }
import ./wiring { Stretch, covers, has_end_at, has_stretch }
import ./words { Word }

// Returns the design with one section on another sheet, or fails with a Refusal.
pub fn transferred(before: Design, index: Size, at: Point, orientation: Orientation) -> Design {
  require index < before.parts.sections.size, at.sheet != before.parts.sections[index].at.sheet

  claim if succeeds {
    takes_one_section(before, result, index, Section {
      ..before.parts.sections[index],
      at,
      orientation,
    })
  }

  claim if succeeds { keeps_connections(before, result, index) }

  section = before.parts.sections[index]
  moved = Section { ..section, at, orientation }
  plan = Plan.of(before, section, moved)
  after = plan.carried_out(before, index, moved)
  move_check.check(before, after, index)
  after
}

// The section is where it was put, no other changes, and nothing that ought to stay is lost.
spec fn takes_one_section(before: Design, after: Design, index: Size, moved: Section) -> Bool {
  index < before.parts.sections.size
    and after.parts.sections == before.parts.sections.with_item_at(index, moved)
    and keeps_all_but_tags(before, before.parts.sections[index], after)
    and (every label in before.labels {
      after.labels.has(label) or may_go_along(before, before.parts.sections[index], label)
    })
    and after.sheets == before.sheets
    and after.own_symbols == before.own_symbols
}

spec fn keeps_all_but_tags(before: Design, section: Section, after: Design) -> Bool {
  every wire in before.wires {
    has_tag_to(before, section, wire.from)
      or has_tag_to(before, section, wire.to)
      or every stretch: Stretch {
        if has_stretch(wire, stretch) { covers(after.wires, stretch) }
      }
  }
}

spec fn may_go_along(before: Design, section: Section, label: Label) -> Bool {
  has_tag_to(before, section, label.at)
    or (section.has_pin_at(label.at) and not has_end_at(before.wires, label.at))
}

// What has to change besides the section. A label that goes along is lifted, and then added again.
data Plan {
  old_tags: List<Tag>,
  new_tags: List<Tag> = [],
  lifted_labels: List<Label> = [],
  new_labels: List<Label> = [],
  // What the nets that had no name are called.
  new_names: Map<Net, Word> = Map(),
}

spec fn Plan.lifts_only_from(self, before: Design, section: Section) -> Bool {
  are_tags_of(before, section, @old_tags)
    and every label in @lifted_labels { may_go_along(before, section, label) }
}

fn Plan.of(before: Design, section: Section, moved: Section) -> Plan {
  claim result.lifts_only_from(before, section)

  (found, all_pins, new_pins) = (before.nets(), before.pins(), moved.pins())
  var plan = Plan { old_tags: tags.find(before, section) }
  for i, pin in section.pins() {
    to = new_pins[i].at
    is_attached = before.wires.any(wire => wire.ends_at(pin.at))
      or all_pins.count(other => other.at == pin.at) > 1
    if plan.old_tags.first_where(each => each.pin == pin.at) is some(tag) {
      new_tag = tag.carried(to, section.orientation, moved.orientation)
      plan.carry(label_on(before, tag.label) else panic("a tag has a label"), new_tag.label)
      plan.new_tags.push(new_tag)
    } else if is_attached {
      staying = label_on(before, pin.at) else plan.leave_label(before, found, pin)
      plan.new_labels.push(Label { ..staying, at: to })
    } else if label_on(before, pin.at) is some(label) {
      plan.carry(label, to)
    }
  }

  plan
}

fn label_on(drawn: Design, point: Point) -> Label? { drawn.labels[try drawn.label_at(point)] }

fn Plan.carry(edit self, label: Label, to: Point) {
  @lifted_labels.push(label)
  @new_labels.push(Label { ..label, at: to })
}

// Adds a label on the square that a pin leaves, and returns it.
fn Plan.leave_label(edit self, before: Design, found: Nets, pin: PartPin) -> Label {
  net = found.at_point(pin.at)
  on_net = before.labels.filter(label => found.at_point(label.at) == net)
  left = if on_net.min_by(label => label.sort_key()) is some(first) {
    Label { ..first, at: pin.at }
  } else {
    if not @new_names.has(net) { @new_names[net] = free_name(before.labels + @new_labels) }
    Label { at: pin.at, name: @new_names[net] }
  }

  @new_labels.push(left)
  left
}

// Returns the first of N$1, N$2 and so on that no label has. It doesn't name a part or a pin, since
// those can be renamed.
fn free_name(labels: [Label]) -> Word {
  claim every label in labels { label.name != result }

  taken = Set.of(labels.map(label => label.name))
  var number = 1
  loop {
    name = Word.of("N${number}") else panic("that's a word")
    if not taken.has(name) { return name }
    number += 1
  }
}

fn Plan.carried_out(self, before: Design, index: Size, moved: Section) -> Design {
  proved require index < before.parts.sections.size
    and is_moved(before.parts.sections[index], moved)
  proved require @lifts_only_from(before, before.parts.sections[index])

  claim if succeeds { takes_one_section(before, result, index, moved) }

  wires = before.wires.filter(wire => not @old_tags.any(tag => wire.ends_at(tag.label)))
  staying = before.labels.filter(label => not @lifted_labels.has(label))

  // A section that goes back where it was finds its labels there already.
  labels = staying + @new_labels.filter(label => not staying.has(label))

  var after = before
  after.relocate(index, moved, wires, labels)
  tags.lay(edit after, @new_tags, wires)

  // In a file that was edited by hand, even the square that a pin leaves may be under a section.
  bodies = after.parts.sections.map(section => section.footprint().body)
  if @new_labels.any(label => bodies.any(body => body.has(label.at))) { fail Refusal.on_a_part }

  tags.check(after, moved, @new_tags)
  if not after.is_on_paper() { fail Refusal.off_the_paper }
  after
}
