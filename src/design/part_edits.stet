// Edits to parts and their sections. Parts has the rules for their names.
part of design

// Says what a section would hide, or be hidden by. Pins may meet, which connects them.
pub fn Design.obstacle_to(self, section: Section) -> Refusal? {
  obstacle_among(@parts, @wires, @labels, section, replacing: none)
}

// `replacing` is the index of a section to leave out.
fn obstacle_among(
  parts: Parts,
  wires: [Wire],
  labels: [Label],
  section: Section,
  replacing: Size?,
) -> Refusal? {
  footprint = section.footprint()
  for index, other in parts.sections {
    if index != replacing and other.footprint().collides_with(footprint) { return :on_a_part }
  }

  if wires.any(wire => wire.extent().overlaps(footprint.body)) { return :on_a_wire }
  if labels.any(label => footprint.body.has(label.at)) { return :on_a_label }
  none
}

// Each part that was locked still is, and has the same name.
spec fn keeps_locked_names(before: [Section], after: [Section]) -> Bool {
  after.size >= before.size and every i, section in before {
    if section.is_locked {
      after[i].is_locked and after[i].part_name == section.part_name
    }
  }
}

pub fn Design.place_new_part(edit self, section: Section) {
  claim if succeeds { @shows(old @wires) }
  claim if fails { self == old self }
  claim keeps_locked_names(old @parts.sections, @parts.sections)

  // There's one more part, and no other is changed, even if it's unlocked.
  claim if succeeds {
    @parts.sections.size == old @parts.sections.size + 1
      and @parts.sections[..old @parts.sections.size] == old @parts.sections
  }

  if @obstacle_to(section) is some(refusal) { fail refusal }
  @parts.add_part(section)
  @wires = tidied(@wires, @parts, @labels)
}

// Places a section that its part lacks.
pub fn Design.place_section(edit self, section: Section) {
  claim if succeeds {
    @shows(old @wires) and @parts.sections == old @parts.sections + [section]
  }

  claim if fails { self == old self }

  if @obstacle_to(section) is some(refusal) { fail refusal }

  // allow(slow-guard): placing goes through every section anyway.
  @parts.add_section(section)
  @wires = tidied(@wires, @parts, @labels)
}

// The first step of a move: puts a section at its new place, among the wires and labels that are
// left.
pub fn Design.relocate(
  edit self,
  index: Size,
  moved: Section,
  wires: [Wire],
  take labels: List<Label>,
) {
  claim if succeeds { has_same_lines(@wires, wires) }
  claim if succeeds {
    @parts.sections == (old @parts.sections).with_item_at(index, Section {
      ..(old @parts.sections)[index],
      at: moved.at,
      orientation: moved.orientation,
    })
      and @labels == old labels
      and @sheets == old @sheets
      and @own_symbols == old @own_symbols
  }

  if obstacle_among(@parts, wires, labels, moved, replacing: index) is some(refusal) {
    fail refusal
  }

  if has_shared_point(labels) { fail Refusal.on_a_label }

  @parts.move_section(index, moved.at, moved.orientation)
  @labels = labels
  @wires = tidied(wires, @parts, @labels)
}

pub fn Design.set_value(edit self, index: Size, value: Line) {
  claim keeps_locked_names(old @parts.sections, @parts.sections)

  @parts.set_value(@parts.sections[index].part_name, value)
}

pub fn Design.rename_part(edit self, index: Size, name: PartName) {
  // Nothing changes but names and locks, and every section stays with its part.
  claim self == Design { ..old self, parts: @parts }
    and keeps_groups(old @parts.sections, @parts.sections)
  claim every i, section in old @parts.sections {
    @parts.sections[i] == Section {
      ..section,
      part_name: @parts.sections[i].part_name,
      is_locked: @parts.sections[i].is_locked,
    }
  }

  @parts.rename_part(index, name)
}

pub fn Design.name_section(edit self, index: Size, name: PartName, letter: Letter) {
  require index < @parts.sections.size

  claim if fails { self == old self }
  claim self == Design { ..old self, parts: @parts }
  claim if succeeds {
    names_section(old @parts.sections, @parts.sections, index, name, letter)
  }

  @parts.name_section(index, name, letter)
}

pub fn Design.toggle_lock(edit self, index: Size) {
  @parts.set_lock(@parts.sections[index].part_name, not @parts.sections[index].is_locked)
}

// Marks the pins at this point as meant to be unconnected, or takes that mark off if any has it.
pub fn Design.toggle_unused(edit self, point: Point) {
  claim keeps_locked_names(old @parts.sections, @parts.sections)

  here = @pins().filter(pin => pin.at == point)
  if here.is_empty() { fail Refusal.no_pin_here }
  is_marked = here.any(pin => pin.is_unused)
  for pin in here { @set_unused(pin, not is_marked) }
}

fn Design.set_unused(edit self, pin: PartPin, is_unused: Bool) {
  index = @parts.find_section(pin.section) else panic("a pin is on a section")
  var unused_pins = @parts.sections[index].unused_pins.filter(name => name != pin.name)
  if is_unused { unused_pins.push(pin.name) }
  @parts.set_unused_pins(index, unused_pins)
}

pub fn Design.renumber(edit self) {
  claim keeps_locked_names(old @parts.sections, @parts.sections)

  // Nothing changes but numbers, and every section stays with its part.
  claim self == Design { ..old self, parts: @parts }
    and keeps_groups(old @parts.sections, @parts.sections)
  claim every i, section in old @parts.sections {
    @parts.sections[i] == Section {
      ..section,
      part_name: PartName { ..section.part_name, number: @parts.sections[i].part_name.number },
    }
  }

  @parts.renumber()
}
