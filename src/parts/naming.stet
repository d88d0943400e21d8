// The names that the user gives to a whole part, or to one section.
part of parts

// Gives a whole part a name, and locks it. An unlocked part that had that name gets another number.
pub fn Parts.rename_part(edit self, index: Size, name: PartName) {
  require index < @sections.size

  claim keeps_groups(old @sections, @sections)
  claim if succeeds {
    @sections[index] == Section { ..(old @sections)[index], part_name: name, is_locked: true }
  }

  claim every i, section in old @sections {
    @sections[i]
      == Section { ..section, part_name: @sections[i].part_name, is_locked: @sections[i].is_locked }
  }

  claim every i, section in old @sections {
    if section.is_locked and section.part_name != (old @sections)[index].part_name {
      @sections[i] == section
    }
  }

  was = @sections[index].part_name
  if name != was and @sections.any(section => section.part_name == name and section.is_locked) {
    fail Refusal.name_is_locked
  }

  spare = lowest_free_name(
    @sections.map(section => if section.part_name == was { name } else { section.part_name }),
    name.prefix,
  )
  @sections = @sections.map(section => if section.part_name == was {
    Section { ..section, part_name: name, is_locked: true }
  } else if section.part_name == name {
    Section { ..section, part_name: spare }
  } else {
    section
  })
}

// Makes one section that letter of the part with this name. If that's already placed, the two swap.
pub fn Parts.name_section(edit self, index: Size, name: PartName, letter: Letter) {
  require index < @sections.size

  claim if fails { self == old self }
  claim if succeeds { names_section(old @sections, @sections, index, name, letter) }

  (section, wanted) = (@sections[index], SectionName { part_name: name, letter })
  if section.letter is none { fail Refusal.no_sections }
  if section.name() == wanted { return }
  owner = @sections.find_where(other => other.part_name == name) else fail Refusal.no_such_part
  if @sections[owner].symbol != section.symbol { fail Refusal.other_symbol }
  if not section.symbol.has_section(letter) { fail Refusal.no_such_section }
  if name != section.part_name
      and @sections[owner].is_locked
      and @find_section(wanted) is not none {
    fail Refusal.name_is_locked
  }

  @reassign(index, owner, letter)
}

// The section at `index` gets the name, and no other changes, but for one that had it. No pin
// moves, and nothing is taken from another part that's locked.
pub spec fn names_section(
  before: [Section],
  after: [Section],
  index: Size,
  name: PartName,
  letter: Letter,
) -> Bool {
  after.size == before.size
    and index < before.size
    and after[index].part_name == name
    and after[index].letter == letter
    and (every i, section in before { has_same_place(section, after[i]) })
    and (every i, section in before {
      if i != index and after[i] != section {
        section.part_name == name and section.letter == letter and plays(after[i], before[index])
      }
    })
    and (every i, section in before {
      if section.is_locked and section.part_name != before[index].part_name { after[i] == section }
    })
}

// Both have their bodies and their pins on the same squares, so the same wires reach them.
spec fn has_same_place(a: Section, b: Section) -> Bool {
  every point: Point {
    a.has_pin_at(point) == b.has_pin_at(point) and a.has_body_at(point) == b.has_body_at(point)
  }
}

// Whether `section` has the name, letter, symbol, value and lock of `role`.
spec fn plays(section: Section, role: Section) -> Bool {
  section.name() == role.name()
    and section.symbol == role.symbol
    and section.value == role.value
    and section.is_locked == role.is_locked
}

// Returns another section as it would be in this one's place, with its marks on the same squares.
fn Section.recast_as(self, role: Section) -> Section {
  claim if succeeds { plays(result, role) and has_same_place(self, result) }

  var recast = Section { ..role, at: @at, orientation: @orientation }
  footprint = recast.footprint()
  if not footprint.has_shape_of(@footprint()) { fail Refusal.changes_shape }
  marked = @pins().filter(pin => pin.is_unused).map(pin => pin.at)
  recast.unused_pins = footprint.pins.filter(pin => marked.has(pin.at)).map(pin => pin.name)
  recast
}

// Gives a section that letter of the part at `owner`, unless a section's shape would change.
fn Parts.reassign(edit self, index: Size, owner: Size, letter: Letter) {
  require index < @sections.size,
    owner < @sections.size,
    @sections[owner].symbol.has_section(letter)

  claim if fails { self == old self }
  claim if succeeds {
    is_reassigned(old @sections, @sections, index, Section { ..(old @sections)[owner], letter })
  }

  role = Section { ..@sections[owner], letter }
  recast = @sections[index].recast_as(role)
  if @find_section(role.name()) is some(holder) {
    @sections[holder] = @sections[holder].recast_as(@sections[index])
  }

  @sections[index] = recast
}

// The section at `index` has the role, and any that had it has that section's. No other changes,
// and every pin is where it was.
spec fn is_reassigned(before: [Section], after: [Section], index: Size, role: Section) -> Bool {
  after.size == before.size and index < before.size and every i, section in before {
    has_same_place(section, after[i])
      and if i == index {
        plays(after[i], role)
      } else if section.name() == role.name() {
        plays(after[i], before[index])
      } else {
        after[i] == section
      }
  }
}
