// The parts that have been placed, and their names.
import json { Json }
import ./geometry { Orientation, Point, SheetId }
import ./refusals { Refusal }
import ./symbols { Footprint, Letter, Symbol }
import ./words { Line, Prefix }

pub type Number = Int where it >= 1

pub data PartName is Ordered { prefix: Prefix, number: Number }

pub PartName is Shown {
  fn text(self) -> Text { "{@prefix}{@number}" }
}

pub PartName is FromText {
  // Reads a name such as "R12" or "rv3".
  fn read(typed: Str) -> PartName? {
    digits_at = try typed.bytes.find_where(byte => byte.is_digit())
    prefix = try Prefix.of(typed[..digits_at].upper_ascii())
    PartName { prefix, number: try Number.of(try typed[digits_at..].parse_digits(10)) }
  }
}

// What a section is shown as, such as U1B. `letter` is none for a part that has no sections.
pub data SectionName { part_name: PartName, letter: Letter? }

pub SectionName is Shown {
  fn text(self) -> Text {
    if @letter is some(letter) { "{@part_name}{letter}" } else { "{@part_name}" }
  }
}

pub SectionName is FromText {
  // Reads a name such as "U2B" or "r12".
  fn read(typed: Str) -> SectionName? {
    if PartName.read(typed) is some(name) { return SectionName { part_name: name, letter: none } }
    var rest = typed.upper_ascii()
    letter = try Letter.of(try rest.pop())
    SectionName { part_name: try PartName.read(rest), letter }
  }
}

pub fn SectionName.sort_key(self) -> (PartName, Letter) { (@part_name, @letter else 'A') }

// What's placed on a sheet. Most parts are just one of these, which has no letter.
pub data Section {
  part_name: PartName,
  letter: Letter? = none,
  is_locked: Bool = false,
  // Each has its own copy, so changing a symbol never moves the pins of one that's wired.
  symbol: Symbol,
  value: Line = "",
  at: Point,
  orientation: Orientation = Orientation {},
  // The names of the pins that are meant to be left unconnected.
  unused_pins: List<Text> = [],
} where symbol.has_section(letter), "has to be one of its symbol's sections"

// Saved files have older names for these two.
pub Section is Json { part_name as "name", letter as "section" }

// Returns a new part's first section. The part gets its real number when it's added.
pub fn Section.new(symbol: Symbol, at: Point) -> Section {
  value = if symbol is :own(own) { own.title } else { "" }
  Section {
    part_name: PartName { prefix: symbol.prefix(), number: 1 },
    letter: symbol.letters().first(),
    symbol,
    value,
    at,
  }
}

pub fn Section.name(self) -> SectionName { SectionName { part_name: @part_name, letter: @letter } }

pub fn Section.footprint(self) -> Footprint { @symbol.footprint(@letter, @at, @orientation) }

pub spec fn Section.has_pin_at(self, point: Point) -> Bool {
  @symbol.footprint(@letter, @at, @orientation) returns _
    and any pin in @symbol.footprint(@letter, @at, @orientation).pins { pin.at == point }
}

pub spec fn Section.has_body_at(self, point: Point) -> Bool {
  @symbol.footprint(@letter, @at, @orientation) returns _
    and @symbol.footprint(@letter, @at, @orientation).body.has(point)
}

// Whether `moved` differs only in where it is and how it's turned.
pub spec fn is_moved(section: Section, moved: Section) -> Bool {
  moved == Section { ..section, at: moved.at, orientation: moved.orientation }
}

// A placed pin. It's written by its part's name alone, as in U1.5, whichever section it's on.
pub data PartPin { section: SectionName, name: Text, at: Point, is_unused: Bool }

pub PartPin is Shown {
  fn text(self) -> Text { "{@section.part_name}.{@name}" }
}

pub fn Section.pins(self) -> List<PartPin> {
  claim every point: Point {
    (any pin in result { pin.at == point }) == @has_pin_at(point)
  }

  claim every pin in result {
    pin.section == @name() and pin.is_unused == @unused_pins.has(pin.name)
  }

  @footprint().pins.map(pin => PartPin {
    section: @name(),
    name: pin.name,
    at: pin.at,
    is_unused: @unused_pins.has(pin.name),
  })
}

pub type Parts { pub readonly sections: List<Section> }
  // A part's sections share one symbol, value and lock, and none is there twice. So a part that has
  // no sections has its name to itself.
  claim are_consistent(@sections)

spec fn are_consistent(sections: [Section]) -> Bool {
  every i in 0..sections.size {
    every j in 0..i { can_coexist(sections[i], sections[j]) }
  }
}

spec fn can_coexist(a: Section, b: Section) -> Bool {
  a.part_name != b.part_name
    or (a.letter != b.letter
      and a.symbol == b.symbol
      and a.value == b.value
      and a.is_locked == b.is_locked)
}

// Whether these two could be sections of one part.
fn Section.is_like(self, other: Section) -> Bool {
  @symbol == other.symbol and @value == other.value and @is_locked == other.is_locked
}

pub fn Parts.new() -> Parts { Parts { sections: [] } }

// Returns none if two that have the same name aren't different sections of one part.
pub fn Parts.of(sections: [Section]) -> Parts? {
  claim (result is not none) == are_consistent(sections)
  claim if result is some(parts) { parts.sections == sections }

  var placed = Set<SectionName>(), latest = Map<PartName, Size>()
  for done, section in sections {
    invariant every name: SectionName {
      placed.has(name) == sections[..done].any(seen => seen.name() == name)
    }

    invariant every name, index in latest { index < done and sections[index].part_name == name }
    invariant every seen in sections[..done] { latest.has(seen.part_name) }

    if placed.has(section.name()) { return none }
    if latest.get(section.part_name) is some(index) and not section.is_like(sections[index]) {
      return none
    }

    placed.add(section.name())
    latest[section.part_name] = done
  }

  Parts { sections }
}

// Returns the index of a section, if it's placed.
pub fn Parts.find_section(self, wanted: SectionName) -> Size? {
  @sections.find_where(section => section.name() == wanted)
}

// Returns the first name that isn't taken, counting up from `first`.
fn free_name(taken: Set<PartName>, first: PartName) -> PartName {
  claim not taken.has(result) and result.prefix == first.prefix

  var name = first
  while taken.has(name) { name.number += 1 }
  name
}

fn lowest_free_name(taken: [PartName], prefix: Prefix) -> PartName {
  claim not taken.has(result)

  free_name(Set.of(taken), PartName { prefix, number: 1 })
}

// Starts a new part, unlocked, under the lowest number that's free.
pub fn Parts.add_part(edit self, section: Section) {
  // No part that's already there is renamed, or gains a section.
  claim @sections.size == old @sections.size + 1
    and @sections[..old @sections.size] == old @sections
  claim every other in old @sections { other.part_name != @sections[old @sections.size].part_name }

  name = lowest_free_name(@sections.map(other => other.part_name), section.part_name.prefix)
  @sections.push(Section { ..section, part_name: name, is_locked: false })
}

// Adds a section that its part lacks.
pub fn Parts.add_section(edit self, section: Section) {
  require @sections.all(
    other => other.part_name != section.part_name
      or (other.letter != section.letter and other.is_like(section))
  )

  claim @sections == old @sections + [section]

  @sections.push(section)
}

pub fn Parts.remove_section(edit self, index: Size) {
  require index < @sections.size

  @sections.remove(index)
}

pub fn Parts.clear_sheet(edit self, id: SheetId) {
  @sections.retain(section => section.at.sheet != id)
}

pub fn Parts.move_section(edit self, index: Size, at: Point, orientation: Orientation) {
  require index < @sections.size

  @sections[index].at = at
  @sections[index].orientation = orientation
}

pub fn Parts.set_unused_pins(edit self, index: Size, unused_pins: [Text]) {
  require index < @sections.size

  edit section = @sections[index]
  section.unused_pins = unused_pins
}

pub fn Parts.set_value(edit self, name: PartName, value: Line) {
  @sections = @sections.map(section => if section.part_name == name {
    Section { ..section, value }
  } else {
    section
  })
}

pub fn Parts.set_lock(edit self, name: PartName, is_locked: Bool) {
  @sections = @sections.map(section => if section.part_name == name {
    Section { ..section, is_locked }
  } else {
    section
  })
}

// Two sections are in one part afterward exactly if they were before.
pub spec fn keeps_groups(before: [Section], after: [Section]) -> Bool {
  after.size == before.size and every i in 0..before.size {
    every j in 0..before.size {
      (after[i].part_name == after[j].part_name) == (before[i].part_name == before[j].part_name)
    }
  }
}

// Gives a whole part a name, and locks it. An unlocked part that had that name gets another number.
pub fn Parts.rename_part(edit self, index: Size, name: PartName) {
  require index < @sections.size

  claim keeps_groups(old @sections, @sections)
  claim if succeeds {
    @sections[index] == Section { ..(old @sections)[index], part_name: name, is_locked: true }
  }

  claim every i, section in old @sections {
    @sections[i]
      == Section { ..section, part_name: @sections[i].part_name, is_locked: @sections[i].is_locked }
  }

  claim every i, section in old @sections {
    if section.is_locked and section.part_name != (old @sections)[index].part_name {
      @sections[i] == section
    }
  }

  was = @sections[index].part_name
  if name != was and @sections.any(section => section.part_name == name and section.is_locked) {
    fail Refusal.name_is_locked
  }

  spare = lowest_free_name(
    @sections.map(section => if section.part_name == was { name } else { section.part_name }),
    name.prefix,
  )
  @sections = @sections.map(section => if section.part_name == was {
    Section { ..section, part_name: name, is_locked: true }
  } else if section.part_name == name {
    Section { ..section, part_name: spare }
  } else {
    section
  })
}

// Makes one section that letter of the part with this name. If that's already placed, the two swap.
pub fn Parts.name_section(edit self, index: Size, name: PartName, letter: Letter) {
  require index < @sections.size

  claim if fails { self == old self }
  claim if succeeds { names_section(old @sections, @sections, index, name, letter) }

  (section, wanted) = (@sections[index], SectionName { part_name: name, letter })
  if section.letter is none { fail Refusal.no_sections }
  if section.name() == wanted { return }
  owner = @sections.find_where(other => other.part_name == name) else fail Refusal.no_such_part
  if @sections[owner].symbol != section.symbol { fail Refusal.other_symbol }
  if not section.symbol.has_section(letter) { fail Refusal.no_such_section }
  if name != section.part_name
      and @sections[owner].is_locked
      and @find_section(wanted) is not none {
    fail Refusal.name_is_locked
  }

  @reassign(index, owner, letter)
}

// The section at `index` gets the name, and no other changes, but for one that had it. No pin
// moves, and nothing is taken from another part that's locked.
pub spec fn names_section(
  before: [Section],
  after: [Section],
  index: Size,
  name: PartName,
  letter: Letter,
) -> Bool {
  after.size == before.size
    and index < before.size
    and after[index].part_name == name
    and after[index].letter == letter
    and (every i, section in before { has_same_place(section, after[i]) })
    and (every i, section in before {
      if i != index and after[i] != section {
        section.part_name == name and section.letter == letter and plays(after[i], before[index])
      }
    })
    and (every i, section in before {
      if section.is_locked and section.part_name != before[index].part_name { after[i] == section }
    })
}

// Both have their bodies and their pins on the same squares, so the same wires reach them.
spec fn has_same_place(a: Section, b: Section) -> Bool {
  every point: Point {
    a.has_pin_at(point) == b.has_pin_at(point) and a.has_body_at(point) == b.has_body_at(point)
  }
}

// Whether `section` has the name, letter, symbol, value and lock of `role`.
spec fn plays(section: Section, role: Section) -> Bool {
  section.name() == role.name()
    and section.symbol == role.symbol
    and section.value == role.value
    and section.is_locked == role.is_locked
}

// Returns another section as it would be in this one's place, with its marks on the same squares.
fn Section.recast_as(self, role: Section) -> Section {
  claim if succeeds { plays(result, role) and has_same_place(self, result) }

  var recast = Section { ..role, at: @at, orientation: @orientation }
  footprint = recast.footprint()
  if not footprint.has_shape_of(@footprint()) { fail Refusal.changes_shape }
  marked = @pins().filter(pin => pin.is_unused).map(pin => pin.at)
  recast.unused_pins = footprint.pins.filter(pin => marked.has(pin.at)).map(pin => pin.name)
  recast
}

// Gives a section that letter of the part at `owner`, unless a section's shape would change.
fn Parts.reassign(edit self, index: Size, owner: Size, letter: Letter) {
  require index < @sections.size,
    owner < @sections.size,
    @sections[owner].symbol.has_section(letter)

  claim if fails { self == old self }
  claim if succeeds {
    is_reassigned(old @sections, @sections, index, Section { ..(old @sections)[owner], letter })
  }

  role = Section { ..@sections[owner], letter }
  recast = @sections[index].recast_as(role)
  if @find_section(role.name()) is some(holder) {
    @sections[holder] = @sections[holder].recast_as(@sections[index])
  }

  @sections[index] = recast
}

// The section at `index` has the role, and any that had it has that section's. No other changes,
// and every pin is where it was.
spec fn is_reassigned(before: [Section], after: [Section], index: Size, role: Section) -> Bool {
  after.size == before.size and index < before.size and every i, section in before {
    has_same_place(section, after[i])
      and if i == index {
        plays(after[i], role)
      } else if section.name() == role.name() {
        plays(after[i], before[index])
      } else {
        after[i] == section
      }
  }
}

// Numbers the unlocked parts afresh: sheet by sheet, from left to right, and then from the top. A
// part takes its turn at the first of its sections.
pub fn Parts.renumber(edit self) {
  claim keeps_groups(old @sections, @sections)

  // A locked part stays just as it was, and any other changes only its number.
  claim every i, section in old @sections {
    if section.is_locked { @sections[i] == section }
  }

  claim every i, section in old @sections {
    @sections[i] == Section {
      ..section,
      part_name: PartName { ..section.part_name, number: @sections[i].part_name.number },
    }
  }

  names = names_in_reading_order(@sections)
  @sections = @sections.map(section => Section { ..section, part_name: names[section.part_name] })
}

// Returns the new name for each old one.
fn names_in_reading_order(sections: [Section]) -> Map<PartName, PartName> {
  claim every section in sections {
    result.has(section.part_name)
      and (not section.is_locked or result[section.part_name] == section.part_name)
  }

  claim is_renumbering(result)

  var names = Map<PartName, PartName>()
  for done, section in sections {
    invariant every was, name in names { name == was }
    invariant every seen in sections[..done] { not seen.is_locked or names.has(seen.part_name) }

    if section.is_locked { names[section.part_name] = section.part_name }
  }

  var taken = Set.of(names.keys()), latest = Map<Prefix, Number>()
  order = sections.map(section => (section.at, section.part_name)).sorted_by(((at, _)) => at)
  for done, (_, was) in order {
    invariant is_renumbering(names)
    invariant every _, name in names { taken.has(name) }
    invariant every seen in order[..done] { names.has(seen.1) }
    invariant every section in sections {
      if section.is_locked { names.get(section.part_name) == section.part_name }
    }

    if names.has(was) { continue }
    name = free_name(taken, PartName { ..was, number: latest.get(was.prefix) else 1 })
    taken.add(name)
    latest[was.prefix] = name.number
    names[was] = name
  }

  names
}

// Each name keeps its prefix, and no two become one.
spec fn is_renumbering(names: Map<PartName, PartName>) -> Bool {
  every was, name in names {
    name.prefix == was.prefix
      and every other_was, other in names { other_was == was or other != name }
  }
}
