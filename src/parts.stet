// The parts that have been placed, and their names.
part parts/naming, parts/numbering

import json { Json }
import ./geometry { Orientation, Point, SheetId }
import ./refusals { Refusal }
import ./symbols { Footprint, Letter, Symbol }
import ./words { Line, Prefix }

pub type Number = Int where it >= 1

pub data PartName is Ordered { prefix: Prefix, number: Number }

pub PartName is Shown {
  fn text(self) -> Text { "{@prefix}{@number}" }
}

pub PartName is FromText {
  // Reads a name such as "R12" or "rv3".
  fn read(typed: Str) -> PartName? {
    digits_at = try typed.bytes.find_where(byte => byte.is_digit())
    prefix = try Prefix.of(typed[..digits_at].upper_ascii())
    PartName { prefix, number: try Number.of(try typed[digits_at..].parse_digits(10)) }
  }
}

// What a section is shown as, such as U1B. `letter` is none for a part that has no sections.
pub data SectionName { part_name: PartName, letter: Letter? }

pub SectionName is Shown {
  fn text(self) -> Text {
    if @letter is some(letter) { "{@part_name}{letter}" } else { "{@part_name}" }
  }
}

pub SectionName is FromText {
  // Reads a name such as "U2B" or "r12".
  fn read(typed: Str) -> SectionName? {
    if PartName.read(typed) is some(name) { return SectionName { part_name: name, letter: none } }
    var rest = typed.upper_ascii()
    letter = try Letter.of(try rest.pop())
    SectionName { part_name: try PartName.read(rest), letter }
  }
}

pub fn SectionName.sort_key(self) -> (PartName, Letter) { (@part_name, @letter else 'A') }

// What's placed on a sheet. Most parts are just one of these, which has no letter.
pub data Section {
  part_name: PartName,
  letter: Letter? = none,
  is_locked: Bool = false,
  // Each has its own copy, so changing a symbol never moves the pins of one that's wired.
  symbol: Symbol,
  value: Line = "",
  at: Point,
  orientation: Orientation = Orientation {},
  // The names of the pins that are meant to be left unconnected.
  unused_pins: List<Text> = [],
} where symbol.has_section(letter), "has to be one of its symbol's sections"

// Saved files have older names for these two.
pub Section is Json { part_name as "name", letter as "section" }

// Returns a new part's first section. The part gets its real number when it's added.
pub fn Section.new(symbol: Symbol, at: Point) -> Section {
  value = if symbol is :own(own) { own.title } else { "" }
  Section {
    part_name: PartName { prefix: symbol.prefix(), number: 1 },
    letter: symbol.letters().first(),
    symbol,
    value,
    at,
  }
}

pub fn Section.name(self) -> SectionName { SectionName { part_name: @part_name, letter: @letter } }

pub fn Section.footprint(self) -> Footprint { @symbol.footprint(@letter, @at, @orientation) }

pub spec fn Section.has_pin_at(self, point: Point) -> Bool {
  @symbol.footprint(@letter, @at, @orientation) returns _
    and any pin in @symbol.footprint(@letter, @at, @orientation).pins { pin.at == point }
}

pub spec fn Section.has_body_at(self, point: Point) -> Bool {
  @symbol.footprint(@letter, @at, @orientation) returns _
    and @symbol.footprint(@letter, @at, @orientation).body.has(point)
}

// Whether `moved` differs only in where it is and how it's turned.
pub spec fn is_moved(section: Section, moved: Section) -> Bool {
  moved == Section { ..section, at: moved.at, orientation: moved.orientation }
}

// A placed pin. It's written by its part's name alone, as in U1.5, whichever section it's on.
pub data PartPin { section: SectionName, name: Text, at: Point, is_unused: Bool }

pub PartPin is Shown {
  fn text(self) -> Text { "{@section.part_name}.{@name}" }
}

pub fn Section.pins(self) -> List<PartPin> {
  claim every point: Point {
    (any pin in result { pin.at == point }) == @has_pin_at(point)
  }

  claim every pin in result {
    pin.section == @name() and pin.is_unused == @unused_pins.has(pin.name)
  }

  @footprint().pins.map(pin => PartPin {
    section: @name(),
    name: pin.name,
    at: pin.at,
    is_unused: @unused_pins.has(pin.name),
  })
}

pub type Parts { pub readonly sections: List<Section> }
  // A part's sections share one symbol, value and lock, and none is there twice. So a part that has
  // no sections has its name to itself.
  claim are_consistent(@sections)

spec fn are_consistent(sections: [Section]) -> Bool {
  every i in 0..sections.size {
    every j in 0..i { can_coexist(sections[i], sections[j]) }
  }
}

spec fn can_coexist(a: Section, b: Section) -> Bool {
  a.part_name != b.part_name
    or (a.letter != b.letter
      and a.symbol == b.symbol
      and a.value == b.value
      and a.is_locked == b.is_locked)
}

// Whether these two could be sections of one part.
fn Section.is_like(self, other: Section) -> Bool {
  @symbol == other.symbol and @value == other.value and @is_locked == other.is_locked
}

pub fn Parts.new() -> Parts { Parts { sections: [] } }

// Returns none if two that have the same name aren't different sections of one part.
pub fn Parts.of(sections: [Section]) -> Parts? {
  claim (result is not none) == are_consistent(sections)
  claim if result is some(parts) { parts.sections == sections }

  var placed = Set<SectionName>(), latest = Map<PartName, Size>()
  for done, section in sections {
    invariant every name: SectionName {
      placed.has(name) == sections[..done].any(seen => seen.name() == name)
    }

    invariant every name, index in latest { index < done and sections[index].part_name == name }
    invariant every seen in sections[..done] { latest.has(seen.part_name) }

    if placed.has(section.name()) { return none }
    if latest.get(section.part_name) is some(index) and not section.is_like(sections[index]) {
      return none
    }

    placed.add(section.name())
    latest[section.part_name] = done
  }

  Parts { sections }
}

// Returns the index of a section, if it's placed.
pub fn Parts.find_section(self, wanted: SectionName) -> Size? {
  @sections.find_where(section => section.name() == wanted)
}

// Starts a new part, unlocked, under the lowest number that's free.
pub fn Parts.add_part(edit self, section: Section) {
  // No part that's already there is renamed, or gains a section.
  claim @sections.size == old @sections.size + 1
    and @sections[..old @sections.size] == old @sections
  claim every other in old @sections { other.part_name != @sections[old @sections.size].part_name }

  name = lowest_free_name(@sections.map(other => other.part_name), section.part_name.prefix)
  @sections.push(Section { ..section, part_name: name, is_locked: false })
}

// Adds a section that its part lacks.
pub fn Parts.add_section(edit self, section: Section) {
  require @sections.all(
    other => other.part_name != section.part_name
      or (other.letter != section.letter and other.is_like(section))
  )

  claim @sections == old @sections + [section]

  @sections.push(section)
}

pub fn Parts.remove_section(edit self, index: Size) {
  require index < @sections.size

  @sections.remove(index)
}

pub fn Parts.clear_sheet(edit self, id: SheetId) {
  @sections.retain(section => section.at.sheet != id)
}

pub fn Parts.move_section(edit self, index: Size, at: Point, orientation: Orientation) {
  require index < @sections.size

  @sections[index].at = at
  @sections[index].orientation = orientation
}

pub fn Parts.set_unused_pins(edit self, index: Size, unused_pins: [Text]) {
  require index < @sections.size

  edit section = @sections[index]
  section.unused_pins = unused_pins
}

pub fn Parts.set_value(edit self, name: PartName, value: Line) {
  @sections = @sections.map(section => if section.part_name == name {
    Section { ..section, value }
  } else {
    section
  })
}

pub fn Parts.set_lock(edit self, name: PartName, is_locked: Bool) {
  @sections = @sections.map(section => if section.part_name == name {
    Section { ..section, is_locked }
  } else {
    section
  })
}

// Two sections are in one part afterward exactly if they were before.
pub spec fn keeps_groups(before: [Section], after: [Section]) -> Bool {
  after.size == before.size and every i in 0..before.size {
    every j in 0..before.size {
      (after[i].part_name == after[j].part_name) == (before[i].part_name == before[j].part_name)
    }
  }
}
