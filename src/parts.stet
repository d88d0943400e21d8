// The parts that have been placed, and their names.
import ./geometry { Orientation, Point, SheetId }
import ./symbols { Footprint, Letter, Symbol }
import ./words { Line, Prefix }

pub type Number = Int where it >= 1

pub data Name is Ordered { prefix: Prefix, number: Number }

pub Name is Shown {
  fn text(self) -> Text { "{@prefix}{@number}" }
}

pub Name is FromText {
  // Reads a name such as "R12" or "rv3".
  fn read(typed: Str) -> Name? {
    digits_at = try typed.bytes.find_where(byte => byte.is_digit())
    prefix = try Prefix.of(typed[..digits_at].upper_ascii())
    Name { prefix, number: try Number.of(try typed[digits_at..].parse_digits(10)) }
  }
}

// What a section is shown as, such as U1B. `section` is none for a part that has no sections.
pub data SectionName { name: Name, section: Letter? }

pub SectionName is Shown {
  fn text(self) -> Text {
    if @section is some(letter) { "{@name}{letter}" } else { "{@name}" }
  }
}

// One section of a part, as it's placed on a sheet. For most symbols, that's the whole part.
pub data Part {
  name: Name,
  section: Letter? = none,
  is_locked: Bool = false,
  // A part has its own copy, so changing a symbol never moves the pins of one that's wired.
  symbol: Symbol,
  value: Line = "",
  at: Point,
  orientation: Orientation = Orientation {},
  // The names of the pins that are meant to be left unconnected.
  unused_pins: List<Text> = [],
} where symbol.has_section(section), "has to be one of its symbol's sections"

// The part starts at A if it has sections, and gets its real number when it's added.
pub fn Part.new(symbol: Symbol, at: Point) -> Part {
  value = if symbol is :own(own) { own.title } else { "" }
  Part {
    name: Name { prefix: symbol.prefix(), number: 1 },
    section: symbol.letters().first(),
    symbol,
    value,
    at,
  }
}

pub fn Part.section_name(self) -> SectionName { SectionName { name: @name, section: @section } }

pub fn Part.footprint(self) -> Footprint { @symbol.footprint(@section, @at, @orientation) }

pub spec fn Part.has_pin_at(self, point: Point) -> Bool {
  @symbol.footprint(@section, @at, @orientation) returns _
    and any pin in @symbol.footprint(@section, @at, @orientation).pins { pin.at == point }
}

pub spec fn Part.has_body_at(self, point: Point) -> Bool {
  @symbol.footprint(@section, @at, @orientation) returns _
    and @symbol.footprint(@section, @at, @orientation).body.has(point)
}

// A pin of a placed part, which is written as in R1.2.
pub data PartPin { part: Name, name: Text, at: Point, is_unused: Bool }

pub PartPin is Shown {
  fn text(self) -> Text { "{@part}.{@name}" }
}

pub fn Part.pins(self) -> List<PartPin> {
  claim every point: Point {
    (any pin in result { pin.at == point }) == @has_pin_at(point)
  }

  claim every pin in result {
    pin.part == @name and pin.is_unused == @unused_pins.has(pin.name)
  }

  @footprint().pins.map(pin => PartPin {
    part: @name,
    name: pin.name,
    at: pin.at,
    is_unused: @unused_pins.has(pin.name),
  })
}

pub type Parts { pub readonly all: List<Part> }
  // No two parts have the same name.
  claim has_distinct_names(@all)

spec fn has_distinct_names(parts: [Part]) -> Bool {
  every i in 0..parts.size {
    every j in 0..i { parts[i].name != parts[j].name }
  }
}

pub fn Parts.new() -> Parts { Parts { all: [] } }

// Returns none if two of them have the same name.
pub fn Parts.of(all: [Part]) -> Parts? {
  claim (result is not none) == has_distinct_names(all)
  claim if result is some(parts) { parts.all == all }

  var names = Set<Name>()
  for done, part in all {
    invariant every name: Name {
      names.has(name) == all[..done].any(seen => seen.name == name)
    }

    if names.has(part.name) { return none }
    names.add(part.name)
  }

  Parts { all }
}

// Returns the first name that isn't taken, counting up from `first`.
fn free_name(taken: Set<Name>, first: Name) -> Name {
  claim not taken.has(result) and result.prefix == first.prefix

  var name = first
  while taken.has(name) { name.number += 1 }
  name
}

fn lowest_free_name(parts: [Part], prefix: Prefix) -> Name {
  claim every part in parts { part.name != result }

  free_name(Set.of(parts.map(part => part.name)), Name { prefix, number: 1 })
}

// Adds a part, unlocked, under the lowest number that's free.
pub fn Parts.add(edit self, part: Part) {
  // No part that's already there is renamed.
  claim @all.size == old @all.size + 1 and @all[..old @all.size] == old @all

  @all.push(Part { ..part, name: lowest_free_name(@all, part.name.prefix), is_locked: false })
}

pub fn Parts.remove(edit self, index: Size) {
  require index < @all.size

  @all.remove(index)
}

pub fn Parts.clear_sheet(edit self, id: SheetId) { @all.retain(part => part.at.sheet != id) }

// Changes everything about a part but its name.
pub fn Parts.update(edit self, index: Size, part: Part) {
  require index < @all.size

  @all[index] = Part { ..part, name: @all[index].name }
}

pub data NameIsLocked { name: Name }

// Gives a part a name, and locks it. An unlocked part that had that name gets another number.
pub fn Parts.rename(edit self, index: Size, name: Name) {
  require index < @all.size

  claim @all.size == old @all.size
  claim if succeeds {
    @all[index] == Part { ..(old @all)[index], name, is_locked: true }
  }

  claim every i, part in old @all {
    if part.is_locked and i != index { @all[i] == part }
  }

  holder = @all.find_where(part => part.name == name) else index
  if holder != index and @all[holder].is_locked { fail NameIsLocked { name } }

  @all[index].name = name
  @all[index].is_locked = true
  if holder != index { @all[holder].name = lowest_free_name(@all, name.prefix) }
}

// Numbers the unlocked parts afresh: sheet by sheet, from left to right, and then from the top.
pub fn Parts.renumber(edit self) {
  claim @all.size == old @all.size

  // A locked part stays just as it was, and any other changes only its number.
  claim every i, part in old @all {
    if part.is_locked { @all[i] == part }
  }

  claim every i, part in old @all {
    @all[i] == Part { ..part, name: Name { ..part.name, number: @all[i].name.number } }
  }

  names = names_in_reading_order(@all)
  @all = List.filled_by(@all.size, i => Part { ..@all[i], name: names[i] })
}

// Returns a name for each part.
fn names_in_reading_order(parts: [Part]) -> List<Name> {
  proved require has_distinct_names(parts)

  claim keeps_prefixes_and_locks(parts, result)
  claim every i in 0..result.size {
    every j in 0..i { result[i] != result[j] }
  }

  var names = parts.map(part => part.name)
  var taken = Set.of(parts.filter(part => part.is_locked).map(part => part.name))
  var latest = Map<Prefix, Number>()
  order = List.filled_by(parts.size, i => i).sorted_by(i => parts[i].at)

  // Every part gets its turn, so by the end each name is locked or has just been given out.
  prove every i in 0..parts.size { order.has(i) }
  for done, index in order {
    invariant every i in 0..parts.size {
      if parts[i].is_locked or order[..done].has(i) { taken.has(names[i]) }
    }

    invariant every i in 0..parts.size {
      every j in 0..i {
        if (parts[i].is_locked or order[..done].has(i))
            and (parts[j].is_locked or order[..done].has(j)) {
          names[i] != names[j]
        }
      }
    }

    if parts[index].is_locked { continue }
    prefix = parts[index].name.prefix
    name = free_name(taken, Name { prefix, number: latest.get(prefix) else 1 })
    taken.add(name)
    latest[prefix] = name.number
    names[index] = name
  }

  names
}

spec fn keeps_prefixes_and_locks(parts: [Part], names: [Name]) -> Bool {
  names.size == parts.size and every i, part in parts {
    names[i].prefix == part.name.prefix and (not part.is_locked or names[i] == part.name)
  }
}
