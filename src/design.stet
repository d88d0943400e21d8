// Everything that the user has drawn, and the edits that can be made to it.
part design/connections, design/contents, design/queries

import json { Json }
import ./geometry { Direction, Point, Rect, SheetId }
import ./nets { Link, Nets, Node }
import ./parts { PartName, PartPin, Parts, Section, keeps_groups, names_section }
import ./refusals { Refusal }
import ./symbols { Letter, OwnSymbol }
import ./wiring { Wire, cross_at, has_end_at, has_same_lines, is_passed, lies_on }
import ./words { Line, Word }

// Labels with the same name are connected, on any sheet. A rail's label says that its net is a
// supply, such as +9V or GND.
pub data Label { at: Point, name: Word, is_rail: Bool = false }

pub fn Label.is_ground(self) -> Bool { @is_rail and @name.ends_with("GND") }

// For the warning of joined rails, a plain label counts as one if it's GND or a voltage.
pub fn Label.counts_as_rail(self) -> Bool { @is_rail or @name == "GND" or words.is_voltage(@name) }

// A net's names are listed in this order, which has those of rails first.
pub fn Label.sort_key(self) -> (Bool, Str) { (not @is_rail, @name) }

pub data Sheet { id: SheetId, title: Line }

// Every edit leaves at least one sheet. The sheets' ids are in order.
pub type Design {
  pub readonly sheets: List<Sheet>,
  pub readonly parts: Parts,
  pub readonly wires: List<Wire> = [],
  pub readonly labels: List<Label> = [],
  pub readonly own_symbols: List<OwnSymbol> = [],
}
  // The wires are tidy: none runs past a pin, a label or the end of another.
  claim every point: Point {
    if is_passed(@wires, point) {
      not is_terminal(@parts.sections, @labels, point) and not has_end_at(@wires, point)
    }
  }

pub spec fn is_terminal(sections: [Section], labels: [Label], point: Point) -> Bool {
  (any section in sections { section.has_pin_at(point) })
    or (any label in labels { label.at == point })
}

pub fn Design.new() -> Design {
  Design { sheets: [Sheet { id: 1, title: "Main" }], parts: Parts.new() }
}

fn has_shared_point(labels: [Label]) -> Bool {
  Set.of(labels.map(label => label.at)).size < labels.size
}

pub fn Design.add_sheet(edit self, title: Line) {
  id = SheetId.of(@last_sheet_id() + 1) else fail Refusal.too_many_sheets
  @sheets.push(Sheet { id, title })
}

pub fn Design.retitle_sheet(edit self, index: Size, title: Line) { @sheets[index].title = title }

// Removes a sheet and all that's on it.
pub fn Design.remove_sheet(edit self, id: SheetId) {
  if @sheets.size == 1 { fail Refusal.last_sheet }
  @sheets.retain(sheet => sheet.id != id)
  @parts.clear_sheet(id)
  @wires.retain(wire => wire.from.sheet != id)
  @labels.retain(label => label.at.sheet != id)
}

// Adds a symbol to choose from, or changes the one at `replacing`. No placed part changes.
pub fn Design.define_symbol(edit self, symbol: OwnSymbol, replacing: Size?) {
  if symbol.title.is_empty() or symbol.pins.is_empty() { fail Refusal.blank_symbol }
  for index, other in @own_symbols {
    if index != replacing and other.title == symbol.title { fail Refusal.title_is_taken }
  }

  if replacing is some(index) { @own_symbols[index] = symbol } else { @own_symbols.push(symbol) }
}

pub fn Design.remove_symbol(edit self, index: Size) { @own_symbols.remove(index) }

// Whether the wires run just where these do, and merely cross wherever these do with no knot there.
spec fn Design.shows(self, wires: [Wire]) -> Bool {
  has_same_lines(@wires, wires) and every point: Point {
    cross_at(@wires, point)
      == (cross_at(wires, point)
        and not has_end_at(wires, point)
        and not is_terminal(@parts.sections, @labels, point))
  }
}

fn tidied(wires: [Wire], parts: Parts, labels: [Label]) -> List<Wire> {
  wiring.tidy(wires, terminals_of(parts, labels))
}

// Says what a section would hide, or be hidden by. Pins may meet, which connects them.
pub fn Design.obstacle_to(self, section: Section) -> Refusal? {
  obstacle_among(@parts, @wires, @labels, section, replacing: none)
}

// `replacing` is the index of a section to leave out.
fn obstacle_among(
  parts: Parts,
  wires: [Wire],
  labels: [Label],
  section: Section,
  replacing: Size?,
) -> Refusal? {
  footprint = section.footprint()
  for index, other in parts.sections {
    if index != replacing and other.footprint().collides_with(footprint) { return :on_a_part }
  }

  if wires.any(wire => wire.extent().overlaps(footprint.body)) { return :on_a_wire }
  if labels.any(label => footprint.body.has(label.at)) { return :on_a_label }
  none
}

// Each part that was locked still is, and has the same name.
spec fn keeps_locked_names(before: [Section], after: [Section]) -> Bool {
  after.size >= before.size and every i, section in before {
    if section.is_locked {
      after[i].is_locked and after[i].part_name == section.part_name
    }
  }
}

pub fn Design.place_new_part(edit self, section: Section) {
  claim if succeeds { @shows(old @wires) }
  claim if fails { self == old self }
  claim keeps_locked_names(old @parts.sections, @parts.sections)

  // There's one more part, and no other is changed, even if it's unlocked.
  claim if succeeds {
    @parts.sections.size == old @parts.sections.size + 1
      and @parts.sections[..old @parts.sections.size] == old @parts.sections
  }

  if @obstacle_to(section) is some(refusal) { fail refusal }
  @parts.add_part(section)
  @wires = tidied(@wires, @parts, @labels)
}

// Places a section that its part lacks.
pub fn Design.place_section(edit self, section: Section) {
  claim if succeeds {
    @shows(old @wires) and @parts.sections == old @parts.sections + [section]
  }

  claim if fails { self == old self }

  if @obstacle_to(section) is some(refusal) { fail refusal }

  // allow(slow-guard): placing goes through every section anyway.
  @parts.add_section(section)
  @wires = tidied(@wires, @parts, @labels)
}

// The first step of a move: puts a section at its new place, among the wires and labels that are
// left.
pub fn Design.relocate(
  edit self,
  index: Size,
  moved: Section,
  wires: [Wire],
  take labels: List<Label>,
) {
  claim if succeeds { has_same_lines(@wires, wires) }
  claim if succeeds {
    @parts.sections == (old @parts.sections).with_item_at(index, Section {
      ..(old @parts.sections)[index],
      at: moved.at,
      orientation: moved.orientation,
    })
      and @labels == old labels
      and @sheets == old @sheets
      and @own_symbols == old @own_symbols
  }

  if obstacle_among(@parts, wires, labels, moved, replacing: index) is some(refusal) {
    fail refusal
  }

  if has_shared_point(labels) { fail Refusal.on_a_label }

  @parts.move_section(index, moved.at, moved.orientation)
  @labels = labels
  @wires = tidied(wires, @parts, @labels)
}

pub fn Design.set_value(edit self, index: Size, value: Line) {
  claim keeps_locked_names(old @parts.sections, @parts.sections)

  @parts.set_value(@parts.sections[index].part_name, value)
}

pub fn Design.rename_part(edit self, index: Size, name: PartName) {
  // Nothing changes but names and locks, and every section stays with its part.
  claim self == Design { ..old self, parts: @parts }
    and keeps_groups(old @parts.sections, @parts.sections)
  claim every i, section in old @parts.sections {
    @parts.sections[i] == Section {
      ..section,
      part_name: @parts.sections[i].part_name,
      is_locked: @parts.sections[i].is_locked,
    }
  }

  @parts.rename_part(index, name)
}

pub fn Design.name_section(edit self, index: Size, name: PartName, letter: Letter) {
  require index < @parts.sections.size

  claim if fails { self == old self }
  claim self == Design { ..old self, parts: @parts }
  claim if succeeds {
    names_section(old @parts.sections, @parts.sections, index, name, letter)
  }

  @parts.name_section(index, name, letter)
}

pub fn Design.toggle_lock(edit self, index: Size) {
  @parts.set_lock(@parts.sections[index].part_name, not @parts.sections[index].is_locked)
}

// Marks the pins at this point as meant to be unconnected, or takes that mark off if any has it.
pub fn Design.toggle_unused(edit self, point: Point) {
  claim keeps_locked_names(old @parts.sections, @parts.sections)

  here = @pins().filter(pin => pin.at == point)
  if here.is_empty() { fail Refusal.no_pin_here }
  is_marked = here.any(pin => pin.is_unused)
  for pin in here { @set_unused(pin, not is_marked) }
}

fn Design.set_unused(edit self, pin: PartPin, is_unused: Bool) {
  index = @parts.find_section(pin.section) else panic("a pin is on a section")
  var unused_pins = @parts.sections[index].unused_pins.filter(name => name != pin.name)
  if is_unused { unused_pins.push(pin.name) }
  @parts.set_unused_pins(index, unused_pins)
}

pub fn Design.renumber(edit self) {
  claim keeps_locked_names(old @parts.sections, @parts.sections)

  // Nothing changes but numbers, and every section stays with its part.
  claim self == Design { ..old self, parts: @parts }
    and keeps_groups(old @parts.sections, @parts.sections)
  claim every i, section in old @parts.sections {
    @parts.sections[i] == Section {
      ..section,
      part_name: PartName { ..section.part_name, number: @parts.sections[i].part_name.number },
    }
  }

  @parts.renumber()
}

pub fn Design.add_wires(edit self, wires: [Wire]) {
  claim self == Design { ..old self, wires: @wires }
  claim if succeeds { @shows(old @wires + wires) } else { @wires == old @wires }

  for section in @parts.sections {
    body = section.footprint().body
    if wires.any(wire => wire.extent().overlaps(body)) { fail Refusal.on_a_part }
  }

  for label in @labels {
    if wires.any(wire => @would_cross(wire, label.at)) { fail Refusal.label_at_crossing }
  }

  @wires.extend(wires)
  @wires = tidied(@wires, @parts, @labels)
}

// Whether a new wire would pass this point at right angles to one that runs straight through it.
fn Design.would_cross(self, wire: Wire, point: Point) -> Bool {
  across: List<Direction> = if wire.is_level() { [:up, :down] } else { [:left, :right] }
  wire.passes(point) and @arms_at(point) == across
}

// Adds a label, in place of any that's at the same point.
pub fn Design.put_label(edit self, label: Label) {
  claim has_same_lines(@wires, old @wires)
  claim every point: Point { cross_at(@wires, point) == cross_at(old @wires, point) }

  if @parts.sections.any(section => section.footprint().body.has(label.at)) {
    fail Refusal.on_a_part
  }

  if @is_crossing(label.at) { fail Refusal.label_at_crossing }
  if @label_at(label.at) is some(index) { @labels[index] = label } else { @labels.push(label) }
  @wires = tidied(@wires, @parts, @labels)
}

// Joins two wires that cross at this point, or parts two that are joined there.
pub fn Design.toggle_dot(edit self, point: Point) {
  claim has_same_lines(@wires, old @wires)
  claim every other: Point {
    other == point or cross_at(@wires, other) == cross_at(old @wires, other)
  }

  claim if cross_at(old @wires, point) { succeeds and not cross_at(@wires, point) }

  if @label_at(point) is not none { fail Refusal.on_a_label }
  toggled = if @is_crossing(point) {
    wiring.cut_at(@wires, Set.of([point]))
  } else {
    wiring.uncrossed(@wires, point) else fail Refusal.not_a_crossing
  }

  prove every other: Point {
    if not has_end_at(toggled, other) and not has_end_at(@wires, other) {
      cross_at(toggled, other) == cross_at(@wires, other)
    }
  } by {
    wiring.lines_decide_crossings(toggled, @wires, other)
  }

  @wires = tidied(toggled, @parts, @labels)
}

// Erases a label, or else a wire as far as the knots on either side, or else a section.
pub fn Design.erase(edit self, point: Point) {
  // No new knot appears, so no crossing gets a dot.
  claim every other: Point {
    if has_end_at(@wires, other) { has_end_at(old @wires, other) }
  }

  if @label_at(point) is some(index) {
    @labels.remove(index)
  } else if @wire_at(point) is some(index) {
    return @erase_wire(index)
  } else {
    @parts.remove_section(@section_at(point) else fail Refusal.nothing_here)
  }

  @wires = tidied(@wires, @parts, @labels)
}

pub fn Design.erase_wire(edit self, index: Size) {
  claim self == Design { ..old self, wires: @wires }
  claim every point: Point {
    if has_end_at(@wires, point) { has_end_at(old @wires, point) }
  }

  @wires.remove(index)
  @wires = tidied(@wires, @parts, @labels)
}
