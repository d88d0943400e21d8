// Edits to wires, dots and labels, and the eraser.
part of design

pub fn Design.add_wires(edit self, wires: [Wire]) {
  claim self == Design { ..old self, wires: @wires }
  claim if succeeds { @shows(old @wires + wires) } else { @wires == old @wires }

  for section in @parts.sections {
    body = section.footprint().body
    if wires.any(wire => wire.extent().overlaps(body)) { fail Refusal.on_a_part }
  }

  for label in @labels {
    if wires.any(wire => @would_cross(wire, label.at)) { fail Refusal.label_at_crossing }
  }

  @wires.extend(wires)
  @wires = tidied(@wires, @parts, @labels)
}

// Whether a new wire would pass this point at right angles to one that runs straight through it.
fn Design.would_cross(self, wire: Wire, point: Point) -> Bool {
  across: List<Direction> = if wire.is_level() { [:up, :down] } else { [:left, :right] }
  wire.passes(point) and @arms_at(point) == across
}

// Adds a label, in place of any that's at the same point.
pub fn Design.put_label(edit self, label: Label) {
  claim has_same_lines(@wires, old @wires)
  claim every point: Point { cross_at(@wires, point) == cross_at(old @wires, point) }

  if @parts.sections.any(section => section.footprint().body.has(label.at)) {
    fail Refusal.on_a_part
  }

  if @is_crossing(label.at) { fail Refusal.label_at_crossing }
  if @label_at(label.at) is some(index) { @labels[index] = label } else { @labels.push(label) }
  @wires = tidied(@wires, @parts, @labels)
}

// Joins two wires that cross at this point, or parts two that are joined there.
pub fn Design.toggle_dot(edit self, point: Point) {
  claim has_same_lines(@wires, old @wires)
  claim every other: Point {
    other == point or cross_at(@wires, other) == cross_at(old @wires, other)
  }

  claim if cross_at(old @wires, point) { succeeds and not cross_at(@wires, point) }

  if @label_at(point) is not none { fail Refusal.on_a_label }
  toggled = if @is_crossing(point) {
    wiring.cut_at(@wires, Set.of([point]))
  } else {
    wiring.uncrossed(@wires, point) else fail Refusal.not_a_crossing
  }

  prove every other: Point {
    if not has_end_at(toggled, other) and not has_end_at(@wires, other) {
      cross_at(toggled, other) == cross_at(@wires, other)
    }
  } by {
    wiring.lines_decide_crossings(toggled, @wires, other)
  }

  @wires = tidied(toggled, @parts, @labels)
}

// Erases a label, or else a wire as far as the knots on either side, or else a section.
pub fn Design.erase(edit self, point: Point) {
  // No new knot appears, so no crossing gets a dot.
  claim every other: Point {
    if has_end_at(@wires, other) { has_end_at(old @wires, other) }
  }

  if @label_at(point) is some(index) {
    @labels.remove(index)
  } else if @wire_at(point) is some(index) {
    return @erase_wire(index)
  } else {
    @parts.remove_section(@section_at(point) else fail Refusal.nothing_here)
  }

  @wires = tidied(@wires, @parts, @labels)
}

pub fn Design.erase_wire(edit self, index: Size) {
  claim self == Design { ..old self, wires: @wires }
  claim every point: Point {
    if has_end_at(@wires, point) { has_end_at(old @wires, point) }
  }

  @wires.remove(index)
  @wires = tidied(@wires, @parts, @labels)
}
