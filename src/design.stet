// Everything that the user has drawn, and the edits that can be made to it.
import ./geometry { Direction, Point }
import ./parts { Name, Part, Parts }
import ./wiring { Wire }
import ./words { Line }

// Why an edit can't be made. The design is then as it was.
pub table Refusal | message: Str {
  on_a_part       | "A part is in the way."
  nothing_here    | "There's nothing under the cursor."
  on_a_wire       | "A wire is in the way."
  not_a_crossing  | "A dot goes where two wires cross. Other joints get theirs by themselves."
  no_part_here    | "Put the cursor on a part first."
  name_is_locked  | "Another part has that name, and it's locked."
  bad_name        | "A name is letters and then a number, such as R12."
  bad_text        | "That can't have control characters."
}

// Every edit leaves the wires tidy.
pub type Design { pub readonly parts: Parts, pub readonly wires: List<Wire> = [] }

pub fn Design.new() -> Design { Design { parts: Parts.new() } }

// Returns the index of the part that has its body, or else a pin, at this point.
pub fn Design.part_at(self, point: Point) -> Size? {
  @parts.all.find_where(part => part.footprint().body.has(point))
    else @parts.all.find_where(part => part.footprint().pins.any(pin => pin.at == point))
}

// Returns the index of a wire at this point. At a crossing, that's the level one.
pub fn Design.wire_at(self, point: Point) -> Size? {
  @wires.find_where(wire => wire.is_level() and wire.extent().has(point))
    else @wires.find_where(wire => wire.extent().has(point))
}

pub fn Design.is_crossing(self, point: Point) -> Bool {
  @wires.count(wire => wire.passes(point)) == 2
}

// Returns the directions in which wires leave a point.
pub fn Design.arms_at(self, point: Point) -> List<Direction> {
  Direction.all.filter(direction => @wires.any(wire => wire.leaves(point, direction)))
}

// Returns the points that have a pin.
pub fn Design.terminals(self) -> Set<Point> {
  Set.of(@parts.all.flat_map(part => part.footprint().pins.map(pin => pin.at)))
}

fn Design.tidy(edit self) { @wires = wiring.tidy(@wires, @terminals()) }

// Says what a part would hide, or be hidden by. Pins may meet, which connects them.
pub fn Design.obstacle_to(self, part: Part) -> Refusal? {
  footprint = part.footprint()
  if @parts.all.any(other => other.footprint().collides_with(footprint)) { return :on_a_part }
  if @wires.any(wire => wire.extent().overlaps(footprint.body)) { return :on_a_wire }
  none
}

pub fn Design.place(edit self, part: Part) {
  if @obstacle_to(part) is some(refusal) { fail refusal }
  @parts.add(part)
  @tidy()
}

pub fn Design.set_value(edit self, index: Size, value: Line) {
  @parts.update(index, Part { ..@parts.all[index], value })
}

pub fn Design.rename(edit self, index: Size, name: Name) {
  @parts.rename(index, name) catch _ { fail Refusal.name_is_locked }
}

pub fn Design.toggle_lock(edit self, index: Size) {
  @parts.update(index, Part { ..@parts.all[index], is_locked: not @parts.all[index].is_locked })
}

pub fn Design.renumber(edit self) { @parts.renumber() }

pub fn Design.add_wires(edit self, wires: [Wire]) {
  for part in @parts.all {
    body = part.footprint().body
    if wires.any(wire => wire.extent().overlaps(body)) { fail Refusal.on_a_part }
  }

  @wires.extend(wires)
  @tidy()
}

// Joins two wires that cross at this point, or parts two that are joined there.
pub fn Design.toggle_dot(edit self, point: Point) {
  if @is_crossing(point) {
    @wires = wiring.cut_at(@wires, Set.of([point]))
  } else {
    @wires = wiring.uncrossed(@wires, point) else fail Refusal.not_a_crossing
  }

  @tidy()
}

// Erases a wire as far as the knots on either side, or else a part.
pub fn Design.erase(edit self, point: Point) {
  if @wire_at(point) is some(index) {
    @wires.remove(index)
  } else {
    @parts.remove(@part_at(point) else fail Refusal.nothing_here)
  }

  @tidy()
}
