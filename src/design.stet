// Everything that the user has drawn, and the edits that can be made to it.
import ./geometry { Point }
import ./parts { Part, Parts }

// Why an edit can't be made. The design is then as it was.
pub table Refusal | message: Str {
  on_a_part       | "A part is in the way."
  nothing_here    | "There's nothing under the cursor."
}

pub type Design { pub readonly parts: Parts }

pub fn Design.new() -> Design { Design { parts: Parts.new() } }

// Returns the index of the part that has its body, or else a pin, at this point.
pub fn Design.part_at(self, point: Point) -> Size? {
  @parts.all.find_where(part => part.footprint().body.has(point))
    else @parts.all.find_where(part => part.footprint().pins.any(pin => pin.at == point))
}

// Says what a part would hide, or be hidden by. Pins may meet, which connects them.
pub fn Design.obstacle_to(self, part: Part) -> Refusal? {
  footprint = part.footprint()
  if @parts.all.any(other => other.footprint().collides_with(footprint)) { return :on_a_part }
  none
}

pub fn Design.place(edit self, part: Part) {
  if @obstacle_to(part) is some(refusal) { fail refusal }
  @parts.add(part)
}

pub fn Design.erase(edit self, point: Point) {
  @parts.remove(@part_at(point) else fail Refusal.nothing_here)
}
