// The short wires that lead from a pin to a label, and move with the pin's section.
import ./design { Design }
import ./geometry { Orientation, Point }
import ./parts { Section }
import ./refusals { Refusal }
import ./wiring { Wire }

const longest_tag = 5

// One straight wire from a pin to a label, a rail or a ground, which nothing else touches.
pub data Tag { pin: Point, label: Point }

pub fn Tag.wire(self) -> Wire { Wire.between(@pin, @label) }

// Wires are tidy, so whatever touches one, other than by crossing it, is at one of its ends.
pub spec fn is_tag(drawn: Design, tag: Tag) -> Bool {
  (tag.label.x - tag.pin.x).abs() + (tag.label.y - tag.pin.y).abs() <= 5
    and (any wire in drawn.wires {
      wire.ends_at(tag.pin) and wire.ends_at(tag.label) and every other in drawn.wires {
        if other.ends_at(tag.pin) or other.ends_at(tag.label) { other == wire }
      }
    })
    and (any label in drawn.labels { label.at == tag.label })
    and not (any label in drawn.labels { label.at == tag.pin })
    and not (any section in drawn.parts.sections { section.has_pin_at(tag.label) })
}

pub spec fn are_tags_of(drawn: Design, section: Section, found: [Tag]) -> Bool {
  every tag in found { section.has_pin_at(tag.pin) and is_tag(drawn, tag) }
}

pub spec fn has_tag_to(drawn: Design, section: Section, point: Point) -> Bool {
  any tag: Tag {
    tag.label == point and section.has_pin_at(tag.pin) and is_tag(drawn, tag)
  }
}

// Returns the tags of one of the design's sections, in the order of its pins.
pub fn find(drawn: Design, section: Section) -> List<Tag> {
  claim every tag in result { section.has_pin_at(tag.pin) and is_tag(drawn, tag) }

  all_pins = drawn.pins()
  section.pins().filter_map(pin => {
    tag = try labeled_lead(drawn, pin.at)
    is_alone = all_pins.count(other => other.at == tag.pin) == 1
      and not all_pins.any(other => other.at == tag.label)
    if is_alone { tag } else { none }
  })
}

// Returns what's a tag unless another pin touches it.
fn labeled_lead(drawn: Design, pin: Point) -> Tag? {
  wire = try drawn.wires.first_where(each => each.ends_at(pin))
  label = wire.other_end(pin)
  if wire.length() > longest_tag
      or drawn.label_at(label) is none
      or drawn.label_at(pin) is not none
      or drawn.wires.any(other => other != wire and (other.ends_at(pin) or other.ends_at(label))) {
    return none
  }

  Tag { pin, label }
}

// Returns this tag at its pin's new place, when its section has gone from one orientation to
// another.
pub fn Tag.carried(self, pin: Point, was: Orientation, now: Orientation) -> Tag {
  (x, y) = was.undo(@label.x - @pin.x, @label.y - @pin.y)
  (dx, dy) = now.apply(x, y)
  Tag { pin, label: pin.plus(dx, dy) }
}

// Draws the wires of a moved section's tags, whose labels are there already. `other_wires` are
// those that the move left alone.
pub fn lay(edit after: Design, new_tags: [Tag], other_wires: [Wire]) {
  if new_tags.is_empty() { return }
  after.add_wires(new_tags.map(tag => tag.wire()))
  refuse_swallowing(new_tags, other_wires)
}

// A tag would swallow a wire that it was laid over, and afterward nothing would show that it had.
pub fn refuse_swallowing(new_tags: [Tag], wires: [Wire]) {
  if new_tags.any(tag => wires.any(wire => tag.wire().includes(wire))) { fail Refusal.on_a_wire }
}

// Refuses tags that anything has come to touch. It's for when the move has drawn all that it will.
pub fn check(after: Design, moved: Section, new_tags: [Tag]) {
  if new_tags.is_empty() { return }
  found = find(after, moved)
  if not new_tags.all(tag => found.has(tag)) { fail Refusal.tag_is_touched }
}
