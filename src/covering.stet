// Finds the sections that have something under them, which a file that was edited by hand may have.
import ./design { Design }
import ./geometry { Point, Rect }
import ./parts { Section, SectionName }
import ./wiring { lies_on }

// Whether the section's body covers a wire, a label, or another section's pin or body at this
// point.
pub spec fn covers_something(drawn: Design, section: Section, point: Point) -> Bool {
  section.has_body_at(point)
    and ((any wire in drawn.wires { lies_on(point, wire) })
      or (any label in drawn.labels { label.at == point })
      or (any other in drawn.parts.sections {
        other.name() != section.name() and (other.has_pin_at(point) or other.has_body_at(point))
      }))
}

// A section, and a square at which it covers something.
pub data Cover { section: SectionName, at: Point }

// Returns a Cover for each section that has anything under it, in the order of their names.
pub fn find(drawn: Design) -> List<Cover> {
  claim every section in drawn.parts.sections {
    every point: Point {
      if covers_something(drawn, section, point) {
        any cover in result { cover.section == section.name() }
      }
    }
  }

  claim every cover in result {
    any section in drawn.parts.sections {
      section.name() == cover.section and covers_something(drawn, section, cover.at)
    }
  }

  covers = covered_squares(drawn)
    .map(((index, at)) => Cover { section: drawn.parts.sections[index].name(), at })
  covers.sorted_by(cover => cover.section.sort_key())
}

// The same, with each section's index in place of its name.
fn covered_squares(drawn: Design) -> List<(Size, Point)> {
  claim every i, section in drawn.parts.sections {
    every point: Point {
      if covers_something(drawn, section, point) {
        any found in result { found.0 == i }
      }
    }
  }

  claim every found in result {
    found.0 < drawn.parts.sections.size
      and covers_something(drawn, drawn.parts.sections[found.0], found.1)
  }

  bodies = body_patches(drawn.parts.sections)
  things = all_patches(drawn)
  search(bodies, things)
    .map(((body, thing)) => (body.owner else panic("a body is a section's"), body.meeting(thing)))
}

// The squares that something takes up. For a body or a pin, `owner` is its section's index.
data Patch { area: Rect, owner: Size? = none }

// Returns the top left of the squares that both patches have, if they have any.
fn Patch.meeting(self, other: Patch) -> Point { Rect.between(@area.low, other.area.low).high }

fn Patch.hides(self, other: Patch) -> Bool {
  @area.has(@meeting(other)) and other.area.has(@meeting(other)) and @owner != other.owner
}

// Whether one of these things is at the point, and doesn't belong to the section at `index`.
spec fn is_foreign(things: [Patch], index: Size, point: Point) -> Bool {
  any thing in things { thing.owner != index and thing.area.has(point) }
}

fn body_patches(sections: [Section]) -> List<Patch> {
  claim result.size == sections.size
  claim every i, section in sections {
    result[i].owner == i
      and every point: Point { result[i].area.has(point) == section.has_body_at(point) }
  }

  List.filled_by(sections.size, i => Patch { area: sections[i].footprint().body, owner: i })
}

fn pin_patches(sections: [Section]) -> List<Patch> {
  claim every index: Size {
    every point: Point {
      is_foreign(result, index, point)
        == any i, section in sections { i != index and section.has_pin_at(point) }
    }
  }

  var patches = List<Patch>()
  for owner, section in sections {
    patches.append(section.footprint().pins
      .map(pin => Patch { area: Rect { low: pin.at, high: pin.at }, owner }))
  }

  patches
}

fn all_patches(drawn: Design) -> List<Patch> {
  claim every i, section in drawn.parts.sections {
    every point: Point {
      covers_something(drawn, section, point)
        == (section.has_body_at(point) and is_foreign(result, i, point))
    }
  }

  drawn.wires.map(wire => Patch { area: wire.extent() })
    + drawn.labels.map(label => Patch { area: Rect { low: label.at, high: label.at } })
    + pin_patches(drawn.parts.sections)
    + body_patches(drawn.parts.sections)
}

// A group of this many bodies is quicker to search than to halve.
const small_group = 16

// Pairs each body that hides anything with one thing that it hides. This runs after every edit, so
// it halves the bodies again and again, and keeps for each group only the things that are near it.
fn search(bodies: [Patch], things: [Patch]) -> List<(Patch, Patch)> {
  claim every pair in result {
    bodies.has(pair.0) and things.has(pair.1) and pair.0.hides(pair.1)
  }

  claim every body in bodies {
    if any thing in things { body.hides(thing) } {
      any pair in result { pair.0 == body }
    }
  }

  reach = Reach.of(bodies) else return []
  near = things.filter(thing => reach.overlaps(thing.area))
  if bodies.size <= small_group {
    return bodies.filter_map(body => (body, try near.first_where(thing => body.hides(thing))))
  }

  is_wide = reach.high.x - reach.low.x > reach.high.y - reach.low.y
  ordered = bodies.sorted_by(
    body => (body.area.low.sheet, if is_wide { body.area.low.x } else { body.area.low.y })
  )
  half = ordered.size / 2
  search(ordered[..half], near) + search(ordered[half..], near)
}

// The least and the greatest sheet, column and row that some patches have.
data Reach { low: Point, high: Point }

fn Reach.of(patches: [Patch]) -> Reach? {
  claim (result is none) == patches.is_empty()
  claim if result is some(reach) {
    every patch in patches { reach.has(patch.area) }
  }

  first = try patches.first()
  var low = first.area.low, high = first.area.low
  for patch in patches {
    (from, to) = (patch.area.low, patch.area.high)
    low = Point { sheet: min(low.sheet, from.sheet), x: min(low.x, from.x), y: min(low.y, from.y) }
    high = Point { sheet: max(high.sheet, from.sheet), x: max(high.x, to.x), y: max(high.y, to.y) }
  }

  Reach { low, high }
}

spec fn Reach.has(self, area: Rect) -> Bool {
  @low.sheet <= area.low.sheet <= @high.sheet
    and @low.x <= area.low.x
    and area.high.x <= @high.x
    and @low.y <= area.low.y
    and area.high.y <= @high.y
}

fn Reach.overlaps(self, area: Rect) -> Bool {
  @low.sheet <= area.low.sheet <= @high.sheet
    and area.overlaps(Rect { low: Point { ..@low, sheet: area.low.sheet }, high: @high })
}
