// Finds room on the sheets for the text that goes beside each section and label, so that it hides
// as little as it can. Two characters fit in a square.
import extra/tui
import ./design { Design, Label }
import ./geometry { Direction, Point, Rect }
import ./parts { Section }
import ./symbols { Footprint, Pin }

pub type Align = left | center | right

pub type Subject = name | locked_name | value | label | pin | pin_number

// The text begins at `at`, is centered on it or ends there, as `align` says. It's `is_crowded` if
// there was no room for it, so that it overlaps something.
pub data Caption { text: Text, subject: Subject, at: Point, align: Align, is_crowded: Bool = false }

// Returns how many columns to the right of `at` the text begins.
pub fn Caption.shift(self) -> Int {
  last = tui.display_width(@text) - 1

  // A section's art spills one column past its body.
  gap = if @subject is :name | :locked_name | :value { 1 } else { 0 }
  match @align {
    :left => gap
    :center => -last / 2
    :right => -last - gap
  }
}

pub fn Caption.room(self) -> Rect {
  last = @shift() + tui.display_width(@text) - 1
  Rect { low: @at.plus(@shift().floor_div(2), 0), high: @at.plus(last.ceil_div(2), 0) }
}

// An upright wire is kept by its sheet and its column, and anything else by its sheet and each of
// its rows.
type Areas {
  by_row: Map<(Int, Int), List<Rect>> = Map(),
  by_column: Map<(Int, Int), List<Rect>> = Map(),
}

fn Areas.add(edit self, area: Rect) {
  if area.low.x == area.high.x {
    @by_column.get_or_insert((area.low.sheet, area.low.x), []).push(area)
  } else {
    for y in area.low.y..=area.high.y { @by_row.get_or_insert((area.low.sheet, y), []).push(area) }
  }
}

// Returns how many of them overlap a strip that's one row high.
fn Areas.count_in(self, strip: Rect) -> Int {
  var count = overlap_count(@by_row, (strip.low.sheet, strip.low.y), strip)
  for x in strip.low.x..=strip.high.x {
    count += overlap_count(@by_column, (strip.low.sheet, x), strip)
  }

  count
}

// The same for the strip and the squares around it. One that's in several rows counts in each.
fn Areas.count_around(self, strip: Rect) -> Int {
  [-1, 0, 1].sum(dy => @count_in(Rect {
    low: strip.low.plus(-1, dy),
    high: strip.high.plus(1, dy),
  }))
}

fn overlap_count(index: Map<(Int, Int), List<Rect>>, key: (Int, Int), room: Rect) -> Int {
  areas = index.get(key) else return 0
  areas.count(area => area.overlaps(room))
}

// What's on the sheets so far. `lines` has the wires and the pins.
type Clutter {
  lines: Areas = Areas {},
  bodies: Areas = Areas {},
  labels: Areas = Areas {},
  captions: Areas = Areas {},
}

// Returns how many things these captions would overlap: first those that would make them
// unreadable even in the exported drawing, and then the lines.
fn Clutter.clashes(self, layout: [Caption]) -> (Int, Int) {
  rooms = layout.map(caption => caption.room())
  (
    rooms.sum(room => @bodies.count_in(room) + @labels.count_in(room) + @captions.count_in(room)),
    rooms.sum(room => @lines.count_in(room)),
  )
}

// Returns 2 if there's something right beside these captions, 1 if it's just above or below them,
// and otherwise 0.
fn closeness(layout: [Caption], is_in: fn(Rect) -> Bool) -> Int {
  rooms = layout.map(caption => caption.room())
  if rooms.any(room => is_in(Rect { low: room.low.step(:left), high: room.high.step(:right) })) {
    return 2
  }

  is_above_or_below = rooms.any(room => [-1, 1].any(dy => {
    is_in(Rect { low: room.low.plus(0, dy), high: room.high.plus(0, dy) })
  }))

  if is_above_or_below { 1 } else { 0 }
}

// Whether a reader would take these captions to be about some other label or section than their
// owner.
fn Clutter.misleads(self, layout: [Caption], owner: Rect) -> Bool {
  others = if layout[0].subject is :label { @labels } else { @bodies }
  closeness(layout, strip => others.count_in(strip) > 0)
    > closeness(layout, strip => owner.overlaps(strip))
}

// Takes the first of these layouts that has the fewest clashes, of those that don't mislead.
fn Clutter.settle(edit self, layouts: [List<Caption>], owner: Rect) -> List<Caption> {
  best = layouts.first_where(layout => @clashes(layout) == (0, 0) and not @misleads(layout, owner))
    else layouts.filter(layout => not @misleads(layout, owner)).min_by(layout => @clashes(layout))
    else panic("one layout is right beside its owner")
  placed = best.map(caption => Caption { ..caption, is_crowded: @clashes([caption]) != (0, 0) })
  for caption in placed { @captions.add(caption.room()) }
  placed
}

fn section_layouts(section: Section, body: Rect) -> List<List<Caption>> {
  (left, right) = (body.low.x - 1 - section.at.x, body.high.x + 1 - section.at.x)
  (top, bottom) = (body.low.y - 1 - section.at.y, body.high.y + 1 - section.at.y)
  extra = if section.value.is_empty() { 0 } else { 1 }

  // Each has the column, the name's row and the value's row, from the section's center.
  places: List<(Int, Int, Int, Align)> = [
    (0, top, bottom, :center),
    (right, -extra, 0, :left),
    (left, -extra, 0, :right),
    (0, top - extra, top, :center),
    (0, bottom, bottom + 1, :center),
    (right + 1, -extra, 0, :left),
    (left - 1, -extra, 0, :right),
    (right, top - extra, top, :left),
    (left, top - extra, top, :right),
    (right, bottom, bottom + 1, :left),
    (left, bottom, bottom + 1, :right),
  ]

  subject: Subject = if section.is_locked { :locked_name } else { :name }
  name = Caption { text: "{section.name()}", subject, at: section.at, align: :right }
  value = Caption { text: section.value, subject: :value, at: section.at, align: :left }
  stacked = places.map(((dx, name_dy, value_dy, align)) => [
    Caption { ..name, at: section.at.plus(dx, name_dy), align },
    Caption { ..value, at: section.at.plus(dx, value_dy), align },
  ])

  // Between two sections there may be only one row for both.
  in_one_row = [top, bottom].map(dy => [
    Caption { ..name, at: section.at.plus(0, dy) },
    Caption { ..value, at: section.at.plus(0, dy) },
  ])

  (stacked + in_one_row).map(lines => lines.filter(line => not line.text.is_empty()))
}

fn label_layouts(label: Label) -> List<List<Caption>> {
  above: (Int, Int, Align) = (0, -1, :center)
  below: (Int, Int, Align) = (0, 1, :center)
  sides: List<(Int, Int, Align)> = [(1, 0, :left), (-1, 0, :right)]
  corners: List<(Int, Int, Align)> = [
    (1, -1, :left),
    (-1, -1, :right),
    (1, 1, :left),
    (-1, 1, :right),
  ]
  var places = sides
  if label.is_rail {
    places.insert(0, if label.is_ground() { below } else { above })
  }

  (places + [above, below] + corners).map(((dx, dy, align)) => {
    [Caption { text: label.name, subject: :label, at: label.at.plus(dx, dy), align }]
  })
}

// Returns the names that go inside the box of a user's own symbol.
pub fn pin_names(footprint: Footprint) -> List<Caption> {
  footprint.pins.map(pin => {
    align: Align = match pin.inward {
      :right => :left
      :left => :right
      :up | :down => :center
    }

    Caption { text: pin.name, subject: :pin, at: pin.at.step(pin.inward, 2), align }
  })
}

// Returns a pin's number at each place that it may have: beside the pin, and then a square in or
// out from there.
fn number_captions(pin: Pin) -> List<Caption> {
  sides: List<Direction> = if pin.inward is :left | :right { [:up, :down] } else { [:right, :left] }
  [0, 1, -1].flat_map(steps => sides.map(side => {
    at = pin.at.step(side).step(pin.inward, steps)

    // A second digit goes away from the pin, or else away from the body.
    is_leftward = if at.x == pin.at.x { pin.inward is :right } else { at.x < pin.at.x }
    Caption {
      text: pin.name,
      subject: :pin_number,
      at,
      align: if is_leftward { :right } else { :left },
    }
  }))
}

// Returns the numbers of stock sections' pins, where there's room that's next to no other pin.
fn Clutter.settle_numbers(edit self, drawn: Design) -> List<Caption> {
  numbered = drawn.parts.sections.filter(
    section => section.symbol is :stock(_) and section.letter is not none
  )
  if numbered.is_empty() { return [] }

  var pins = Areas {}, numbers = List<Caption>()
  for pin in drawn.pins() { pins.add(Rect.between(pin.at, pin.at)) }
  for pin in numbered.flat_map(section => section.footprint().pins) {
    places = number_captions(pin)
    number = places.first_where(
      place => @clashes([place]) == (0, 0) and pins.count_around(place.room()) == 1
    ) else continue
    @captions.add(number.room())
    numbers.push(number)
  }

  numbers
}

pub fn lay_out(drawn: Design) -> List<Caption> {
  var clutter = Clutter {}, captions = List<Caption>()
  for wire in drawn.wires { clutter.lines.add(wire.extent()) }
  for pin in drawn.pins() { clutter.lines.add(Rect.between(pin.at, pin.at)) }
  for section in drawn.parts.sections { clutter.bodies.add(section.footprint().body) }
  for label in drawn.labels { clutter.labels.add(Rect.between(label.at, label.at)) }

  for label in drawn.labels {
    mark = Rect.between(label.at, label.at)
    captions.append(clutter.settle(label_layouts(label), mark))
  }

  for section in drawn.parts.sections {
    body = section.footprint().body
    captions.append(clutter.settle(section_layouts(section, body), body))
  }

  captions.append(clutter.settle_numbers(drawn))
  captions
}
