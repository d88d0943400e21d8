// Finds room on the sheets for the text that goes beside each part and label, so that it hides as
// little as it can. Two characters fit in a square.
import extra/tui
import ./design { Design, Label }
import ./geometry { Point, Rect }
import ./parts { Part }
import ./symbols { Footprint }

pub type Align = left | center | right

pub type Subject = name | locked_name | value | label | pin

// The text begins at `at`, is centered on it or ends there, as `align` says.
pub data Caption { text: Text, subject: Subject, at: Point, align: Align }

// Returns how many columns to the right of `at` the text begins.
pub fn Caption.shift(self) -> Int {
  last = tui.display_width(@text) - 1

  // A part's art spills one column past its body.
  gap = if @subject is :name | :locked_name | :value { 1 } else { 0 }
  match @align {
    :left => gap
    :center => -last / 2
    :right => -last - gap
  }
}

pub fn Caption.room(self) -> Rect {
  last = @shift() + tui.display_width(@text) - 1
  Rect { low: @at.plus(@shift().floor_div(2), 0), high: @at.plus(last.ceil_div(2), 0) }
}

// What's on the sheets so far. An upright wire is kept by its sheet and its column, and anything
// else by its sheet and each of its rows.
type Clutter {
  by_row: Map<(Int, Int), List<Rect>> = Map(),
  by_column: Map<(Int, Int), List<Rect>> = Map(),
}

fn Clutter.add(edit self, area: Rect) {
  if area.low.x == area.high.x {
    @by_column.get_or_insert((area.low.sheet, area.low.x), []).push(area)
  } else {
    for y in area.low.y..=area.high.y { @by_row.get_or_insert((area.low.sheet, y), []).push(area) }
  }
}

// Returns how many things a caption would overlap.
fn Clutter.clashes(self, caption: Caption) -> Int {
  room = caption.room()
  var count = overlap_count(@by_row, (room.low.sheet, room.low.y), room)
  for x in room.low.x..=room.high.x {
    count += overlap_count(@by_column, (room.low.sheet, x), room)
  }

  count
}

fn overlap_count(index: Map<(Int, Int), List<Rect>>, key: (Int, Int), room: Rect) -> Int {
  areas = index.get(key) else return 0
  areas.count(area => area.overlaps(room))
}

// Takes the first of these layouts that has the fewest clashes.
fn Clutter.settle(edit self, layouts: [List<Caption>]) -> List<Caption> {
  best = layouts.first_where(layout => layout.all(caption => @clashes(caption) == 0))
    else layouts.min_by(layout => layout.sum(caption => @clashes(caption)))
    else panic("there's always a layout to choose")
  for caption in best { @add(caption.room()) }
  best
}

fn part_layouts(part: Part, body: Rect) -> List<List<Caption>> {
  (left, right) = (body.low.x - 1 - part.at.x, body.high.x + 1 - part.at.x)
  (top, bottom) = (body.low.y - 1 - part.at.y, body.high.y + 1 - part.at.y)
  extra = if part.value.is_empty() { 0 } else { 1 }

  // Each has the column, the name's row and the value's row, from the part's center.
  places: List<(Int, Int, Int, Align)> = [
    (0, top, bottom, :center),
    (right, -extra, 0, :left),
    (left, -extra, 0, :right),
    (0, top - extra, top, :center),
    (0, bottom, bottom + 1, :center),
    (right + 1, -extra, 0, :left),
    (left - 1, -extra, 0, :right),
    (right, top - extra, top, :left),
    (left, top - extra, top, :right),
    (right, bottom, bottom + 1, :left),
    (left, bottom, bottom + 1, :right),
  ]

  name = "{part.name}"
  subject: Subject = if part.is_locked { :locked_name } else { :name }
  places.map(((dx, name_dy, value_dy, align)) => {
    lines = [
      Caption { text: name, subject, at: part.at.plus(dx, name_dy), align },
      Caption { text: part.value, subject: :value, at: part.at.plus(dx, value_dy), align },
    ]

    lines.filter(line => not line.text.is_empty())
  })
}

fn label_layouts(label: Label) -> List<List<Caption>> {
  above: (Int, Int, Align) = (0, -1, :center)
  below: (Int, Int, Align) = (0, 1, :center)
  sides: List<(Int, Int, Align)> = [(1, 0, :left), (-1, 0, :right)]
  corners: List<(Int, Int, Align)> = [
    (1, -1, :left),
    (-1, -1, :right),
    (1, 1, :left),
    (-1, 1, :right),
  ]
  var places = sides
  if label.is_rail {
    places.insert(0, if label.is_ground() { below } else { above })
  }

  (places + [above, below] + corners).map(((dx, dy, align)) => {
    [Caption { text: label.name, subject: :label, at: label.at.plus(dx, dy), align }]
  })
}

// Returns the names that go inside the box of a user's own symbol.
pub fn pin_names(footprint: Footprint) -> List<Caption> {
  footprint.pins.map(pin => {
    align: Align = match pin.inward {
      :right => :left
      :left => :right
      :up | :down => :center
    }

    Caption { text: pin.name, subject: :pin, at: pin.at.step(pin.inward, 2), align }
  })
}

pub fn lay_out(drawn: Design) -> List<Caption> {
  var clutter = Clutter {}, captions = List<Caption>()
  for wire in drawn.wires { clutter.add(wire.extent()) }
  for part in drawn.parts.all { clutter.add(part.footprint().body) }
  for point in drawn.terminals() { clutter.add(Rect.between(point, point)) }
  for label in drawn.labels { captions.append(clutter.settle(label_layouts(label))) }
  for part in drawn.parts.all {
    captions.append(clutter.settle(part_layouts(part, part.footprint().body)))
  }

  captions
}
