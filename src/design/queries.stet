// Finds what's where in a design.
part of design

pub fn Design.sheet_index(self, id: SheetId) -> Size? {
  @sheets.find_where(sheet => sheet.id == id)
}

pub fn Design.last_sheet_id(self) -> SheetId { @sheets[@sheets.size - 1].id }

// Returns the index of the section that has its body, or else a pin, at this point.
pub fn Design.section_at(self, point: Point) -> Size? {
  @parts.sections.find_where(section => section.footprint().body.has(point))
    else @parts.sections.find_where(section => section.footprint().pins.any(pin => pin.at == point))
}

// Returns the index of a wire at this point. At a crossing, that's the level one.
pub fn Design.wire_at(self, point: Point) -> Size? {
  @wires.find_where(wire => wire.is_level() and wire.extent().has(point))
    else @wires.find_where(wire => wire.extent().has(point))
}

pub fn Design.is_crossing(self, point: Point) -> Bool {
  claim result == cross_at(@wires, point)

  @wires.any(wire => wire.is_level() and wire.passes(point))
    and @wires.any(wire => not wire.is_level() and wire.passes(point))
}

// Returns the directions in which wires leave a point.
pub fn Design.arms_at(self, point: Point) -> List<Direction> {
  Direction.all.filter(direction => @wires.any(wire => wire.leaves(point, direction)))
}

pub fn Design.label_at(self, point: Point) -> Size? {
  @labels.find_where(label => label.at == point)
}

pub fn Design.pins(self) -> List<PartPin> {
  // The claims about warnings and drags speak of these pins, so none may be left out.
  claim every point: Point {
    (any pin in result { pin.at == point })
      == (any section in @parts.sections { section.has_pin_at(point) })
  }

  // Nor may one escape its warning by passing for unused.
  claim every pin in result {
    any section in @parts.sections {
      section.name() == pin.section and pin.is_unused == section.unused_pins.has(pin.name)
    }
  }

  @parts.sections.flat_map(section => section.pins())
}

// Returns the points that have a pin or a label.
pub fn Design.terminals(self) -> Set<Point> { terminals_of(@parts, @labels) }

fn terminals_of(parts: Parts, labels: [Label]) -> Set<Point> {
  claim every point: Point {
    result.has(point) == is_terminal(parts.sections, labels, point)
  }

  var points = Set<Point>()
  for done, section in parts.sections {
    invariant every point: Point {
      points.has(point) == any seen in parts.sections[..done] { seen.has_pin_at(point) }
    }

    points.extend(section.footprint().pins.map(pin => pin.at))
  }

  points.extend(labels.map(label => label.at))
  points
}

// Returns the smallest rectangle around what's on a sheet, or none if it's blank.
pub fn Design.bounds(self, sheet: SheetId) -> Rect? {
  areas = @parts.sections
      .filter(section => section.at.sheet == sheet)
      .map(section => section.footprint().body.grown(1))
    + @wires.filter(wire => wire.from.sheet == sheet).map(wire => wire.extent())
    + @labels
      .filter(label => label.at.sheet == sheet)
      .map(label => Rect.between(label.at, label.at))
  var whole = try areas.first()
  for area in areas { whole = whole.around(area) }
  whole
}

pub fn Design.middle(self, sheet: SheetId) -> Point {
  @bounds(sheet)?.center() else Point { sheet, x: 0, y: 0 }
}

pub fn Design.is_on_paper(self) -> Bool { are_on_paper(@sheets, @parts, @wires, @labels) }

fn are_on_paper(sheets: [Sheet], parts: Parts, wires: [Wire], labels: [Label]) -> Bool {
  ids = Set.of(sheets.map(sheet => sheet.id))
  points = parts.sections.map(section => section.at)
    + labels.map(label => label.at)
    + wires.map(wire => wire.from)
    + wires.map(wire => wire.to)
  points.all(point => ids.has(point.sheet) and point.is_on_paper())
}
