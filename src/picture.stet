// Paints a sheet in the terminal's cells. A cell is about twice as tall as it's wide, so a square
// of the grid takes two columns and one row.
import extra/tui { Frame, Style }
import ./art
import ./captions { Subject }
import ./geometry { Direction, Point, Rect }
import ./nets { Net }
import ./parts { Section, SectionName }
import ./snapshot { Snapshot }
import ./symbols { Footprint }
import ./wiring { Wire }

const grid_spacing = 5

// How near the cursor comes to the edge of the screen before the sheet scrolls.
const scroll_margin = 3

// The part of a sheet that a frame shows. `corner` is at its top left.
pub data Viewport { corner: Point, width: Int, height: Int }

pub fn Viewport.centered(center: Point, columns: Size, rows: Size) -> Viewport {
  width = columns / 2
  Viewport { corner: center.plus(-width / 2, -rows / 2), width, height: rows }
}

// Scrolls as little as will keep the cursor in view, or centers it after a jump.
pub fn Viewport.following(self, cursor: Point, columns: Size, rows: Size) -> Viewport {
  fresh = Viewport.centered(cursor, columns, rows)
  if cursor.sheet != @corner.sheet or (fresh.width, fresh.height) != (@width, @height) {
    return fresh
  }

  dx = scroll_distance(cursor.x - @corner.x, @width)
  dy = scroll_distance(cursor.y - @corner.y, @height)
  if dx.abs() > @width / 2 or dy.abs() > @height / 2 { return fresh }
  Viewport { ..self, corner: @corner.plus(dx, dy) }
}

fn scroll_distance(position: Int, extent: Int) -> Int {
  margin = min(scroll_margin, (extent - 1) / 2)
  if position < margin { position - margin } else { max(position - (extent - 1 - margin), 0) }
}

fn Viewport.area(self) -> Rect { Rect { low: @corner, high: @corner.plus(@width, @height) } }

// Returns the column and the row that show a point.
pub fn Viewport.cell(self, point: Point) -> (Int, Int) {
  (2 * (point.x - @corner.x), point.y - @corner.y)
}

// Writes text that starts `shift` columns to the right of a point.
fn Viewport.put(self, edit frame: Frame, point: Point, shift: Int, text: Str, style: Style) {
  (column, row) = @cell(point)
  frame.put(column + shift, row, text, style)
}

fn paint_grid(edit frame: Frame, viewport: Viewport) {
  for dy in 0..viewport.height {
    for dx in 0..viewport.width {
      point = viewport.corner.plus(dx, dy)
      if point.x % grid_spacing == 0 and point.y % grid_spacing == 0 {
        viewport.put(edit frame, point, 0, "·", Style { dim: true })
      }
    }
  }
}

fn paint_body(
  edit frame: Frame,
  viewport: Viewport,
  section: Section,
  footprint: Footprint,
  style: Style,
) {
  match section.symbol {
    :stock(stock) => for row, text in art.figure_art(
      stock.figure(section.letter),
      section.orientation,
    ) {
      viewport.put(edit frame, footprint.body.low.plus(0, row), -1, text, style)
    }
    :own(_) => paint_box(edit frame, viewport, footprint, style)
  }
}

fn paint_box(edit frame: Frame, viewport: Viewport, footprint: Footprint, style: Style) {
  (body, area) = (footprint.body, viewport.area())
  inner = 2 * (body.high.x - body.low.x) - 1
  for y in max(body.low.y, area.low.y)..=min(body.high.y, area.high.y) {
    text = if y == body.low.y {
      "╭{"─".repeat(inner)}╮"
    } else if y == body.high.y {
      "╰{"─".repeat(inner)}╯"
    } else {
      "│{" ".repeat(inner)}│"
    }

    viewport.put(edit frame, Point { ..body.low, y }, 0, text, style)
  }

  for pin in footprint.pins {
    (shift, lead) = match pin.inward {
      :right => (-1, "─┤")
      :left => (0, "├─")
      :down => (0, "┴")
      :up => (0, "┬")
    }

    viewport.put(edit frame, pin.at.step(pin.inward), shift, lead, style)
  }

  for name in captions.pin_names(footprint) {
    viewport.put(edit frame, name.at, name.shift(), name.text, style)
  }
}

// Paints a section that isn't connected to anything, such as one that's being placed.
pub fn paint_lone_section(edit frame: Frame, viewport: Viewport, section: Section, style: Style) {
  footprint = section.footprint()
  paint_body(edit frame, viewport, section, footprint, style)
  for pin in footprint.pins { viewport.put(edit frame, pin.at, 0, "○", style) }
}

pub const lit_style = Style { color: :yellow, bold: true }
pub const warning_style = Style { color: :red, bold: true }

// The lines that leave a point, with a bit for each direction. `is_knot` says that they're joined.
data Joint { arms: Int = 0, lit_arms: Int = 0, is_knot: Bool = false }

// Lit lines are heavier too, so that they stand out without color.
const line_glyphs = " ╴╶─╵┘└┴╷┐┌┬│┤├┼".char_list()
const lit_line_glyphs = " ╸╺━╹┛┗┻╻┓┏┳┃┫┣╋".char_list()

fn bit(direction: Direction) -> Int { 1 << Int(direction) }

fn Joint.add_arm(edit self, direction: Direction, is_lit: Bool) {
  @arms |= bit(direction)
  if is_lit { @lit_arms |= bit(direction) }
}

fn Joint.glyph(self) -> Char {
  glyphs = if @lit_arms == 0 { line_glyphs[..] } else { lit_line_glyphs[..] }
  count = Direction.all.count(direction => (@arms & bit(direction)) != 0)
  if count == 1 { return '○' }
  if count == 2 { return glyphs[@arms] }
  if @is_knot { return '●' }

  // At a crossing, one wire is seen to pass in front: the lit one, or else the upright one.
  level = bit(:left) | bit(:right)
  glyphs[if @lit_arms == level { level } else { bit(:up) | bit(:down) }]
}

fn trace_wire(edit joints: Map<Point, Joint>, wire: Wire, area: Rect, is_lit: Bool) {
  for y in max(wire.from.y, area.low.y)..=min(wire.to.y, area.high.y) {
    for x in max(wire.from.x, area.low.x)..=min(wire.to.x, area.high.x) {
      point = Point { sheet: wire.from.sheet, x, y }
      edit joint = joints.get_or_insert(point, Joint {})
      if wire.ends_at(point) { joint.is_knot = true }
      for direction in Direction.all {
        if wire.leaves(point, direction) { joint.add_arm(direction, is_lit) }
      }
    }
  }
}

fn joints_in(area: Rect, shown: Snapshot, lit: Net?) -> Map<Point, Joint> {
  var joints = Map<Point, Joint>()
  for wire in shown.design.wires {
    if wire.extent().overlaps(area) {
      trace_wire(edit joints, wire, area, shown.net_of(wire.from) == lit)
    }
  }

  for footprint in shown.footprints {
    for pin in footprint.pins {
      if not area.has(pin.at) { continue }
      edit joint = joints.get_or_insert(pin.at, Joint {})
      joint.add_arm(pin.inward, shown.net_of(pin.at) == lit)
      joint.is_knot = true
    }
  }

  joints
}

fn paint_lines(edit frame: Frame, viewport: Viewport, shown: Snapshot, lit: Net?) {
  plain = Style { color: :green }
  warned = Set.of(shown.warnings.map(warning => warning.place()))
  for point, joint in joints_in(viewport.area(), shown, lit) {
    style = if joint.lit_arms != 0 {
      lit_style
    } else if warned.has(point) {
      warning_style
    } else {
      plain
    }

    viewport.put(edit frame, point, 0, "{joint.glyph()}", style)
    if (joint.lit_arms & bit(:right)) != 0 {
      viewport.put(edit frame, point, 1, "━", lit_style)
    } else if (joint.arms & bit(:right)) != 0 {
      viewport.put(edit frame, point, 1, "─", plain)
    }
  }
}

pub fn paint_sheet(edit frame: Frame, viewport: Viewport, shown: Snapshot, lit: Net?) {
  paint_grid(edit frame, viewport)
  paint_captions(edit frame, viewport, shown)
  paint_lines(edit frame, viewport, shown, lit)
  paint_labels(edit frame, viewport, shown, lit)
  paint_sections(edit frame, viewport, shown)
}

fn paint_sections(edit frame: Frame, viewport: Viewport, shown: Snapshot) {
  var warned_sections = Set<SectionName>(), warned_marks = Set<Point>()
  for warning in shown.warnings {
    if warning is :under_section(cover) { warned_sections.add(cover.section) }
    if warning is :marked_pin(pin) { warned_marks.add(pin.at) }
  }

  for index, footprint in shown.footprints {
    if not footprint.body.grown(1).overlaps(viewport.area()) { continue }
    section = shown.design.parts.sections[index]
    style = if warned_sections.has(section.name()) { warning_style } else { Style { color: :cyan } }

    paint_body(edit frame, viewport, section, footprint, style)
    for pin in section.pins() {
      if pin.is_unused {
        mark_style = if warned_marks.has(pin.at) { warning_style } else { Style { dim: true } }
        viewport.put(edit frame, pin.at, 0, "×", mark_style)
      }
    }
  }
}

table caption_style(subject: Subject) -> Style {
  :name          => Style { bold: true }
  :locked_name   => Style { bold: true, underline: true }
  :value or :pin => Style {}
  :pin_number    => Style { color: :cyan, dim: true }
  :label         => Style { color: :magenta }
}

fn paint_captions(edit frame: Frame, viewport: Viewport, shown: Snapshot) {
  for caption in shown.captions {
    // A cell holds one character, and what was left of 470k could be read as 47.
    if caption.is_crowded or caption.at.sheet != viewport.corner.sheet { continue }
    style = caption_style(caption.subject)
    viewport.put(edit frame, caption.at, caption.shift(), caption.text, style)
  }
}

fn paint_labels(edit frame: Frame, viewport: Viewport, shown: Snapshot, lit: Net?) {
  for label in shown.design.labels {
    if not viewport.area().has(label.at) { continue }
    glyph = if label.is_ground() { "▽" } else if label.is_rail { "▲" } else { "◆" }
    style = if shown.net_of(label.at) == lit { lit_style } else { caption_style(:label) }
    viewport.put(edit frame, label.at, 0, glyph, style)
  }
}
