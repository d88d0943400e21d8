// Paints a sheet in the terminal's cells. A cell is about twice as tall as it's wide, so a square
// of the grid takes two columns and one row.
import extra/tui { Frame, Style }
import ./art
import ./design { Design }
import ./geometry { Point, Rect }
import ./parts { Part }

const grid_spacing = 5

// How near the cursor comes to the edge of the screen before the sheet scrolls.
const scroll_margin = 3

// The part of a sheet that a frame shows. `corner` is at its top left.
pub data Viewport { corner: Point, width: Int, height: Int }

pub fn Viewport.centered(center: Point, columns: Size, rows: Size) -> Viewport {
  width = columns / 2
  Viewport { corner: center.plus(-width / 2, -rows / 2), width, height: rows }
}

// Scrolls as little as will keep the cursor in view, or centers it after a jump.
pub fn Viewport.following(self, cursor: Point, columns: Size, rows: Size) -> Viewport {
  fresh = Viewport.centered(cursor, columns, rows)
  if cursor.sheet != @corner.sheet or (fresh.width, fresh.height) != (@width, @height) {
    return fresh
  }

  dx = scroll_distance(cursor.x - @corner.x, @width)
  dy = scroll_distance(cursor.y - @corner.y, @height)
  if dx.abs() > @width / 2 or dy.abs() > @height / 2 { return fresh }
  Viewport { ..self, corner: @corner.plus(dx, dy) }
}

fn scroll_distance(position: Int, extent: Int) -> Int {
  margin = min(scroll_margin, (extent - 1) / 2)
  if position < margin { position - margin } else { max(position - (extent - 1 - margin), 0) }
}

// Returns the column and the row that show a point.
pub fn Viewport.cell(self, point: Point) -> (Int, Int) {
  (2 * (point.x - @corner.x), point.y - @corner.y)
}

// Writes text that starts `shift` columns to the right of a point.
fn Viewport.put(self, edit frame: Frame, point: Point, shift: Int, text: Str, style: Style) {
  (column, row) = @cell(point)
  frame.put(column + shift, row, text, style)
}

fn paint_grid(edit frame: Frame, viewport: Viewport) {
  for dy in 0..viewport.height {
    for dx in 0..viewport.width {
      point = viewport.corner.plus(dx, dy)
      if point.x % grid_spacing == 0 and point.y % grid_spacing == 0 {
        viewport.put(edit frame, point, 0, "·", Style { dim: true })
      }
    }
  }
}

fn paint_body(edit frame: Frame, viewport: Viewport, part: Part, body: Rect, style: Style) {
  for row, text in art.stock_art(part.symbol, part.orientation) {
    viewport.put(edit frame, body.low.plus(0, row), -1, text, style)
  }
}

// Paints a part that isn't connected to anything, such as one that's being placed.
pub fn paint_lone_part(edit frame: Frame, viewport: Viewport, part: Part, style: Style) {
  footprint = part.footprint()
  paint_body(edit frame, viewport, part, footprint.body, style)
  for pin in footprint.pins { viewport.put(edit frame, pin.at, 0, "○", style) }
}

pub fn paint_sheet(edit frame: Frame, viewport: Viewport, drawn: Design) {
  paint_grid(edit frame, viewport)
  for part in drawn.parts.all {
    if part.at.sheet == viewport.corner.sheet {
      paint_lone_part(edit frame, viewport, part, Style { color: :cyan })
    }
  }
}
