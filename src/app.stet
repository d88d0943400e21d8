// The state of the editor, and what the user can do to it. There are no ports here.
import ./design { Design, Refusal }
import ./geometry { Direction, Orientation, Point }
import ./parts { Part }
import ./symbols { Stock }
import ./trail { Trail }

pub type Mode =
  | browsing
  | choosing(Choice)  // The list of symbols is open.
  | placing(Part)     // A new part follows the cursor.
  | drawing_wire(Sketch)
  | reading_help

// `preview` is the design with the trail drawn into it.
pub data Sketch { trail: Trail, preview: Design }

pub data Choice { search: Text = "", selected: Size = 0 }

// `notice` answers the last key, and goes at the next.
pub data App { design: Design, cursor: Point, mode: Mode = :browsing, notice: Text = "" }

pub fn App.new() -> App {
  App { design: Design.new(), cursor: Point { sheet: 1, x: 0, y: 0 } }
}

// Makes an edit and goes back to browsing, or else says why it can't be made.
fn App.change(edit self, apply: fn(edit Design) fails Refusal) {
  var draft = @design
  apply(edit draft) catch refusal {
    @notice = refusal.message
    return
  }

  @design = draft
  @mode = :browsing
}

// Returns the design as it's to be shown, with any edit that's under way.
pub fn App.shown(self) -> read Design {
  if @mode is :drawing_wire(sketch) { sketch.preview } else { @design }
}

pub fn App.move_cursor(edit self, direction: Direction, steps: Int) {
  if @mode is :drawing_wire(_) {
    for _ in 0..steps { @extend_wire(direction) }
    return
  }

  @cursor = @cursor.step(direction, steps)
  if edit @mode is :placing(part) { part.at = @cursor }
}

pub fn App.start_wire(edit self) {
  @mode = :drawing_wire(Sketch { trail: Trail.new(@cursor), preview: @design })
}

// The cursor stops where the wire can't go.
fn App.extend_wire(edit self, direction: Direction) {
  :drawing_wire(sketch) = @mode else return
  var trail = sketch.trail, preview = @design
  trail.step(direction)
  preview.add_wires(trail.wires()) catch refusal {
    @notice = refusal.message
    return
  }

  @cursor = trail.end()
  @mode = :drawing_wire(Sketch { trail, preview })
}

// Returns the symbols whose titles have this text, with those that begin with it first.
pub fn App.symbols_matching(self, search: Str) -> List<Stock> {
  wanted = search.trim().lower_ascii()
  Stock.all
    .filter(symbol => symbol.title.lower_ascii().contains(wanted))
    .sorted_by(symbol => not symbol.title.lower_ascii().starts_with(wanted))
}

pub fn App.start_placing(edit self, symbol: Stock) { @mode = :placing(Part.new(symbol, @cursor)) }

pub fn App.reorient(edit self, change: fn(Orientation) -> Orientation) {
  if edit @mode is :placing(part) { part.orientation = change(part.orientation) }
}

// Finishes whatever is following the cursor.
pub fn App.confirm(edit self) {
  mode = copy @mode
  match mode {
    :placing(part) => @change((edit draft) => draft.place(part))
    :drawing_wire(sketch) => @change((edit draft) => draft.add_wires(sketch.trail.wires()))
    else => {}
  }
}

pub fn App.erase(edit self) {
  point = @cursor
  @change((edit draft) => draft.erase(point))
}

pub fn App.toggle_dot(edit self) {
  point = @cursor
  @change((edit draft) => draft.toggle_dot(point))
}
