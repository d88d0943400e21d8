// The state of the editor, and what the user can do to it. There are no ports here.
import ./design { Design, Refusal }
import ./geometry { Direction, Orientation, Point }
import ./parts { Part }
import ./symbols { Stock }

pub type Mode =
  | browsing
  | choosing(Choice)  // The list of symbols is open.
  | placing(Part)     // A new part follows the cursor.
  | reading_help

pub data Choice { search: Text = "", selected: Size = 0 }

// `notice` answers the last key, and goes at the next.
pub data App { design: Design, cursor: Point, mode: Mode = :browsing, notice: Text = "" }

pub fn App.new() -> App {
  App { design: Design.new(), cursor: Point { sheet: 1, x: 0, y: 0 } }
}

// Makes an edit and goes back to browsing, or else says why it can't be made.
fn App.change(edit self, apply: fn(edit Design) fails Refusal) {
  var draft = @design
  apply(edit draft) catch refusal {
    @notice = refusal.message
    return
  }

  @design = draft
  @mode = :browsing
}

pub fn App.move_cursor(edit self, direction: Direction, steps: Int) {
  @cursor = @cursor.step(direction, steps)
  if edit @mode is :placing(part) { part.at = @cursor }
}

// Returns the symbols whose titles have this text, with those that begin with it first.
pub fn App.symbols_matching(self, search: Str) -> List<Stock> {
  wanted = search.trim().lower_ascii()
  Stock.all
    .filter(symbol => symbol.title.lower_ascii().contains(wanted))
    .sorted_by(symbol => not symbol.title.lower_ascii().starts_with(wanted))
}

pub fn App.start_placing(edit self, symbol: Stock) { @mode = :placing(Part.new(symbol, @cursor)) }

pub fn App.reorient(edit self, change: fn(Orientation) -> Orientation) {
  if edit @mode is :placing(part) { part.orientation = change(part.orientation) }
}

// Finishes whatever is following the cursor.
pub fn App.confirm(edit self) {
  mode = copy @mode
  if mode is :placing(part) { @change((edit draft) => draft.place(part)) }
}

pub fn App.erase(edit self) {
  point = @cursor
  @change((edit draft) => draft.erase(point))
}
