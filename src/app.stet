// The state of the editor, and what the user can do to it. There are no ports here.
import ./geometry { Direction, Point }

pub data App { cursor: Point }

pub fn App.new() -> App { App { cursor: Point { sheet: 1, x: 0, y: 0 } } }

pub fn App.move_cursor(edit self, direction: Direction, steps: Int) {
  @cursor = @cursor.step(direction, steps)
}
