// Which key does what.
import extra/tui { Key, Mods }
import ./geometry { Direction }

const long_stride = 5

// The help screen lists these in this order.
pub table Command | key: Char | help: Str {
  add_part        | 'a'       | "add a part"
  move_part       | 'm'       | "move a part"
  rotate          | 'r'       | "rotate a part"
  flip            | 'f'       | "flip a part"
  erase           | 'd'       | "erase (or Delete)"
  wire            | 'w'       | "draw a wire"
  dot             | '.'       | "join or part a crossing"
  copy_part       | 'c'       | "copy a part, or add a section"
  value           | 'v'       | "set a part's value"
  rename          | 'n'       | "name a part, and lock it"
  lock            | 'o'       | "lock or unlock its name"
  renumber        | 'N'       | "number the unlocked parts"
  undo            | 'u'       | "undo"
  redo            | 'U'       | "redo"
  label           | 't'       | "tag a net with a label"
  rail            | 'p'       | "put a supply rail"
  ground          | 'g'       | "put a ground"
  add_sheet       | '+'       | "add a sheet"
  retitle_sheet   | 'T'       | "retitle this sheet"
  remove_sheet    | 'D'       | "delete this sheet"
  split           | 'b'       | "show other sheets beside"
  unused          | 'x'       | "mark a pin as unused"
  warnings        | '!'       | "list the warnings"
  own_symbols     | 's'       | "symbols of your own"
  export          | 'e'       | "export the drawing and lists"
  show_help       | '?'       | "show these keys"
  quit            | 'q'       | "quit"
}

pub fn command_for(key: Key) -> Command? {
  if key is :delete { return :erase }
  Command.all.first_where(command => key == :char(command.key))
}

// Returns which way a key moves the cursor, and by how many squares.
pub fn stride_for(key: Key, mods: Mods) -> (Direction, Int)? {
  direction: Direction = match key {
    :left | :char('h' | 'H') => :left
    :down | :char('j' | 'J') => :down
    :up | :char('k' | 'K') => :up
    :right | :char('l' | 'L') => :right
    else => return none
  }

  is_long = mods.has_shift or key is :char('A'..='Z')
  (direction, if is_long { long_stride } else { 1 })
}
