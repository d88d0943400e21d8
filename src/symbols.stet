// The symbols that can be placed, and the room that each takes on the grid.
part symbols/stock

import json { Json }
import extra/tui
import ./geometry { Direction, Orientation, Point, Rect }
import ./words { Line, Prefix, Word }

pub type Symbol = stock(Stock) | own(OwnSymbol)

// Tells a symbol's sections apart. Wherever one is optional, none stands for the whole of a symbol
// that has no sections.
pub type Letter = Char where 'A' <= it <= 'Z'

pub const alphabet: List<Letter> = List.filled_by(26, i => Letter(Char('A' + u8(i))))

fn place_in_alphabet(letter: Letter) -> Size { Int(letter) - Int('A') }

pub fn Symbol.title(self) -> Text {
  match self {
    :stock(stock) => stock.title
    :own(own) => own.title
  }
}

pub fn Symbol.prefix(self) -> Prefix {
  match self {
    :stock(stock) => stock.prefix
    :own(own) => own.prefix
  }
}

// Returns the letters of its sections, in order. Most symbols have none.
pub fn Symbol.letters(self) -> [Letter] {
  alphabet.first_items(match self {
    :stock(stock) => stock.section_count()
    :own(own) => own.pins.filter_map(pin => place_in_alphabet(try pin.letter) + 1).max() else 0
  })
}

// Has an item for each thing that's placed by itself: each section, or else the whole symbol.
pub fn Symbol.letters_to_place(self) -> List<Letter?> {
  if @letters().is_empty() { [none] } else { @letters().map(letter => some(letter)) }
}

pub fn Symbol.has_section(self, letter: Letter?) -> Bool {
  if letter is some(wanted) { @letters().has(wanted) } else { @letters().is_empty() }
}

pub fn Symbol.footprint(
  self,
  letter: Letter?,
  center: Point,
  orientation: Orientation,
) -> Footprint {
  match self {
    :stock(stock) => stock.footprint(letter, center, orientation)
    :own(own) => own.footprint(letter, center, orientation)
  }
}

// A pin is one square outside its body, which lies in the direction `inward`.
pub data Pin { name: Text, at: Point, inward: Direction }

// A symbol's pins come in the same order wherever it is, and however it's turned.
pub data Footprint { body: Rect, pins: List<Pin> }

// Whether the two differ only in their pins' names.
pub fn Footprint.has_shape_of(self, other: Footprint) -> Bool {
  @body == other.body
    and @pins.all(pin => other.pins.any(each => each.at == pin.at))
    and other.pins.all(pin => @pins.any(each => each.at == pin.at))
}

pub fn Footprint.collides_with(self, other: Footprint) -> Bool {
  @body.overlaps(other.body)
    or @pins.any(pin => other.body.has(pin.at))
    or other.pins.any(pin => @body.has(pin.at))
}

// A box that the user has defined, or one for each section. The pins on each side are in order,
// from the top or the left.
pub data OwnSymbol { title: Line, prefix: Prefix, pins: List<OwnPin> }
  where has_distinct_names(pins), "has two pins with the same name",
    has_no_empty_section(pins), "has an empty section, or a pin that's in none"

pub data OwnPin { name: Word, side: Direction, letter: Letter? = none }

pub OwnPin is Json { letter as "section" }

// Either no pin has a letter, or they all do, and the letters run on from A.
fn has_no_empty_section(pins: [OwnPin]) -> Bool {
  if pins.all(pin => pin.letter is none) { return true }
  used = Set.of(pins.map(pin => pin.letter))
  alphabet.first_items(used.size).count(letter => used.has(letter)) == used.size
}

pub fn has_distinct_names(pins: [OwnPin]) -> Bool {
  Set.of(pins.map(pin => pin.name)).size == pins.size
}

// The box is sized afresh for each orientation, since the pins' names inside it stay level.
fn OwnSymbol.footprint(
  self,
  letter: Letter?,
  center: Point,
  orientation: Orientation,
) -> Footprint {
  sides = Direction.all.map(
    side => @pins.filter(pin => pin.letter == letter and orientation.side_for(pin.side) == side)
  )
  [left, right, top, bottom] = sides.map(pins => Rank.of(pins)) else panic("there are four sides")
  rows = max(max(left.count, right.count), 1)
  half_width = max(
    (left.name_width + right.name_width + 4).ceil_div(4),
    max(top.half_width(), bottom.half_width()),
  )

  // The names at the top and the bottom have rows of their own.
  body = Rect {
    low: center.plus(-half_width, -(rows / 2) - 1 - min(top.count, 1)),
    high: center.plus(half_width, rows - rows / 2 + min(bottom.count, 1)),
  }

  var counts = [0; 4], pins = List<Pin>()
  for pin in @pins {
    if pin.letter != letter { continue }
    side = orientation.side_for(pin.side)
    count = sides[Int(side)].size
    is_reversed = if side is :left | :right { orientation.flips_y } else { orientation.flips_x }
    position = if is_reversed { count - 1 - counts[Int(side)] } else { counts[Int(side)] }
    counts[Int(side)] += 1
    offset = position - count / 2
    at = match side {
      :left => Point { ..center, x: body.low.x - 1, y: center.y + offset }
      :right => Point { ..center, x: body.high.x + 1, y: center.y + offset }
      :up => Point { ..center, x: center.x + offset * top.spacing(), y: body.low.y - 1 }
      :down => Point { ..center, x: center.x + offset * bottom.spacing(), y: body.high.y + 1 }
    }

    pins.push(Pin { name: pin.name, at, inward: side.opposite() })
  }

  Footprint { body, pins }
}

// The pins along one side of a box. `name_width` is in characters, two of which fit in a square.
data Rank { count: Size, name_width: Size }

fn Rank.of(pins: [OwnPin]) -> Rank {
  Rank { count: pins.size, name_width: pins.map(pin => tui.display_width(pin.name)).max() else 0 }
}

// How many squares apart the pins are, and how far the box has to reach, if this side is level.
fn Rank.spacing(self) -> Int { @name_width / 2 + 1 }

fn Rank.half_width(self) -> Int { @count / 2 * @spacing() + @spacing() / 2 + 1 }
