// What the user types to define a symbol of their own.
import unicode
import ./geometry { Direction }
import ./refusals { Refusal }
import ./symbols { OwnPin, OwnSymbol, Symbol, alphabet }
import ./words { Line, Prefix }

// Among a side's pins, this starts the next section.
const divider = "|"

// `sides` has the pins' names for each Direction, with spaces between them. `replacing` is the
// index of the symbol that's being changed, or none for a new one.
pub data SymbolForm {
  replacing: Size? = none,
  title: Text = "",
  prefix: Text = "U",
  sides: List<Text> = ["", "", "", ""],
}

pub fn SymbolForm.of(symbol: OwnSymbol, index: Size) -> SymbolForm {
  letters = Symbol.own(symbol).letters_to_place()
  sides = Direction.all.map(side => {
    var groups = letters.map(letter => {
      symbol.pins
        .filter(pin => pin.side == side and pin.letter == letter)
        .map(pin => pin.name)
        .join(" ")
    })

    while groups.last() == "" { _ = groups.pop() }
    groups.join(" {divider} ").words().list().join(" ")
  })

  SymbolForm { replacing: index, title: symbol.title, prefix: symbol.prefix, sides }
}

// Returns the symbol as it stands, or fails with a Refusal.
pub fn SymbolForm.symbol(self) -> OwnSymbol {
  title = Line.of(unicode.trim(@title)) else fail Refusal.bad_text
  prefix = Prefix.of(@prefix.trim().upper_ascii()) else fail Refusal.bad_prefix
  boxes = @pins_by_section()
  if boxes.size > alphabet.size { fail Refusal.too_many_sections }
  var pins = List<OwnPin>()
  for index, box in boxes {
    if boxes.size > 1 and box.is_empty() { fail Refusal.empty_section }
    letter = if boxes.size > 1 { some(alphabet[index]) } else { none }
    pins.append(box.map(pin => OwnPin { ..pin, letter }))
  }

  if not symbols.has_distinct_names(pins) { fail Refusal.repeated_pin }

  // allow(slow-guard): it looks through the pins once more.
  OwnSymbol { title, prefix, pins }
}

// The pins have no letters yet.
fn SymbolForm.pins_by_section(self) -> List<List<OwnPin>> {
  var boxes: List<List<OwnPin>> = [[]]
  for side in Direction.all {
    var index = 0
    for typed in @sides[Int(side)].words() {
      name = words.word_from(typed) else fail Refusal.bad_text
      if name == divider {
        index += 1
        boxes.grow_to(index + 1, [])
      } else {
        boxes[index].push(OwnPin { name, side })
      }
    }
  }

  boxes
}
