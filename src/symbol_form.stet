// What the user types to define a symbol of their own.
import unicode
import ./design { Refusal }
import ./geometry { Direction }
import ./symbols { OwnPin, OwnSymbol }
import ./words { Line, Prefix }

// `sides` has the pins' names for each Direction, with spaces between them. `replacing` is the
// index of the symbol that's being changed, or none for a new one.
pub data SymbolForm {
  replacing: Size? = none,
  title: Text = "",
  prefix: Text = "U",
  sides: List<Text> = ["", "", "", ""],
}

pub fn SymbolForm.of(symbol: OwnSymbol, index: Size) -> SymbolForm {
  sides = Direction.all.map(side => {
    symbol.pins.filter(pin => pin.side == side).map(pin => pin.name).join(" ")
  })

  SymbolForm { replacing: index, title: symbol.title, prefix: symbol.prefix, sides }
}

// Returns the symbol as it stands, or fails with a Refusal.
pub fn SymbolForm.symbol(self) -> OwnSymbol {
  title = Line.of(unicode.trim(@title)) else fail Refusal.bad_text
  prefix = Prefix.of(@prefix.trim().upper_ascii()) else fail Refusal.bad_prefix
  var pins = List<OwnPin>()
  for side in Direction.all {
    for name in @sides[Int(side)].words() {
      pins.push(OwnPin { name: words.word_from(name) else fail Refusal.bad_text, side })
    }
  }

  if not symbols.has_distinct_names(pins) { fail Refusal.repeated_pin }
  OwnSymbol { title, prefix, pins }
}
