// Edits to the list of the user's own symbols.
part of design

// Adds a symbol to choose from, or changes the one at `replacing`. No placed part changes.
pub fn Design.define_symbol(edit self, symbol: OwnSymbol, replacing: Size?) {
  if symbol.title.is_empty() or symbol.pins.is_empty() { fail Refusal.blank_symbol }
  for index, other in @own_symbols {
    if index != replacing and other.title == symbol.title { fail Refusal.title_is_taken }
  }

  if replacing is some(index) { @own_symbols[index] = symbol } else { @own_symbols.push(symbol) }
}

pub fn Design.remove_symbol(edit self, index: Size) { @own_symbols.remove(index) }
