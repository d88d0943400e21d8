// How symbols look in the terminal's cells. A symbol's art covers its body, and one more column on
// each side, which is where the leads to its left and right pins run.
import ./geometry { Orientation }
import ./symbols { Letter, Stock }

table plain_art(stock: Stock) -> List<Str> {
  :resistor                                    => [`─/\/\/─`]
  :capacitor                                   => ["──┤ ├──"]
  :electrolytic                                => ["─+┤ (──"]
  :potentiometer or :dual_potentiometer        => [`─/\▼\/─`]
  :inductor                                    => ["─∩∩∩∩∩─"]
  :diode                                       => ["───▶├──"]
  :led                                         => ["───▷├↗─"]
  :npn                                         => ["   ┠─┘ ", "───┨   ", "   ┠▶┐ "]
  :pnp                                         => ["   ┠─┘ ", "───┨   ", "   ┠◀┐ "]
  :jfet                                        => ["  d┠─┘ ", "──▶┨   ", "  s┠─┐ "]
  :op_amp                                      => [`─┤-\⁺  `, " │  ▷──", `─┤+/⁻  `]
  :dual_op_amp or :quad_op_amp                 => [`─┤-\   `, " │  ▷──", `─┤+/   `]
  :switch or :dpdt_switch or :three_pdt_switch => ["   ╭─o─", "─o─╯   ", "     o─"]
  :jack                                        => [" ┃ ▽───", " ┃     ", " ┠─────"]
  :battery                                     => ["─+┨ ├──"]
}

// A cell isn't square, so a symbol whose axes are swapped has to be drawn afresh.
table swapped_art(stock: Stock) -> List<Str> {
  :resistor                                    => [` \ `, ` / `, ` \ `]
  :capacitor                                   => [" │ ", "═══", " │ "]
  :electrolytic                                => ["+│ ", "═══", " │ "]
  :potentiometer or :dual_potentiometer        => [` \ `, `▶/ `, ` \ `]
  :inductor                                    => [" ) ", " ) ", " ) "]
  :diode                                       => [" │ ", " ▼ ", "─┬─"]
  :led                                         => [" │ ", " ▽↗", "─┬─"]
  :npn                                         => ["   │   ", " ┯━┷━┯ ", "─┘   └▶"]
  :pnp                                         => ["   │   ", " ┯━┷━┯ ", "─┘   └◀"]
  :jfet                                        => ["   ▼   ", " ┯━┷━┯ ", "─┘d s└─"]
  :op_amp                                      => [" ┴-─+┴ ", `⁺─\ /─⁻`, "   ▽   "]
  :dual_op_amp or :quad_op_amp                 => [" ┴-─+┴ ", `  \ /  `, "   ▽   "]
  :switch or :dpdt_switch or :three_pdt_switch => ["   o   ", " ╭─╯   ", " o   o "]
  :jack                                        => [" ━━━━┯ ", " ▷   │ ", " │   │ "]
  :battery                                     => ["+│ ", "━┷━", " ┬ "]
}

table supply_art(swaps_axes: Bool) -> List<Str> {
  false => [` ┌─\⁺  `, " │  ▷  ", ` └─/⁻  `]
  true  => [" ┌───┐ ", `⁺─\ /─⁻`, "   ▽   "]
}

// Each pair of characters are each other's reflection.
const left_right_pairs = `/\ ┤├ ┨┠ () ▶◀ ▷◁ ↗↖ ┘└ ┐┌ ╭╮ ╯╰`
const up_down_pairs = `/\ ┬┴ ┯┷ ∩∪ ▼▲ ▽△ ↗↘ ↖↙ ┘┐ └┌ ╭╰ ╮╯`

fn reflected(char: Char, pairs: Str) -> Char {
  for pair in pairs.words() {
    [first, second] = pair.char_list() else panic("a pair has two characters")
    if char == first { return second }
    if char == second { return first }
  }

  char
}

// The slashes in the art stand for the diagonals that reach a cell's corners.
fn text_of(chars: [Char]) -> Text {
  var text = ""
  for char in chars { text.push_char(char) }
  text.replace("/", "\u{2571}").replace(`\`, "\u{2572}")
}

// Returns a row of text for each row of the symbol's body.
pub fn stock_art(stock: Stock, letter: Letter?, orientation: Orientation) -> List<Text> {
  drawn = if stock.is_supply_section(letter) {
    supply_art(orientation.swaps_axes)
  } else if orientation.swaps_axes {
    swapped_art(stock)
  } else {
    plain_art(stock)
  }

  var rows = drawn.map(row => row.char_list())
  if orientation.flips_x {
    rows = rows.map(row => row.reversed().map(char => reflected(char, left_right_pairs)))
  }

  if orientation.flips_y {
    rows = rows.reversed().map(row => row.map(char => reflected(char, up_down_pairs)))
  }

  rows.map(row => text_of(row))
}
