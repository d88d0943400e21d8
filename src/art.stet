// How stock symbols look in the terminal's cells. A figure's art covers its body, and one more
// column on each side, which is where the leads to its left and right pins run.
import ./geometry { Orientation }
import ./symbols { Figure }

table plain_art(figure: Figure) -> List<Str> {
  :resistor      => [`─/\/\/─`]
  :capacitor     => ["──┤ ├──"]
  :electrolytic  => ["─+┤ (──"]
  :potentiometer => [`─/\▼\/─`]
  :inductor      => ["─∩∩∩∩∩─"]
  :diode         => ["───▶├──"]
  :led           => ["───▷├↗─"]
  :npn           => ["   ┠─┘ ", "───┨   ", "   ┠▶┐ "]
  :pnp           => ["   ┠─┘ ", "───┨   ", "   ┠◀┐ "]
  :jfet          => ["  d┠─┘ ", "──▶┨   ", "  s┠─┐ "]
  :op_amp        => [`─┤-\⁺  `, " │  ▷──", `─┤+/⁻  `]
  :amplifier     => [`─┤-\   `, " │  ▷──", `─┤+/   `]
  :op_amp_supply => [` ┌─\⁺  `, " │  ▷  ", ` └─/⁻  `]
  :switch        => ["   ╭─o─", "─o─╯   ", "     o─"]
  :jack          => [" ┃ ▽───", " ┃     ", " ┠─────"]
  :battery       => ["─+┨ ├──"]
}

// A cell isn't square, so a figure whose axes are swapped has to be drawn afresh.
table swapped_art(figure: Figure) -> List<Str> {
  :resistor      => [` \ `, ` / `, ` \ `]
  :capacitor     => [" │ ", "═══", " │ "]
  :electrolytic  => ["+│ ", "═══", " │ "]
  :potentiometer => [` \ `, `▶/ `, ` \ `]
  :inductor      => [" ) ", " ) ", " ) "]
  :diode         => [" │ ", " ▼ ", "─┬─"]
  :led           => [" │ ", " ▽↗", "─┬─"]
  :npn           => ["   │   ", " ┯━┷━┯ ", "─┘   └▶"]
  :pnp           => ["   │   ", " ┯━┷━┯ ", "─┘   └◀"]
  :jfet          => ["   ▼   ", " ┯━┷━┯ ", "─┘d s└─"]
  :op_amp        => [" ┴-─+┴ ", `⁺─\ /─⁻`, "   ▽   "]
  :amplifier     => [" ┴-─+┴ ", `  \ /  `, "   ▽   "]
  :op_amp_supply => [" ┌───┐ ", `⁺─\ /─⁻`, "   ▽   "]
  :switch        => ["   o   ", " ╭─╯   ", " o   o "]
  :jack          => [" ━━━━┯ ", " ▷   │ ", " │   │ "]
  :battery       => ["+│ ", "━┷━", " ┬ "]
}

// Each pair of characters are each other's reflection.
const left_right_pairs = `/\ ┤├ ┨┠ () ▶◀ ▷◁ ↗↖ ┘└ ┐┌ ╭╮ ╯╰`
const up_down_pairs = `/\ ┬┴ ┯┷ ∩∪ ▼▲ ▽△ ↗↘ ↖↙ ┘┐ └┌ ╭╰ ╮╯`

fn reflected(char: Char, pairs: Str) -> Char {
  for pair in pairs.words() {
    [first, second] = pair.char_list() else panic("a pair has two characters")
    if char == first { return second }
    if char == second { return first }
  }

  char
}

// The slashes in the art stand for the diagonals that reach a cell's corners.
fn text_of(chars: [Char]) -> Text {
  var text = ""
  for char in chars { text.push_char(char) }
  text.replace("/", "\u{2571}").replace(`\`, "\u{2572}")
}

// Returns a row of text for each row of the figure's body.
pub fn figure_art(figure: Figure, orientation: Orientation) -> List<Text> {
  drawn = if orientation.swaps_axes { swapped_art(figure) } else { plain_art(figure) }
  var rows = drawn.map(row => row.char_list())
  if orientation.flips_x {
    rows = rows.map(row => row.reversed().map(char => reflected(char, left_right_pairs)))
  }

  if orientation.flips_y {
    rows = rows.reversed().map(row => row.map(char => reflected(char, up_down_pairs)))
  }

  rows.map(row => text_of(row))
}
