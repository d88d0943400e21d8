fn form_with(sides: [Text]) -> SymbolForm { SymbolForm { title: "Chip", sides } }

fn with_left_pins(typed: Str) -> OwnSymbol { form_with([typed, "", "", ""]).symbol() }

fn numbered_sections(count: Size) -> Text { List.filled_by(count, i => "{i}").join(" | ") }

test "a symbol is refused for an empty section, a name that's used twice or a 27th section" {
  expect with_left_pins(each("1 | | 2", "| 1", "1 |", "|")) fails Refusal.empty_section
  expect with_left_pins("1 2 | 2 3") fails Refusal.repeated_pin
  expect with_left_pins(numbered_sections(27)) fails Refusal.too_many_sections
  expect Symbol.own(with_left_pins(numbered_sections(26))).letters().last() == 'Z'
}

test "only a lone bar starts a section" {
  expect with_left_pins("1|2 || 3").pins.map(pin => pin.letter) == [none, none, none]
  expect with_left_pins("1 \u{200b}| 2").pins.map(pin => pin.letter) == ['A', 'B']
}

test "a symbol opens in the form as it was typed" {
  sides = each(
    "1 2 | 5 6 | 8 9 | 12 13,3 | 4 | 10 | 11,| | | | 14,| | | | 7",
    "1 | | 3,| 2,,",
    "IN,OUT,,V- GND",
  )
    .split(',')
    .map(side => "{side}")

  expect SymbolForm.of(form_with(sides).symbol(), 0).sides == sides
}
