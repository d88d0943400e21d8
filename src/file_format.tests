import ./design { Label }
import ./parts { Section }
import ./snapshot { Snapshot }
import ./symbols { OwnPin, OwnSymbol }
import ./testing/samples { point, wire }

// Has something of every kind.
fn sample() -> Design {
  chip = OwnSymbol { title: "Chip", prefix: "U", pins: [OwnPin { name: "IN", side: :left }] }
  var drawn = Design.new()
  drawn.add_sheet("Power")
  drawn.define_symbol(chip, none)
  drawn.place_new_part(Section.new(:own(chip), point(20, 20)))
  drawn.place_new_part(Section { ..Section.new(:stock(:resistor), point(-2, 0)), value: "4.7kΩ" })
  drawn.place_new_part(Section.new(:stock(:resistor), point(-2, 9)))
  drawn.place_new_part(Section { ..Section.new(:stock(:dpdt_switch), point(40, 0)), value: "Tone" })
  drawn.place_section(Section { ..drawn.parts.sections[3], letter: 'B', at: point(40, 5) })
  drawn.toggle_lock(1)
  drawn.toggle_unused(point(-4, 0))
  drawn.add_wires([wire(0, 0, 8, 0)])
  for x in [2, 4] { drawn.add_wires([wire(x, -3, x, 3)]) }
  drawn.toggle_dot(point(4, 0))
  drawn.put_label(Label { at: point(8, 0), name: "GND", is_rail: true })
  drawn.put_label(Label { at: point(9, 0), name: "OUT" })
  drawn
}

test "a design reads back as it was, with its crossings and its dots" {
  expect decode(encode(sample())) == sample()
}

fn reason_after(before: Str, after: Str) -> Text {
  text = json.encode(sample().contents())
  expect text.contains(before)
  _ = decode(text.replace(before, after)) catch e { return "{e.reason}" }
  "it was read"
}

test "a file that breaks a rule is refused, with the reason" {
  expect reason_after(`"R2"`, `"R1"`).contains("two parts have the same name")
  expect reason_after(`"id":2`, `"id":1`).contains("in order")
  expect reason_after(`"sheet":1`, `"sheet":3`).contains("a sheet that isn't listed")
  expect reason_after(`"x":20`, `"x":-9223372036854775808`).contains("beyond its edge")
  expect reason_after(`"x":9`, `"x":8`).contains("two labels")
  expect reason_after(`"x":2,"y":3`, `"x":3,"y":3`).contains("has to run straight")
  expect reason_after(`"GND"`, `"gnd"`).contains("in capitals")
  expect reason_after(`"Power"`, `"\u001b[2J"`).contains("control characters")
  expect reason_after(`"labels"`, `"notes":[],"labels"`).contains("isn't known")
}

test "a file is refused if a part's sections disagree, or one is there twice or doesn't exist" {
  second = `"section":"B","is_locked":false,"symbol":{"stock":"dpdt_switch"},"value":"Tone"`
  for (before, after, reason) in [
    ("Tone", "Gain", "different symbols, values or locks"),
    ("false", "true", "different symbols, values or locks"),
    ("dpdt_switch", "three_pdt_switch", "different symbols, values or locks"),
    (`"B"`, `"A"`, "the same name"),
    (`"B"`, `"C"`, "one of its symbol's sections"),
    (`"section":"B",`, "", "one of its symbol's sections"),
    ("dpdt_switch", "switch", "one of its symbol's sections"),
  ] {
    expect reason_after(second, second.replace(before, after)).contains(reason)
  }

  expect reason_after(`"R2"`, `"SW1"`).contains("different symbols")
}

test "a file's own symbol can't have an empty section, but may have a pin that's called |" {
  pin = `{"name":"IN","side":"left"}`
  expect reason_after(pin, `{"name":"IN","side":"left","section":"B"}`).contains("an empty section")
  expect reason_after(pin, `{"name":"X","side":"up","section":"A"},` + pin).contains("in none")
  expect reason_after(`"IN"`, `"|"`) == "it was read"
}

// Most damage spoils the JSON, but a changed digit reaches the checks that come after it.
type Damage = cut_short | any_byte(u8) | digit(u8)

test "a damaged file is refused, or else can be worked on and saved" (
  position: u16,
  damage: Damage,
) {
  var text = copy json.encode(sample().contents()).bytes
  digits = List.filled_by(text.size, i => i).filter(i => text[i].is_digit())
  match damage {
    :cut_short => text.truncate(Int(position) % text.size)
    :any_byte(byte) => text[Int(position) % text.size] = byte
    :digit(value) => text[digits[Int(position) % digits.size]] = '0' + value % 10
  }

  loaded = decode(text) catch _ { return }
  _ = Snapshot.of(loaded)
  expect decode(encode(loaded)) == loaded
}
