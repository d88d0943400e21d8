import ./testing/bench { clear_line, names_after, screen_after }
import ./testing/samples { point }

fn name(typed: Str) -> PartName { PartName.read(typed) else panic("that's a name") }

fn names(parts: Parts) -> Text { parts.sections.map(section => "{section.name()}").join(" ") }

// Each place is a sheet, an x and a y.
fn resistors_at(places: [(Int, Int, Int)]) -> Parts {
  var parts = Parts.new()
  for (sheet, x, y) in places {
    parts.add_part(Section.new(:stock(:resistor), Point { sheet, x, y }))
  }

  parts
}

test "a name is letters and then a number" {
  expect PartName.read("rv03") == PartName { prefix: "RV", number: 3 }
  expect PartName.read(each("", "R", "12", "R0", "R-1", "R1A", "Ω1", "R99999999999999999999"))
    is none
}

test "a name reads back from its text, so different names look different" (original: PartName) {
  expect PartName.read("{original}") == original
}

test "a section's name has one letter more, and reads back too" (original: SectionName) {
  expect SectionName.read("{original}") == original
  expect SectionName.read("sw02c") == SectionName { part_name: name("SW2"), letter: 'C' }
  expect SectionName.read(each("", "B", "UB", "1B", "U0B", "U1AB", "U1 B", "U1É", "U1B2")) is none
}

test "a new part gets the lowest number that's free for its prefix" {
  var parts = resistors_at([(1, 0, 0), (1, 9, 0), (1, 18, 0)])
  parts.remove_section(1)
  for stock in [symbols.Stock.capacitor, :resistor, :electrolytic, :resistor] {
    parts.add_part(Section.new(:stock(stock), point(0, 0, sheet: 2)))
  }

  expect names(parts) == "R1 R3 C1 R2 C2 R4"
}

test "numbering goes by sheet, then across, then down, and skips a locked name" {
  var parts = resistors_at([(2, -9, 0), (1, 9, 5), (1, 9, 0), (1, 0, 7), (2, 50, 0)])
  parts.renumber()
  expect names(parts) == "R4 R3 R2 R1 R5"

  parts.rename_part(4, name("R1"))
  parts.renumber()
  expect names(parts) == "R5 R4 R3 R2 R1"
}

test "parts at the same place, and the largest locked number, don't upset numbering" {
  var parts = resistors_at([(1, 0, 0), (1, 0, 0), (1, 0, 0)])
  parts.rename_part(1, name("R9223372036854775807"))
  parts.renumber()
  expect names(parts) == "R1 R9223372036854775807 R2"
}

test "a name can be taken from an unlocked part, but not from a locked one" {
  var parts = resistors_at([(1, 0, 0), (1, 9, 0), (1, 18, 0)])
  parts.rename_part(2, name("R1"))
  expect names(parts) == "R3 R2 R1" and parts.sections[2].is_locked
  expect parts.rename_part(1, name("R1")) fails Refusal.name_is_locked
  expect names(parts) == "R3 R2 R1" and not parts.sections[1].is_locked
}

// U1A is at x = 20 and U1B at x = 0, with U2A between them.
fn two_duals() -> Parts {
  var parts = Parts.new()
  for x in [20, 10] {
    parts.add_part(Section.new(:stock(:dual_op_amp), Point { sheet: 1, x, y: 0 }))
  }

  parts.add_section(Section { ..parts.sections[0], letter: 'B', at: point(0, 0) })

  parts
}

test "a value or a lock is set for all of a part's sections, and for no other part" {
  var parts = two_duals()
  parts.set_value(name("U1"), "TL072")
  parts.set_lock(name("U1"), true)
  expect parts.sections.map(section => ("{section.value}", section.is_locked))
    == [("TL072", true), ("", false), ("TL072", true)]
}

test "sections stay together when their part takes a name, loses one or is numbered" {
  var parts = two_duals()
  parts.rename_part(1, name("U1"))
  expect names(parts) == "U2A U1A U2B"
  parts.set_lock(name("U1"), false)
  parts.renumber()
  expect names(parts) == "U1A U2A U1B"
  parts.rename_part(2, name("IC7"))
  expect names(parts) == "IC7A U2A IC7B" and parts.sections[0].is_locked
}

test "renumbering leaves a name alone until it's unlocked" {
  right_to_left = "ares\r\rcHH\rcHH\r"
  expect names_after("{right_to_left}N") == "R3 R2 R1"
  expect names_after("{right_to_left}LLoN") == "R3 R2 R1"
  expect names_after("{right_to_left}oN") == "R2 R1 R3"
  expect names_after("{right_to_left}n{clear_line}r10\rN") == "R2 R1 R10"
  expect names_after("{right_to_left}n{clear_line}r10\roN") == "R3 R2 R1"
}

test "a name that's refused stays in the box, with the reason" {
  expect screen_after("ares\r\rnx\r").contains("R1x")
  expect screen_after("ares\r\rnx\r").contains("A name is letters")
  expect screen_after("ares\r\rocLL\rn\x7f1\r").contains("it's locked")
}
