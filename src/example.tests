// Works on the pedal in examples/, which was drawn with the program itself.
import ./design { Design, Label }
import ./drag
import ./geometry { Direction }
import ./testing/samples { connections_of, pedal_design, point, warnings_of }

const connections = """
  +9V: C3.+ D3.K R2.1 R4.1
  GND: BT1.- C3.- D1.K D2.A D4.K J1.SLEEVE J2.SLEEVE R3.2 RV1.3
  OUT: J2.TIP RV1.2
  net1: BT1.+ D3.A
  net2: C1.1 J1.TIP
  net3: C1.2 Q1.B R1.1
  net4: C2.1 Q1.C R1.2 R2.2
  net5: C2.2 D1.A D2.K RV1.1
  net6: D4.A R4.2
  net7: Q1.E R3.1

  """

test "the pedal has the connections that it was drawn with" {
  expect connections_of(pedal_design()) == connections
}

// A drag that always refused would keep its claim, so this shows that ordinary ones go through.
test "every part of the pedal can be nudged each way, flipped, and taken far off" {
  pedal = pedal_design()
  index = each(0..pedal.parts.sections.size)
  section = pedal.parts.sections[index]
  for target in Direction.all.map(direction => section.at.step(direction))
      + [section.at.plus(3, 30)] {
    expect connections_of(drag.dragged(pedal, index, target, section.orientation)) == connections
  }

  expect connections_of(drag.dragged(pedal, index, section.at, section.orientation.mirrored()))
    == connections
}

const above_r2 = point(-2, -11)

fn with_misspelled_rail() -> Design {
  var pedal = pedal_design()
  pedal.put_label(Label { at: above_r2, name: "9V", is_rail: true })
  pedal
}

test "a misspelled rail leaves its pin loose, until that's marked as unused" {
  var pedal = with_misspelled_rail()
  expect warnings_of(pedal) == ["Pin R2.1 is loose."]
  pedal.toggle_unused(above_r2)
  expect warnings_of(pedal).is_empty() and connections_of(pedal).contains("\n9V: R2.1\n")
}

test "a wired pin that's marked as unused gets a warning, and keeps its net" {
  left_of_c1 = point(-15, 0)
  var pedal = with_misspelled_rail()
  pedal.toggle_unused(left_of_c1)
  expect warnings_of(pedal)
    == ["Pin C1.1 is marked as unused, but is connected.", "Pin R2.1 is loose."]
  for line in ["9V: R2.1", "net2: C1.1 J1.TIP"] {
    expect connections_of(pedal).contains("\n{line}\n")
  }

  for pin in [left_of_c1, above_r2] { pedal.toggle_unused(pin) }
  expect warnings_of(pedal).is_empty()
}
