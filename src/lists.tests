import ./design { Label }
import ./parts { Section }
import ./symbols { Stock }
import ./testing/bench { Bench }
import ./testing/samples { connections_of, pedal_connections, pedal_design, point }

// Each part's right pin meets the next one's left pin.
fn in_series(parts: [(Stock, Str)]) -> Design {
  var drawn = Design.new()
  for index, (stock, value) in parts {
    drawn.place_new_part(Section { ..Section.new(:stock(stock), point(4 * index, 0)), value })
  }

  drawn
}

test "the connection list has each pin once, under its net" {
  var drawn = in_series([(:resistor, ""), (:diode, ""), (:capacitor, ""), (:resistor, "")])
  drawn.put_label(Label { at: point(2, 0), name: "VB", is_rail: true })
  drawn.put_label(Label { at: point(14, 0), name: "OUT" })
  drawn.put_label(Label { at: point(30, 0), name: "SPARE" })
  expect connection_list(Snapshot.of(drawn).value) == """
    OUT: R2.2
    VB: D1.A R1.2
    net1: C1.1 D1.K
    net2: C1.2 R2.1
    unconnected: R1.1

    Warning: Pin R1.1 is loose.
    Warning: Pin R2.2 is loose.

    """
}

test "the parts list groups by kind and value, and counts R10 after R9" {
  var parts: List<(Stock, Str)> = List.filled(10, (Stock.resistor, "10k"))
  parts[1] = (:resistor, "1k, 1%")
  parts.extend([(:capacitor, "1µ"), (:electrolytic, "1µ"), (:potentiometer, "10k"), (:led, "")])
  expect parts_list(in_series(parts)).starts_with("\u{feff}")  // `lines` drops it.
  expect parts_list(in_series(parts)).lines() == [
    "Quantity,Part,Value,Names",
    "1,Capacitor,1µ,C1",
    "1,Electrolytic capacitor,1µ,C2",
    "1,LED,,D1",
    "9,Resistor,10k,R1 R3 R4 R5 R6 R7 R8 R9 R10",
    `1,Resistor,"1k, 1%",R2`,
    "1,Potentiometer,10k,RV1",
  ]
}

test "a value can't run as a formula" {
  expect parts_list(in_series([(:resistor, "=1+1")])).contains("'=1+1")
}

test "the parts list counts a part once, whichever of its sections are placed" {
  var drawn = in_series([(:dual_op_amp, "TL072"), (:op_amp, "TL072"), (:dual_op_amp, "TL072")])
  for (letter, x) in [('C', 20), ('B', 30)] {
    drawn.place_section(Section { ..drawn.parts.sections[0], letter, at: point(x, 0) })
  }

  if each(false, true) { drawn.erase(point(0, 0)) }
  expect parts_list(drawn).lines()[1..] == ["2,Dual op amp,TL072,U1 U3", "1,Op amp,TL072,U2"]
}

test "values that differ only in case get a row each" {
  var bench = Bench.new()
  for index, value in ["10k", "10K", "10k"] { bench.add("Resistor", 10 * index, value) }
  expect bench.parts_rows() == ["2,Resistor,10k,R1 R3", "1,Resistor,10K,R2"]
}

test "the pedal has the connections that it was drawn with" {
  expect connections_of(pedal_design()) == pedal_connections
}
