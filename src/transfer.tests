import ./geometry { SheetId }
import ./parts { PartName }
import ./symbols { OwnPin, OwnSymbol }
import ./testing/bench { Bench, escape }
import ./testing/comparisons { expect_agreement }
import ./testing/paper_moves { transfer_on_both }
import ./testing/random_drawings { random_drawing }
import ./testing/samples { pedal_design, point, reopened, two_resistors, wire }
import ./wiring { Wire }

// Lists a sheet's labels from left to right, as in "IN -4,0" or "rail GND 2,0".
fn Design.labels_on(self, sheet: SheetId) -> List<Text> {
  @labels
    .filter(label => label.at.sheet == sheet)
    .sorted_by(label => label.at)
    .map(
      label => "{if label.is_rail { "rail " } else { "" }}{label.name} {label.at.x},{label.at.y}"
    )
}

// R1 is at 0,0, with a tag to IN at -4,0 and a wire to R2 at 10,0. The second sheet is empty.
fn tagged_pair() -> Design {
  var drawn = two_resistors()
  drawn.add_sheet("Second")
  drawn.add_wires([wire(2, 0, 8, 0), wire(-2, 0, -4, 0)])
  drawn.put_label(Label { at: point(-4, 0), name: "IN" })
  drawn
}

// Takes a part to 0,0 of the second sheet.
fn sent_away(drawn: Design, index: Size = 0) -> Design {
  transferred(drawn, index, point(0, 0, sheet: 2), Orientation {})
}

test "a tag goes along and turns, and any other wire stays and gets a label" {
  after = transferred(tagged_pair(), 0, point(5, 5, sheet: 2), Orientation {}.turned())
  expect after.labels_on(1) == ["N$1 2,0"] and after.labels_on(2) == ["IN 5,1", "N$1 5,7"]
  expect after.wires == [wire(5, 1, 5, 3, sheet: 2), wire(2, 0, 8, 0)]
}

test "a pin that touches nothing gets no label, and takes along one that it has" {
  var drawn = tagged_pair()
  expect sent_away(drawn, index: 1).labels_on(2) == ["N$1 -2,0"]
  drawn.put_label(Label { at: point(12, 0), name: "OUT" })
  after = sent_away(drawn, index: 1)
  expect after.labels_on(1) == ["IN -4,0", "N$1 8,0"]
  expect after.labels_on(2) == ["N$1 -2,0", "OUT 2,0"]
}

test "a wire that reaches nothing gets a label too" {
  var drawn = tagged_pair()
  drawn.erase(point(10, 0))
  expect sent_away(drawn).labels_on(1) == ["N$1 2,0"]
}

test "the labels copy one on the square, or else take the net's first name, with rails first" {
  var drawn = tagged_pair()
  for (x, name, is_rail, expected) in [
    (4, "OUT", false, "OUT 2,0"),
    (5, "BIAS", false, "BIAS 2,0"),
    (6, "VB", true, "rail VB 2,0"),
    (30, "OUT", true, "rail OUT 2,0"),
    (2, "VB", false, "VB 2,0"),
  ] {
    drawn.put_label(Label { at: point(x, 0), name, is_rail })
    after = sent_away(drawn)
    expect after.labels_on(1)[0] == expected and after.labels_on(2) == ["IN -4,0", expected]
  }
}

test "a name that an earlier move left isn't used for another net" {
  var drawn = sent_away(tagged_pair())
  drawn.add_wires([wire(12, 0, 20, 0)])
  drawn.renumber()
  expect transferred(drawn, 1, point(10, 0, sheet: 2), Orientation {}).labels_on(1)
    == ["N$1 2,0", "N$1 8,0", "N$2 12,0"]

  drawn.put_label(Label { at: point(0, 9, sheet: 2), name: "N$2" })
  expect transferred(drawn, 1, point(10, 0, sheet: 2), Orientation {}).labels_on(1).has("N$3 12,0")
}

test "a name that one pin has just been given isn't used for another net" {
  pins: List<OwnPin> = [OwnPin { name: "B", side: :left }, OwnPin { name: "A", side: :right }]
  var drawn = Design.new()
  drawn.add_sheet("Second")
  drawn.place_new_part(
    Section.new(:own(OwnSymbol { title: "Chip", prefix: "U", pins }), point(0, 0))
  )
  drawn.add_wires(drawn.pins().map(pin => Wire.between(pin.at, pin.at.step(:down))))
  drawn.put_label(Label { at: point(0, 9), name: "N$1" })
  expect sent_away(drawn).labels_on(2) == ["N$2 -3,0", "N$3 3,0"]
}

test "a transfer is refused if the part would cover something, or its tag would be under a part" {
  var wired = tagged_pair(), labeled = tagged_pair(), crowded = tagged_pair()
  wired.add_wires([wire(0, -3, 0, 3, sheet: 2)])
  labeled.put_label(Label { at: point(1, 0, sheet: 2), name: "X" })
  crowded.place_new_part(Section.new(:stock(:jack), point(-5, 0, sheet: 2)))
  expect sent_away(wired) fails Refusal.on_a_wire
  expect sent_away(labeled) fails Refusal.on_a_label
  expect sent_away(crowded) fails Refusal.on_a_part
}

test "a transfer is refused if it would leave a label under a part, in a hand-edited file" {
  var contents = tagged_pair().contents()
  contents.sections.push(Section.new(:stock(:jack), point(3, 1)))
  expect sent_away(Design.of(contents)) fails Refusal.on_a_part
}

test "a pin may land on a wire that reaches nothing, but not on another net" {
  var drawn = tagged_pair()
  drawn.add_wires([wire(2, -3, 2, 3, sheet: 2)])
  expect sent_away(drawn).arms_at(point(2, 0, sheet: 2)) == [:up, :down]

  var named = copy drawn
  named.put_label(Label { at: point(2, 3, sheet: 2), name: "X" })
  expect sent_away(named) fails Refusal.changes_connections
}

test "a tag may cross a wire, but not touch one or lie over one" {
  var crossed = tagged_pair(), touched = tagged_pair(), covered = tagged_pair()
  crossed.add_wires([wire(-3, -3, -3, 3, sheet: 2)])
  touched.add_wires([wire(-3, 0, -3, 3, sheet: 2)])
  covered.add_wires([wire(-4, 0, -3, 0, sheet: 2)])
  expect sent_away(crossed).is_crossing(point(-3, 0, sheet: 2))
  expect sent_away(touched) fails Refusal.tag_is_touched
  expect sent_away(covered) fails Refusal.on_a_wire
}

test "a label may land on one just like it, so a part can go back where it was" {
  var away = sent_away(tagged_pair())
  back = transferred(away, 0, point(0, 0), Orientation {})
  expect back.labels_on(1) == ["IN -4,0", "N$1 2,0"] and back.wires == tagged_pair().wires

  (name, is_rail) = each(("OUT", false), ("N$1", true))
  away.put_label(Label { at: point(2, 0), name, is_rail })
  expect transferred(away, 0, point(0, 0), Orientation {}) fails Refusal.on_a_label
}

fn two_sheets() -> Bench {
  var bench = Bench.new()
  bench.press("+\r1")
  bench
}

// Draws `tagged_pair` by the keys, with R1 a locked 10k. The cursor is left on R1.
fn drawn_by_keys() -> Bench {
  var bench = two_sheets()
  bench.press("ares\r\rv10k\roares\rLL\r")
  bench.press_at(2, 0, "wLl\r")
  bench.press_at(-2, 0, "whh\rtIN\rllll")
  bench
}

test "a part is moved to another sheet as it is, and that's one undo with its labels" {
  var bench = drawn_by_keys()
  before = bench.drawn()
  bench.press("m{each("2", "\t", "\x1b[Z", "72")}\r")
  after = bench.drawn()
  expect bench.subject() == "R1 (locked): Resistor 10k"
  expect after.parts.sections.map(section => section.at) == [point(0, 0, sheet: 2), point(10, 0)]
  expect after.labels_on(1) == ["N$1 2,0"] and after.labels_on(2) == ["IN -4,0", "N$1 2,0"]
  expect after.wires == [wire(2, 0, 8, 0), wire(-4, 0, -2, 0, sheet: 2)]
  expect bench.connections()[..2] == ["IN: R1.1", "N$1: R1.2 R2.1"]

  bench.press("u")
  expect bench.drawn() == before
  bench.press("U")
  expect bench.drawn() == after
}

test "a part that's moved back brings its labels, and gets no new wire" {
  var bench = drawn_by_keys()
  bench.press("m2\rm1J\r")
  after = bench.drawn()
  expect after.parts.sections[0].at == point(0, 5) and after.bounds(2) is none
  expect after.labels_on(1) == ["IN -4,5", "N$1 2,0", "N$1 2,5"]
  expect after.wires == [wire(2, 0, 8, 0), wire(-4, 5, -2, 5)]
}

test "a ground where two pins met stays, and a part that's flipped on the way keeps its mark" {
  var bench = two_sheets()
  bench.press("ares\r\rares\rllll\rhhg")
  bench.press_at(-2, 0, "xllm2f\r")
  after = bench.drawn()
  expect after.labels_on(1) == ["rail GND 2,0"] and after.labels_on(2) == ["rail GND -2,0"]
  marked = after.pins().filter(pin => pin.is_unused)
  expect marked.map(pin => ("{pin}", pin.at)) == [("R1.1", point(2, 0, sheet: 2))]
  expect bench.connections().has("GND: R1.2 R2.1")
}

test "an op amp's supply goes to another sheet by itself, with its rails" {
  var bench = two_sheets()
  bench.add("Dual op amp", 0, "TL072")
  bench.press("cLL\rcLL\r")
  bench.press_at(20, -2, "p+9V\r")
  bench.press_at(20, 2, "g")
  bench.press_at(20, 0, "m\t\r")
  after = bench.drawn()
  expect bench.names() == "U1A U1B U1C"
  expect after.parts.sections.map(section => section.at)
    == [point(0, 0), point(10, 0), point(0, 0, sheet: 2)]
  expect after.labels_on(1).is_empty() and after.labels_on(2) == ["rail +9V 0,-2", "rail GND 0,2"]
  expect not bench.warnings().any(warning => warning.starts_with("Section"))
  expect bench.parts_rows() == ["1,Dual op amp,TL072,U1"]
}

test "a part can't be put on one on another sheet, and one that comes back is just dragged" {
  var bench = drawn_by_keys()
  bench.press("2acap\r\r1")
  before = bench.drawn()
  expect bench.press("m2l\r").text().contains("A part is in the way.")
  bench.press(escape)
  expect bench.drawn() == before

  bench.press("1mkkk\r")
  dragged = bench.drawn()
  bench.press("u")
  bench.press_at(0, 0, "m21kkk\r")
  expect bench.drawn() == dragged and dragged.labels_on(1) == ["IN -4,-3"]
}

test "the result is shown before it's put down, and Esc leaves the drawing as it was" {
  var bench = drawn_by_keys()
  (before, undo_count) = (bench.drawn(), bench.undo_count())
  expect bench.press("m").text().contains("Tab next sheet")
  preview = bench.press("2").text()
  expect ["IN", "10k", "N$1"].all(word => preview.contains(word))
  expect not bench.press(escape).text().contains("R1")
  expect bench.drawn() == before and bench.undo_count() == undo_count

  // Beside it, the sheet that it left has the other label.
  expect bench.press("1bm2r").text().count("N$1") == 2
}

test "the pedal's transistor and its volume control go to a third sheet" {
  var bench = Bench.with_pedal()
  pedal = bench.drawn()
  bench.press("+\r1")
  bench.press_at(-3, 0, "m3\r1")
  bench.press_at(19, 0, "m3LL\r")

  after = bench.drawn()
  gained: List<Text> = [
    "N$1 -5,0", "N$2 -2,-2", "N$3 -2,2", "N$4 19,-2", "OUT 20,0", "rail GND 19,2",
  ]
  expect after.wires == pedal.wires
  expect after.labels_on(1).sorted() == (pedal.labels_on(1) + gained).sorted()
  expect after.labels_on(3)
    == ["N$1 -2,0", "N$2 1,-2", "N$3 1,2", "N$4 10,-2", "rail GND 10,2", "OUT 11,0"]
  for line in ["N$2: C2.1 Q1.C R1.2 R2.2", "N$4: C2.2 D1.A D2.K RV1.1", "OUT: J2.TIP RV1.2"] {
    expect bench.connections().has(line)
  }

  expect bench.warnings().is_empty()
  expect reopened(after) == after
}

test "every part of the pedal can go to an empty sheet, and back to where it was" {
  var pedal = pedal_design()
  pedal.add_sheet("Third")
  index = each(0..pedal.parts.sections.size)
  section = pedal.parts.sections[index]
  away = transferred(pedal, index, point(0, 0, sheet: 3), section.orientation.turned())
  back = transferred(away, index, section.at, section.orientation)
  expect back.parts == pedal.parts and back.wires == pedal.wires and back.bounds(3) is none
}

// R1 is at 0,0, with a wire to R2 at 10,0.
fn wired_pair() -> Bench {
  var bench = two_sheets()
  bench.press("ares\r\rares\rLL\r")
  bench.press_at(2, 0, "wLl\r")
  bench
}

test "a move's labels name no pin, so they're still right once the parts are numbered" {
  var bench = wired_pair()
  bench.press_at(0, 0, "m2\r")
  for sheet in [1, 2] { expect bench.drawn().labels_on(sheet) == ["N$1 2,0"] }
  expect bench.connections().has("N$1: R1.2 R2.1")
  bench.press("N")
  expect bench.connections().has("N$1: R1.1 R2.2")
}

test "two pins on one unnamed net share its name" {
  var bench = wired_pair()
  bench.press_at(-2, 0, "wkkkLljjj\r")
  bench.press_at(0, 0, "m2\r")
  for sheet in [1, 2] {
    expect bench.drawn().labels_on(sheet) == ["N$1 -2,0", "N$1 2,0"]
  }

  expect bench.connections().has("N$1: R1.1 R1.2 R2.1")
}

test "nets take the lowest numbers that no sheet has, in the order of the part's pins" {
  var bench = Bench.with_pedal()
  bench.press("2")
  bench.press_at(-16, -2, "{each("t", "p")}N$2\r+\r1")
  bench.press_at(-3, 0, "m3\r")
  expect bench.connections().filter(line => line.starts_with("N$"))
    == ["N$1: C1.2 Q1.B R1.1", "N$2: BT1.+ D3.A", "N$3: C2.1 Q1.C R1.2 R2.2", "N$4: Q1.E R3.1"]
  expect bench.warnings().is_empty()
}

test "a label that was named after a pin keeps its name" {
  var bench = wired_pair()
  bench.press_at(5, 0, "tR1_2\r")
  bench.press_at(0, 0, "m2\rN")
  expect bench.drawn().labels_on(1) == ["R1_2 2,0", "R1_2 5,0"]
  expect bench.drawn().labels_on(2) == ["R1_2 2,0"]
}

test "a part that's turned on another sheet and brought back is just dragged, with its tag" {
  var bench = drawn_by_keys()
  bench.press("m2r1jjj\r")
  after = bench.drawn()
  expect after.parts.sections[0].at == point(0, 3)
    and after.parts.sections[0].orientation.swaps_axes
  expect after.labels == [Label { at: point(0, -1), name: "IN" }]
  expect bench.connections()[..2] == ["IN: R1.1", "net1: R1.2 R2.1"]
}

// A transfer that always refused would keep its claims.
test "the parts of a busy drawing can all be taken to empty sheets, one by one" (seed: u64) {
  set_time_limit(120s)
  (busy, busy_paper) = random_drawing(seed)
  var drawn = copy busy, paper = busy_paper
  for index, section in busy.parts.sections {
    drawn.add_sheet("Empty")
    at = Point { sheet: drawn.last_sheet_id(), x: 0, y: 0 }
    transfer_on_both(edit drawn, edit paper, index, at, section.orientation)
    expect_agreement(drawn, paper)
  }
}

// A label that depended on a part's name would be wrong once that had changed.
test "a move's labels are the same whatever the parts are called" (seed: u64) {
  set_time_limit(120s)
  var drawn = random_drawing(seed).0
  drawn.add_sheet("Empty")
  at = Point { sheet: drawn.last_sheet_id(), x: 0, y: 0 }
  var renamed = copy drawn
  for index in 0..drawn.parts.sections.size {
    renamed.rename_part(index, PartName { prefix: "X", number: 50 + index })
  }

  for index, section in drawn.parts.sections {
    expect transferred(renamed, index, at, section.orientation).labels
      == transferred(drawn, index, at, section.orientation).labels
  }
}
