// Edits that are made to a design and to the slow model of it, side by side.
import ../design { Design, Label }
import ../drag
import ../geometry { Direction, Orientation, Point }
import ../parts { Section }
import ../symbols { OwnPin, OwnSymbol, Stock, Symbol, alphabet }
import ../wiring { Wire }
import ../words { Word }
import ./comparisons { expect_agreement, unplaced_letters }
import ./paper { Paper, offset, pin_points, terminal_points }
import ./paper_moves { expect_other_nets_left_alone, expect_tags_carried, transfer_on_both }
import ./samples { reopened, wire }

type Coordinate = Int where 0 <= it <= 9
type Length = Int where 1 <= it <= 9
type Shift = Int where -4 <= it <= 4
pub data Spot { is_on_first_sheet: Bool, x: Coordinate, y: Coordinate }
type Sides = List<Direction> where 1 <= it.size <= 6

// `counts_as_rail` holds even on a plain label.
pub table LabelName | text: Str | counts_as_rail: Bool {
  a                 | "A"       | false
  numbered          | "N$2"     | false
  ground            | "GND"     | true
  voltage           | "+9V"     | true
}

pub type Step =
  | place(Stock, Spot, Orientation)
  | place_own(Sides, Spot, Orientation)
  | place_split(Sides, Spot, Orientation)
  | place_section(u8, Spot, Orientation)
  | name_section(u8, u8, u8)
  | renumber
  | wire(Spot, Direction, Length)
  | wire_from_pin(u8, Direction, Length)
  | wire_between_pins(u8, u8)
  | dot(u8)
  | label(Spot, LabelName, Bool)
  | label_pin(u8, LabelName, Bool)
  | mark_unused(u8)
  | erase(Spot)
  | drag(u8, Shift, Shift, Orientation)
  | transfer(u8, Coordinate, Coordinate, Orientation)

pub fn Spot.point(self) -> Point {
  Point { sheet: if @is_on_first_sheet { 1 } else { 2 }, x: @x, y: @y }
}

pub fn spot_at(x: Coordinate, y: Coordinate) -> Spot { Spot { is_on_first_sheet: true, x, y } }

// Returns the points that are drawn with the cross of an unused pin.
fn crosses(drawn: Design) -> Set<Point> {
  Set.of(drawn.pins().filter(pin => pin.is_unused).map(pin => pin.at))
}

fn chosen_pin(drawn: Design, choice: u8) -> Point? {
  pins = pin_points(drawn)
  if pins.is_empty() { none } else { pins[choice % pins.size] }
}

// Has a pin on each of these sides. Their names differ in length, which changes the box's size.
pub fn box_with(sides: [Direction]) -> Symbol {
  pins = List.filled_by(sides.size, i => OwnPin { name: "{i}".repeat(i % 3 + 1), side: sides[i] })
  :own(OwnSymbol { title: "Chip", prefix: "U", pins })
}

// The same, with its pins in two sections, which may or may not have one shape.
fn boxes_with(sides: [Direction]) -> Symbol {
  pins = List.filled_by(2 * sides.size, i => OwnPin {
    name: "{i}".repeat(i % 3 + 1),
    side: sides[i / 2],
    letter: alphabet[i % 2],
  })

  :own(OwnSymbol { title: "Chips", prefix: "U", pins })
}

fn chosen_section(drawn: Design, choice: u8) -> Size? {
  indexes = List
    .filled_by(drawn.parts.sections.size, i => i)
    .filter(i => drawn.parts.sections[i].letter is not none)
  if indexes.is_empty() { none } else { indexes[choice % indexes.size] }
}

// The model's paper stays as it is, so the nets have to as well.
fn expect_only_names_changed(before: Design, after: Design) {
  expect pin_points(after).sorted() == pin_points(before).sorted()
  expect crosses(after) == crosses(before)
}

pub fn draw_on_both(edit drawn: Design, edit paper: Paper, corners: [Point]) {
  drawn.add_wires(List.filled_by(corners.size - 1, i => Wire.between(corners[i], corners[i + 1])))
  for i in 1..corners.size { paper.draw(corners[i - 1], corners[i]) }
}

pub fn label_both(
  edit drawn: Design,
  edit paper: Paper,
  at: Point,
  name: LabelName,
  is_rail: Bool,
) {
  drawn.put_label(Label { at, name: Word(name.text), is_rail })
  paper.labels[at] = name.text
}

pub fn take_step(edit drawn: Design, edit paper: Paper, step: Step) {
  match step {
    :place(stock, spot, orientation) =>
      drawn.place_new_part(Section { ..Section.new(:stock(stock), spot.point()), orientation })
    :place_own(sides, spot, orientation) =>
      drawn.place_new_part(Section { ..Section.new(box_with(sides), spot.point()), orientation })
    :place_split(sides, spot, orientation) =>
      drawn.place_new_part(Section { ..Section.new(boxes_with(sides), spot.point()), orientation })
    :place_section(choice, spot, orientation) => {
      section = drawn.parts.sections[chosen_section(drawn, choice) else return]
      letter = unplaced_letters(drawn, section).last() else return
      drawn.place_section(Section {
        ..section,
        letter,
        at: spot.point(),
        orientation,
        unused_pins: [],
      })
    }
    :name_section(choice, owner_choice, letter_choice) => {
      index = chosen_section(drawn, choice) else return
      owner = drawn.parts.sections[chosen_section(drawn, owner_choice) else return]
      letters = owner.symbol.letters()
      before = copy drawn
      drawn.name_section(index, owner.part_name, letters[letter_choice % letters.size])
      expect_only_names_changed(before, drawn)
    }
    :renumber => {
      before = copy drawn
      drawn.renumber()
      expect_only_names_changed(before, drawn)
    }
    :wire(spot, direction, length) =>
      draw_on_both(edit drawn, edit paper, [spot.point(), spot.point().step(direction, length)])
    :wire_from_pin(choice, direction, length) => {
      from = chosen_pin(drawn, choice) else return
      draw_on_both(edit drawn, edit paper, [from, from.step(direction, length)])
    }
    :wire_between_pins(first, second) => {
      from = chosen_pin(drawn, first) else return
      to = chosen_pin(drawn, second) else return
      if from.sheet != to.sheet or from == to { return }
      var corners: List<Point> = [from, Point { ..from, x: to.x }, to]
      corners.dedup()
      draw_on_both(edit drawn, edit paper, corners)
    }
    :dot(choice) => {
      places = paper.ink.map(line => line.0).filter(at => paper.line_count(at) == 4)
      if places.is_empty() { return }
      at = places[choice % places.size]
      drawn.toggle_dot(at)
      if paper.crossings.has(at) {
        _ = paper.crossings.swap_remove(at)
      } else {
        paper.crossings.add(at)
      }
    }
    :label(spot, name, is_rail) => label_both(edit drawn, edit paper, spot.point(), name, is_rail)
    :label_pin(choice, name, is_rail) =>
      label_both(edit drawn, edit paper, chosen_pin(drawn, choice) else return, name, is_rail)
    :mark_unused(choice) => {
      at = chosen_pin(drawn, choice) else return
      before = crosses(drawn)
      drawn.toggle_unused(at)
      after = crosses(drawn)
      expect after.has(at) != before.has(at)
      expect after.filter(other => other != at) == before.filter(other => other != at)
    }
    :erase(spot) => {
      drawn.erase(spot.point())
      crossings = paper.crossings
      paper = Paper.traced_from(drawn)
      expect paper.crossings == crossings.filter(at => paper.line_count(at) == 4)
    }
    :drag(choice, dx, dy, orientation) => {
      if drawn.parts.sections.is_empty() { return }
      index = choice % drawn.parts.sections.size
      target = offset(drawn.parts.sections[index].at, dx, dy)
      before = copy paper
      after = drag.dragged(drawn, index, target, orientation)
      paper = Paper.traced_from(after)
      expect paper.connections(terminal_points(after)) == before.connections(terminal_points(drawn))
      expect_other_nets_left_alone(
        before,
        drawn.parts.sections[index],
        paper,
        after.parts.sections[index],
      )
      expect after.parts.sections[index]
        == Section { ..drawn.parts.sections[index], at: target, orientation }
      expect_tags_carried(drawn, after, index)
      drawn = after
    }
    :transfer(choice, x, y, orientation) => {
      if drawn.parts.sections.is_empty() { return }
      index = choice % drawn.parts.sections.size
      spot = Spot { is_on_first_sheet: drawn.parts.sections[index].at.sheet != 1, x, y }
      transfer_on_both(edit drawn, edit paper, index, spot.point(), orientation)
    }
  }
}

// Takes the steps on two empty sheets, and compares the design with the model after each. Returns
// those that changed it.
pub fn play(steps: [Step]) -> ignorable List<Step> {
  var drawn = Design.new(), paper = Paper {}, taken = List<Step>()
  drawn.add_sheet("Second")
  for step in steps {
    before = copy drawn
    take_step(edit drawn, edit paper, step) catch _ { expect drawn == before }
    if drawn != before { taken.push(step) }
    expect_agreement(drawn, paper)
  }

  expect reopened(drawn) == drawn
  taken
}
