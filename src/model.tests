// Checks the editor's nets, its warnings and its connection list against a slow model, which
// follows the ink from square to square as a reader of the drawing would.
import random { Rng }
import ./design { Design, Label }
import ./drag
import ./geometry { Direction, Orientation, Point }
import ./lists
import ./parts { PartName, Section, SectionName }
import ./snapshot { Snapshot }
import ./symbols { Letter, OwnPin, OwnSymbol, Stock, Symbol, alphabet }
import ./testing/paper { Listing, Paper, offset, pin_points, terminal_points }
import ./testing/paper_moves { expect_other_nets_left_alone, expect_tags_carried, transfer_on_both }
import ./testing/samples { any_orientation, reopened, wire }
import ./transfer
import ./warnings { Warning }
import ./wiring { Wire }
import ./words { Word }

type Coordinate = Int where 0 <= it <= 9
type Length = Int where 1 <= it <= 9
type Shift = Int where -4 <= it <= 4
data Spot { is_on_first_sheet: Bool, x: Coordinate, y: Coordinate }
type Sides = List<Direction> where 1 <= it.size <= 6

// `counts_as_rail` holds even on a plain label.
table LabelName | text: Str | counts_as_rail: Bool {
  a             | "A"       | false
  numbered      | "N$2"     | false
  ground        | "GND"     | true
  voltage       | "+9V"     | true
}

type Step =
  | place(Stock, Spot, Orientation)
  | place_own(Sides, Spot, Orientation)
  | place_split(Sides, Spot, Orientation)
  | place_section(u8, Spot, Orientation)
  | name_section(u8, u8, u8)
  | renumber
  | wire(Spot, Direction, Length)
  | wire_from_pin(u8, Direction, Length)
  | wire_between_pins(u8, u8)
  | dot(u8)
  | label(Spot, LabelName, Bool)
  | label_pin(u8, LabelName, Bool)
  | mark_unused(u8)
  | erase(Spot)
  | drag(u8, Shift, Shift, Orientation)
  | transfer(u8, Coordinate, Coordinate, Orientation)

fn Spot.point(self) -> Point {
  Point { sheet: if @is_on_first_sheet { 1 } else { 2 }, x: @x, y: @y }
}

// Returns the points that are drawn with the cross of an unused pin.
fn crosses(drawn: Design) -> Set<Point> {
  Set.of(drawn.pins().filter(pin => pin.is_unused).map(pin => pin.at))
}

fn chosen_pin(drawn: Design, choice: u8) -> Point? {
  pins = pin_points(drawn)
  if pins.is_empty() { none } else { pins[choice % pins.size] }
}

// Has a pin on each of these sides. Their names differ in length, which changes the box's size.
fn box_with(sides: [Direction]) -> Symbol {
  pins = List.filled_by(sides.size, i => OwnPin { name: "{i}".repeat(i % 3 + 1), side: sides[i] })
  :own(OwnSymbol { title: "Chip", prefix: "U", pins })
}

// The same, with its pins in two sections, which may or may not have one shape.
fn boxes_with(sides: [Direction]) -> Symbol {
  pins = List.filled_by(2 * sides.size, i => OwnPin {
    name: "{i}".repeat(i % 3 + 1),
    side: sides[i / 2],
    letter: alphabet[i % 2],
  })

  :own(OwnSymbol { title: "Chips", prefix: "U", pins })
}

fn unplaced_letters(drawn: Design, section: Section) -> List<Letter> {
  section.symbol.letters().filter(letter => {
    not drawn.parts.sections.any(
      other => other.part_name == section.part_name and other.letter == letter
    )
  })
}

fn chosen_section(drawn: Design, choice: u8) -> Size? {
  indexes = List
    .filled_by(drawn.parts.sections.size, i => i)
    .filter(i => drawn.parts.sections[i].letter is not none)
  if indexes.is_empty() { none } else { indexes[choice % indexes.size] }
}

// The model's paper stays as it is, so the nets have to as well.
fn expect_only_names_changed(before: Design, after: Design) {
  expect pin_points(after).sorted() == pin_points(before).sorted()
  expect crosses(after) == crosses(before)
}

fn draw_on_both(edit drawn: Design, edit paper: Paper, corners: [Point]) {
  drawn.add_wires(List.filled_by(corners.size - 1, i => Wire.between(corners[i], corners[i + 1])))
  for i in 1..corners.size { paper.draw(corners[i - 1], corners[i]) }
}

fn label_both(edit drawn: Design, edit paper: Paper, at: Point, name: LabelName, is_rail: Bool) {
  drawn.put_label(Label { at, name: Word(name.text), is_rail })
  paper.labels[at] = name.text
}

fn take_step(edit drawn: Design, edit paper: Paper, step: Step) {
  match step {
    :place(stock, spot, orientation) =>
      drawn.place_new_part(Section { ..Section.new(:stock(stock), spot.point()), orientation })
    :place_own(sides, spot, orientation) =>
      drawn.place_new_part(Section { ..Section.new(box_with(sides), spot.point()), orientation })
    :place_split(sides, spot, orientation) =>
      drawn.place_new_part(Section { ..Section.new(boxes_with(sides), spot.point()), orientation })
    :place_section(choice, spot, orientation) => {
      section = drawn.parts.sections[chosen_section(drawn, choice) else return]
      letter = unplaced_letters(drawn, section).last() else return
      drawn.place_section(Section {
        ..section,
        letter,
        at: spot.point(),
        orientation,
        unused_pins: [],
      })
    }
    :name_section(choice, owner_choice, letter_choice) => {
      index = chosen_section(drawn, choice) else return
      owner = drawn.parts.sections[chosen_section(drawn, owner_choice) else return]
      letters = owner.symbol.letters()
      before = copy drawn
      drawn.name_section(index, owner.part_name, letters[letter_choice % letters.size])
      expect_only_names_changed(before, drawn)
    }
    :renumber => {
      before = copy drawn
      drawn.renumber()
      expect_only_names_changed(before, drawn)
    }
    :wire(spot, direction, length) =>
      draw_on_both(edit drawn, edit paper, [spot.point(), spot.point().step(direction, length)])
    :wire_from_pin(choice, direction, length) => {
      from = chosen_pin(drawn, choice) else return
      draw_on_both(edit drawn, edit paper, [from, from.step(direction, length)])
    }
    :wire_between_pins(first, second) => {
      from = chosen_pin(drawn, first) else return
      to = chosen_pin(drawn, second) else return
      if from.sheet != to.sheet or from == to { return }
      var corners: List<Point> = [from, Point { ..from, x: to.x }, to]
      corners.dedup()
      draw_on_both(edit drawn, edit paper, corners)
    }
    :dot(choice) => {
      places = paper.ink.map(line => line.0).filter(at => paper.line_count(at) == 4)
      if places.is_empty() { return }
      at = places[choice % places.size]
      drawn.toggle_dot(at)
      if paper.crossings.has(at) {
        _ = paper.crossings.swap_remove(at)
      } else {
        paper.crossings.add(at)
      }
    }
    :label(spot, name, is_rail) => label_both(edit drawn, edit paper, spot.point(), name, is_rail)
    :label_pin(choice, name, is_rail) =>
      label_both(edit drawn, edit paper, chosen_pin(drawn, choice) else return, name, is_rail)
    :mark_unused(choice) => {
      at = chosen_pin(drawn, choice) else return
      before = crosses(drawn)
      drawn.toggle_unused(at)
      after = crosses(drawn)
      expect after.has(at) != before.has(at)
      expect after.filter(other => other != at) == before.filter(other => other != at)
    }
    :erase(spot) => {
      drawn.erase(spot.point())
      crossings = paper.crossings
      paper = Paper.traced_from(drawn)
      expect paper.crossings == crossings.filter(at => paper.line_count(at) == 4)
    }
    :drag(choice, dx, dy, orientation) => {
      if drawn.parts.sections.is_empty() { return }
      index = choice % drawn.parts.sections.size
      target = offset(drawn.parts.sections[index].at, dx, dy)
      before = copy paper
      after = drag.dragged(drawn, index, target, orientation)
      paper = Paper.traced_from(after)
      expect paper.connections(terminal_points(after)) == before.connections(terminal_points(drawn))
      expect_other_nets_left_alone(
        before,
        drawn.parts.sections[index],
        paper,
        after.parts.sections[index],
      )
      expect after.parts.sections[index]
        == Section { ..drawn.parts.sections[index], at: target, orientation }
      expect_tags_carried(drawn, after, index)
      drawn = after
    }
    :transfer(choice, x, y, orientation) => {
      if drawn.parts.sections.is_empty() { return }
      index = choice % drawn.parts.sections.size
      spot = Spot { is_on_first_sheet: drawn.parts.sections[index].at.sheet != 1, x, y }
      transfer_on_both(edit drawn, edit paper, index, spot.point(), orientation)
    }
  }
}

fn expect_agreement(drawn: Design, paper: Paper) {
  found = drawn.nets()
  points = pin_points(drawn) + paper.labels.keys() + drawn.wires.map(wire => wire.from)
  expect points.map(a => points.map(b => found.at_point(a) == found.at_point(b)))
    == paper.connections(points)

  // Nothing is hidden under a part.
  for section in drawn.parts.sections {
    body = section.footprint().body
    expect not paper.ink.any(line => body.has(line.0)) and not points.any(at => body.has(at))
  }

  shown = Snapshot.of(drawn)
  expect_pin_warnings(drawn, paper, shown.warnings)
  expect_joined_rails(drawn, paper, shown.warnings)
  expect_shorted_batteries(drawn, paper, shown.warnings)
  expect_missing_sections(drawn, shown.warnings)
  expect_connection_list(drawn, paper, shown.value)
}

fn expect_pin_warnings(drawn: Design, paper: Paper, warned: [Warning]) {
  for pin in drawn.pins() {
    reached = paper.reached_from(pin.at)
    is_alone = pin_points(drawn).count(at => reached.has(at)) == 1
    expect warned.count(warning => warning == :loose_pin(pin))
      == if is_alone and not pin.is_unused { 1 } else { 0 }
    expect warned.count(warning => warning == :marked_pin(pin))
      == if pin.is_unused and not is_alone { 1 } else { 0 }
  }
}

fn expect_shorted_batteries(drawn: Design, paper: Paper, warned: [Warning]) {
  var expected = List<(Text, Point)>()
  for section in drawn.parts.sections.sorted_by(section => section.part_name) {
    if section.symbol != :stock(:battery) { continue }
    [plus, minus] = section.pins() else panic("a battery has two pins")
    if paper.reached_from(plus.at).has(minus.at) {
      expected.push(("Battery {section.part_name} is shorted.", plus.at))
    }
  }

  expect warned
      .filter(warning => warning is :shorted_battery(_))
      .map(warning => ("{warning}", warning.place()))
    == expected
}

fn expect_missing_sections(drawn: Design, warned: [Warning]) {
  messages = drawn.parts.sections.flat_map(section => {
    unplaced_letters(drawn, section)
      .map(letter => "Section {section.part_name}{letter} isn't placed.")
  })

  expect warned
      .filter(warning => warning is :missing_section(_))
      .map(warning => "{warning}")
      .sorted()
    == Set.of(messages).keys().sorted()
}

// The warnings on a net name all of its rails if it has several, with as few pairs as can do that.
fn expect_joined_rails(drawn: Design, paper: Paper, warned: [Warning]) {
  supplies = LabelName.all.filter(name => name.counts_as_rail).map(name => name.text)
  for label in drawn.labels {
    reached = paper.reached_from(label.at)
    rails = drawn.labels.filter(
      other => (other.is_rail or supplies.has(other.name)) and reached.has(other.at)
    )
    names = Set.of(rails.map(rail => "{rail.name}"))
    var named = Set<Text>(), count = 0
    for warning in warned {
      if warning is :joined_rails(a, b) and reached.has(b.at) {
        expect rails.has(a) and rails.has(b)
        named.extend([a.name, b.name])
        count += 1
      }
    }

    expect count == max(names.size - 1, 0) and (count == 0 or named == names)
  }
}

fn expect_connection_list(drawn: Design, paper: Paper, shown: Snapshot) {
  var listed = List<Listing>(), titles = List<Text>(), warned = List<Text>()
  for line in lists.connection_list(shown).lines() {
    (title, some(rest)) = line.cut_text(": ") else continue
    if title == "Warning" {
      warned.push(rest)
    } else {
      listed.push(Listing.read(title, rest))
      if title == "unconnected" { expect rest.words().count() == 1 } else { titles.push(title) }
    }
  }

  nets = Set.of(pin_points(drawn).map(at => paper.listing(drawn, at)))
  expect listed.sorted() == nets.keys().sorted()
  expect Set.of(titles).size == titles.size
  expect warned == shown.warnings.map(warning => "{warning}")
}

// Returns the steps that changed the design.
fn play(steps: [Step]) -> ignorable List<Step> {
  var drawn = Design.new(), paper = Paper {}, taken = List<Step>()
  drawn.add_sheet("Second")
  for step in steps {
    before = copy drawn
    take_step(edit drawn, edit paper, step) catch _ { expect drawn == before }
    if drawn != before { taken.push(step) }
    expect_agreement(drawn, paper)
  }

  expect reopened(drawn) == drawn
  taken
}

test "the nets are what a reader of the drawing would find" (steps: List<Step>) {
  set_time_limit(120s)
  play(steps.first_items(25))
}

// Generated steps are mostly refused on an empty sheet, so these begin on a busy one.
test "and they still are on a busy sheet" (steps: [Step; 8]) {
  set_time_limit(120s)
  var start: List<Step> = [
    :place(:npn, spot_at(2, 2), Orientation {}),
    :place(:resistor, spot_at(7, 7), Orientation {}),
  ]
  start.extend([
    :wire(spot_at(3, 4), :right, 6),
    :wire(spot_at(5, 0), :down, 7),
    :wire(spot_at(0, 2), :down, 7),
  ])
  start.extend([:wire(spot_at(9, 1), :down, 6), :wire(spot_at(3, 0), :right, 4)])
  play(start + steps)
}

fn spot_at(x: Coordinate, y: Coordinate) -> Spot { Spot { is_on_first_sheet: true, x, y } }

test "a wired symbol of one's own can be dragged, however it's turned" {
  orientation = any_orientation()
  steps: List<Step> = [
    :place_own([:left, :left, :right, :up, :down], spot_at(0, 0), Orientation {}),
    :place(:resistor, spot_at(9, 9), Orientation {}),
    :wire_from_pin(0, :left, 9),
    :wire_from_pin(3, :up, 9),
    :wire_between_pins(2, 5),
    :label_pin(4, :a, true),
    :drag(0, -1, 1, orientation),
  ]
  expect play(steps) == steps
}

test "wired and marked sections swap and are dragged, however they're turned" (
  orientation: Orientation,
) {
  steps: List<Step> = [
    :place(:dpdt_switch, spot_at(1, 1), Orientation {}),
    :place_section(0, spot_at(8, 8), orientation),
    :wire_from_pin(1, :right, 4),
    :label(spot_at(7, 0), :a, false),
    :label_pin(3, :a, false),
    :mark_unused(5),
    :name_section(0, 0, 1),
    :drag(0, 0, -2, orientation),
  ]
  expect play(steps) == steps
}

// Random edits seldom bring marked pins together.
test "a cross comes and goes where three pins meet, whichever of them were marked before" {
  var drawn = Design.new(), paper = Paper {}
  for (x, y, swaps_axes) in [(5, 5, false), (1, 5, false), (3, 7, true)] {
    drawn.place_new_part(Section {
      ..Section.new(:stock(:resistor), spot_at(x, y).point()),
      orientation: Orientation { swaps_axes },
      unused_pins: each("", "1", "2", "1 2").words().map(name => "{name}"),
    })
  }

  for _ in 0..2 { take_step(edit drawn, edit paper, :mark_unused(0)) }
}

test "three rails that are joined, on two sheets, are all named" {
  elsewhere = Spot { is_on_first_sheet: false, x: 0, y: 0 }
  steps: List<Step> = [
    :wire(spot_at(0, 0), :right, 5),
    :label(spot_at(0, 0), :a, true),
    :label(spot_at(5, 0), :numbered, false),
    :wire(elsewhere, :down, 5),
    :label(elsewhere, :numbered, true),
    :label(Spot { ..elsewhere, y: 3 }, :ground, true),
  ]
  expect play(steps) == steps
}

test "any two labels are warned of just if both are supplies, on one sheet or through another" {
  elsewhere = Spot { is_on_first_sheet: false, x: 0, y: 0 }
  var steps: List<Step> = [
    :wire(spot_at(0, 0), :right, 5),
    :label(spot_at(0, 0), each(LabelName.all), each(false, true)),
  ]
  var far_end = spot_at(5, 0)
  if each(false, true) {
    steps.extend([
      :label(far_end, :numbered, false),
      :wire(elsewhere, :down, 5),
      :label(elsewhere, :numbered, false),
    ])
    far_end = Spot { ..elsewhere, y: 5 }
  }

  steps.push(:label(far_end, each(LabelName.all), each(false, true)))
  expect play(steps) == steps
}

fn random_direction(edit rng: Rng) -> Direction { Direction.all[rng.below(4)] }

fn random_name(edit rng: Rng) -> LabelName { LabelName.all[rng.below(LabelName.all.size)] }

fn random_orientation(edit rng: Rng) -> Orientation {
  Orientation { swaps_axes: rng.chance(0.5), flips_x: rng.chance(0.5), flips_y: rng.chance(0.5) }
}

// Generated numbers lean toward the ends of their ranges. These are spread evenly, so that more
// wires cross and more drags have wires to take along.
fn random_step(edit rng: Rng) -> Step {
  spot = Spot { is_on_first_sheet: rng.chance(0.8), x: rng.below(10), y: rng.below(10) }
  orientation = random_orientation(edit rng)
  (choice, direction) = (u8(rng.below(256)), random_direction(edit rng))
  (name, is_rail) = (random_name(edit rng), rng.chance(0.6))
  match rng.below(26) {
    0 | 1 => :place(Stock.all[rng.below(Stock.all.size)], spot, orientation)
    2 => {
      sides = List.filled_by(rng.between(1, 6), _ => random_direction(edit rng))
      if rng.chance(0.5) {
        :place_own(sides, spot, orientation)
      } else {
        :place_split(sides, spot, orientation)
      }
    }
    3 | 4 => :wire(spot, direction, rng.between(1, 9))
    5..=7 => :wire_from_pin(choice, direction, rng.between(1, 9))
    8 | 9 => :wire_between_pins(choice, u8(rng.below(256)))
    10 => :dot(choice)
    11 => :label(spot, name, is_rail)
    12 => :label_pin(choice, name, is_rail)
    13 => :mark_unused(choice)
    14 => :erase(spot)
    15 | 16 => :place_section(choice, spot, orientation)
    17 => :name_section(choice, u8(rng.below(256)), u8(rng.below(256)))
    18 => :renumber
    19 | 20 => :transfer(choice, spot.x, spot.y, orientation)
    else => :drag(choice, rng.between(-4, 4), rng.between(-4, 4), orientation)
  }
}

fn random_steps(seed: u64, count: Size) -> List<Step> {
  var rng = random.new(seed)
  List.filled_by(count, _ => random_step(edit rng))
}

// Returns a busy design with two sheets, and the model of it.
pub fn random_drawing(seed: u64) -> (Design, Paper) {
  var drawn = Design.new(), paper = Paper {}
  drawn.add_sheet("Second")
  for step in random_steps(seed, 48) {
    take_step(edit drawn, edit paper, step) catch _ {}
  }

  (drawn, paper)
}

test "and after a long run of edits" (seed: u64) {
  set_time_limit(120s)
  play(random_steps(seed, 48))
}

// Random edits seldom make tags, so this tries to give one to most of the first part's pins.
test "a part's tags go with it wherever there's room for them all" (seed: u64) {
  set_time_limit(120s)
  var rng = random.new(seed), drawn = Design.new(), paper = Paper {}
  drawn.add_sheet("Second")
  drawn.place_new_part(Section.new(random_symbol(edit rng), spot_at(5, 5).point()))
  for pin in pin_points(drawn) {
    end = pin.step(random_direction(edit rng), rng.between(1, 6))
    {
      draw_on_both(edit drawn, edit paper, [pin, end])
      label_both(edit drawn, edit paper, end, random_name(edit rng), rng.chance(0.5))
    } catch _ {}
  }

  // Each move starts from the same place, since one that leaves the labels behind spoils the tags.
  for _ in 0..15 {
    spot = spot_at(rng.below(10), rng.below(10))
    for step in [
      Step.wire(spot, random_direction(edit rng), rng.between(1, 3)),
      random_step(edit rng),
    ] {
      if step is not :drag(..) {
        take_step(edit drawn, edit paper, step) catch _ {}
      }
    }

    for move in [
      Step.drag(0, rng.between(-3, 3), rng.between(-3, 3), random_orientation(edit rng)),
      Step.transfer(0, spot.x, spot.y, random_orientation(edit rng)),
    ] {
      var moved = copy drawn, moved_paper = copy paper
      take_step(edit moved, edit moved_paper, move) catch _ { continue }
      expect_agreement(moved, moved_paper)
    }
  }
}

// Random edits seldom short a battery. These have three, and a capacitor whose pins are + and -
// too.
test "a battery is warned of just while its pins are joined, by whatever means" (seed: u64) {
  set_time_limit(120s)
  var rng = random.new(seed), steps = List<Step>()
  for i, stock in [Stock.battery, Stock.electrolytic, Stock.battery, Stock.battery] {
    spot = Spot { is_on_first_sheet: i < 3, x: 8 - 2 * i, y: 3 * i }
    steps.push(:place(stock, spot, random_orientation(edit rng)))
  }

  for _ in 0..8 {
    steps.push(:label_pin(u8(rng.below(8)), random_name(edit rng), rng.chance(0.5)))
    steps.push(random_step(edit rng))
  }

  play(steps)
}

// A transfer that always refused would keep its claims.
test "the parts of a busy drawing can all be taken to empty sheets, one by one" (seed: u64) {
  set_time_limit(120s)
  (busy, busy_paper) = random_drawing(seed)
  var drawn = copy busy, paper = busy_paper
  for index, section in busy.parts.sections {
    drawn.add_sheet("Empty")
    at = Point { sheet: drawn.last_sheet_id(), x: 0, y: 0 }
    transfer_on_both(edit drawn, edit paper, index, at, section.orientation)
    expect_agreement(drawn, paper)
  }
}

// A label that depended on a part's name would be wrong once that had changed.
test "a move's labels are the same whatever the parts are called" (seed: u64) {
  set_time_limit(120s)
  var drawn = random_drawing(seed).0
  drawn.add_sheet("Empty")
  at = Point { sheet: drawn.last_sheet_id(), x: 0, y: 0 }
  var renamed = copy drawn
  for index in 0..drawn.parts.sections.size {
    renamed.rename_part(index, PartName { prefix: "X", number: 50 + index })
  }

  for index, section in drawn.parts.sections {
    expect transfer.transferred(renamed, index, at, section.orientation).labels
      == transfer.transferred(drawn, index, at, section.orientation).labels
  }
}

// Returns a design such as a file that was edited by hand may have, with anything anywhere.
fn scattered_drawing(seed: u64) -> Design {
  var rng = random.new(seed), blank = Design.new()
  blank.add_sheet("Second")
  var contents = blank.contents()
  reach = rng.between(2, 30)
  for number in 1..rng.between(2, 150) {
    at = Point {
      sheet: rng.between(1, 2),
      x: rng.between(-reach, reach),
      y: rng.between(-reach, reach),
    }

    match rng.below(5) {
      0 => contents.wires.push(
        Wire.between(at, at.step(random_direction(edit rng), rng.between(1, 20)))
      )
      1 => contents.labels.push_unique(Label { at, name: "A" })
      2 if contents.sections.last() is some(last) and last.letter == 'A' => contents.sections.push(
        Section { ..last, letter: 'B', at: last.at.plus(rng.between(-4, 4), 2) }
      )
      else => contents.sections.push(Section {
        ..Section.new(random_symbol(edit rng), at),
        part_name: PartName { prefix: "X", number },
        orientation: random_orientation(edit rng),
      })
    }
  }

  Design.of(contents)
}

fn random_symbol(edit rng: Rng) -> Symbol {
  if rng.chance(0.8) { return :stock(Stock.all[rng.below(Stock.all.size)]) }
  box_with(List.filled_by(rng.between(1, 6), _ => random_direction(edit rng)))
}

fn body_squares(section: Section) -> List<Point> {
  body = section.footprint().body
  var squares = List<Point>()
  for x in body.low.x..=body.high.x {
    for y in body.low.y..=body.high.y { squares.push(Point { ..section.at, x, y }) }
  }

  squares
}

test "a part gets one warning if it covers anything, which leads to a covered square" (seed: u64) {
  set_time_limit(120s)
  drawn = scattered_drawing(seed)
  paper = Paper.traced_from(drawn)
  var occupants = Map<Point, List<SectionName>>()
  for section in drawn.parts.sections {
    for at in body_squares(section) + section.pins().map(pin => pin.at) {
      occupants.get_or_insert(at, []).push(section.name())
    }
  }

  found = warnings.find(drawn)
  for section in drawn.parts.sections {
    covered = body_squares(section).filter(at => {
      paper.line_count(at) > 0
        or paper.labels.has(at)
        or occupants[at].any(name => name != section.name())
    })

    warned = found.filter(warning => "{warning}" == "Something is under {section.name()}.")
    expect warned.size == min(covered.size, 1)
    expect warned.all(warning => covered.has(warning.place()))
  }
}
