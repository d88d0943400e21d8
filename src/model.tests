// Checks the editor's nets, its warnings and its connection list against a slow model, which
// follows the ink from square to square as a reader of the drawing would.
import random { Rng }
import ./design { Design, Label }
import ./geometry { Direction, Orientation, Point }
import ./parts { PartName, Section, SectionName }
import ./symbols { Stock, Symbol }
import ./testing/comparisons { expect_agreement }
import ./testing/paper { Paper, pin_points }
import ./testing/paper_moves { transfer_on_both }
import ./testing/samples { any_orientation }
import ./testing/steps {
  LabelName, Spot, Step, box_with, draw_on_both, label_both, play, spot_at, take_step,
}
import ./transfer
import ./warnings
import ./wiring { Wire }

test "the nets are what a reader of the drawing would find" (steps: List<Step>) {
  set_time_limit(120s)
  play(steps.first_items(25))
}

// Generated steps are mostly refused on an empty sheet, so these begin on a busy one.
test "and they still are on a busy sheet" (steps: [Step; 8]) {
  set_time_limit(120s)
  var start: List<Step> = [
    :place(:npn, spot_at(2, 2), Orientation {}),
    :place(:resistor, spot_at(7, 7), Orientation {}),
  ]
  start.extend([
    :wire(spot_at(3, 4), :right, 6),
    :wire(spot_at(5, 0), :down, 7),
    :wire(spot_at(0, 2), :down, 7),
  ])
  start.extend([:wire(spot_at(9, 1), :down, 6), :wire(spot_at(3, 0), :right, 4)])
  play(start + steps)
}

test "a wired symbol of one's own can be dragged, however it's turned" {
  orientation = any_orientation()
  steps: List<Step> = [
    :place_own([:left, :left, :right, :up, :down], spot_at(0, 0), Orientation {}),
    :place(:resistor, spot_at(9, 9), Orientation {}),
    :wire_from_pin(0, :left, 9),
    :wire_from_pin(3, :up, 9),
    :wire_between_pins(2, 5),
    :label_pin(4, :a, true),
    :drag(0, -1, 1, orientation),
  ]
  expect play(steps) == steps
}

test "wired and marked sections swap and are dragged, however they're turned" (
  orientation: Orientation,
) {
  steps: List<Step> = [
    :place(:dpdt_switch, spot_at(1, 1), Orientation {}),
    :place_section(0, spot_at(8, 8), orientation),
    :wire_from_pin(1, :right, 4),
    :label(spot_at(7, 0), :a, false),
    :label_pin(3, :a, false),
    :mark_unused(5),
    :name_section(0, 0, 1),
    :drag(0, 0, -2, orientation),
  ]
  expect play(steps) == steps
}

// Random edits seldom bring marked pins together.
test "a cross comes and goes where three pins meet, whichever of them were marked before" {
  var drawn = Design.new(), paper = Paper {}
  for (x, y, swaps_axes) in [(5, 5, false), (1, 5, false), (3, 7, true)] {
    drawn.place_new_part(Section {
      ..Section.new(:stock(:resistor), spot_at(x, y).point()),
      orientation: Orientation { swaps_axes },
      unused_pins: each("", "1", "2", "1 2").words().map(name => "{name}"),
    })
  }

  for _ in 0..2 { take_step(edit drawn, edit paper, :mark_unused(0)) }
}

test "three rails that are joined, on two sheets, are all named" {
  elsewhere = Spot { is_on_first_sheet: false, x: 0, y: 0 }
  steps: List<Step> = [
    :wire(spot_at(0, 0), :right, 5),
    :label(spot_at(0, 0), :a, true),
    :label(spot_at(5, 0), :numbered, false),
    :wire(elsewhere, :down, 5),
    :label(elsewhere, :numbered, true),
    :label(Spot { ..elsewhere, y: 3 }, :ground, true),
  ]
  expect play(steps) == steps
}

test "any two labels are warned of just if both are supplies, on one sheet or through another" {
  elsewhere = Spot { is_on_first_sheet: false, x: 0, y: 0 }
  var steps: List<Step> = [
    :wire(spot_at(0, 0), :right, 5),
    :label(spot_at(0, 0), each(LabelName.all), each(false, true)),
  ]
  var far_end = spot_at(5, 0)
  if each(false, true) {
    steps.extend([
      :label(far_end, :numbered, false),
      :wire(elsewhere, :down, 5),
      :label(elsewhere, :numbered, false),
    ])
    far_end = Spot { ..elsewhere, y: 5 }
  }

  steps.push(:label(far_end, each(LabelName.all), each(false, true)))
  expect play(steps) == steps
}

fn random_direction(edit rng: Rng) -> Direction { Direction.all[rng.below(4)] }

fn random_name(edit rng: Rng) -> LabelName { LabelName.all[rng.below(LabelName.all.size)] }

fn random_orientation(edit rng: Rng) -> Orientation {
  Orientation { swaps_axes: rng.chance(0.5), flips_x: rng.chance(0.5), flips_y: rng.chance(0.5) }
}

// Generated numbers lean toward the ends of their ranges. These are spread evenly, so that more
// wires cross and more drags have wires to take along.
fn random_step(edit rng: Rng) -> Step {
  spot = Spot { is_on_first_sheet: rng.chance(0.8), x: rng.below(10), y: rng.below(10) }
  orientation = random_orientation(edit rng)
  (choice, direction) = (u8(rng.below(256)), random_direction(edit rng))
  (name, is_rail) = (random_name(edit rng), rng.chance(0.6))
  match rng.below(26) {
    0 | 1 => :place(Stock.all[rng.below(Stock.all.size)], spot, orientation)
    2 => {
      sides = List.filled_by(rng.between(1, 6), _ => random_direction(edit rng))
      if rng.chance(0.5) {
        :place_own(sides, spot, orientation)
      } else {
        :place_split(sides, spot, orientation)
      }
    }
    3 | 4 => :wire(spot, direction, rng.between(1, 9))
    5..=7 => :wire_from_pin(choice, direction, rng.between(1, 9))
    8 | 9 => :wire_between_pins(choice, u8(rng.below(256)))
    10 => :dot(choice)
    11 => :label(spot, name, is_rail)
    12 => :label_pin(choice, name, is_rail)
    13 => :mark_unused(choice)
    14 => :erase(spot)
    15 | 16 => :place_section(choice, spot, orientation)
    17 => :name_section(choice, u8(rng.below(256)), u8(rng.below(256)))
    18 => :renumber
    19 | 20 => :transfer(choice, spot.x, spot.y, orientation)
    else => :drag(choice, rng.between(-4, 4), rng.between(-4, 4), orientation)
  }
}

fn random_steps(seed: u64, count: Size) -> List<Step> {
  var rng = random.new(seed)
  List.filled_by(count, _ => random_step(edit rng))
}

// Returns a busy design with two sheets, and the model of it.
pub fn random_drawing(seed: u64) -> (Design, Paper) {
  var drawn = Design.new(), paper = Paper {}
  drawn.add_sheet("Second")
  for step in random_steps(seed, 48) {
    take_step(edit drawn, edit paper, step) catch _ {}
  }

  (drawn, paper)
}

test "and after a long run of edits" (seed: u64) {
  set_time_limit(120s)
  play(random_steps(seed, 48))
}

// Random edits seldom make tags, so this tries to give one to most of the first part's pins.
test "a part's tags go with it wherever there's room for them all" (seed: u64) {
  set_time_limit(120s)
  var rng = random.new(seed), drawn = Design.new(), paper = Paper {}
  drawn.add_sheet("Second")
  drawn.place_new_part(Section.new(random_symbol(edit rng), spot_at(5, 5).point()))
  for pin in pin_points(drawn) {
    end = pin.step(random_direction(edit rng), rng.between(1, 6))
    {
      draw_on_both(edit drawn, edit paper, [pin, end])
      label_both(edit drawn, edit paper, end, random_name(edit rng), rng.chance(0.5))
    } catch _ {}
  }

  // Each move starts from the same place, since one that leaves the labels behind spoils the tags.
  for _ in 0..15 {
    spot = spot_at(rng.below(10), rng.below(10))
    for step in [
      Step.wire(spot, random_direction(edit rng), rng.between(1, 3)),
      random_step(edit rng),
    ] {
      if step is not :drag(..) {
        take_step(edit drawn, edit paper, step) catch _ {}
      }
    }

    for move in [
      Step.drag(0, rng.between(-3, 3), rng.between(-3, 3), random_orientation(edit rng)),
      Step.transfer(0, spot.x, spot.y, random_orientation(edit rng)),
    ] {
      var moved = copy drawn, moved_paper = copy paper
      take_step(edit moved, edit moved_paper, move) catch _ { continue }
      expect_agreement(moved, moved_paper)
    }
  }
}

// Random edits seldom short a battery. These have three, and a capacitor whose pins are + and -
// too.
test "a battery is warned of just while its pins are joined, by whatever means" (seed: u64) {
  set_time_limit(120s)
  var rng = random.new(seed), steps = List<Step>()
  for i, stock in [Stock.battery, Stock.electrolytic, Stock.battery, Stock.battery] {
    spot = Spot { is_on_first_sheet: i < 3, x: 8 - 2 * i, y: 3 * i }
    steps.push(:place(stock, spot, random_orientation(edit rng)))
  }

  for _ in 0..8 {
    steps.push(:label_pin(u8(rng.below(8)), random_name(edit rng), rng.chance(0.5)))
    steps.push(random_step(edit rng))
  }

  play(steps)
}

// A transfer that always refused would keep its claims.
test "the parts of a busy drawing can all be taken to empty sheets, one by one" (seed: u64) {
  set_time_limit(120s)
  (busy, busy_paper) = random_drawing(seed)
  var drawn = copy busy, paper = busy_paper
  for index, section in busy.parts.sections {
    drawn.add_sheet("Empty")
    at = Point { sheet: drawn.last_sheet_id(), x: 0, y: 0 }
    transfer_on_both(edit drawn, edit paper, index, at, section.orientation)
    expect_agreement(drawn, paper)
  }
}

// A label that depended on a part's name would be wrong once that had changed.
test "a move's labels are the same whatever the parts are called" (seed: u64) {
  set_time_limit(120s)
  var drawn = random_drawing(seed).0
  drawn.add_sheet("Empty")
  at = Point { sheet: drawn.last_sheet_id(), x: 0, y: 0 }
  var renamed = copy drawn
  for index in 0..drawn.parts.sections.size {
    renamed.rename_part(index, PartName { prefix: "X", number: 50 + index })
  }

  for index, section in drawn.parts.sections {
    expect transfer.transferred(renamed, index, at, section.orientation).labels
      == transfer.transferred(drawn, index, at, section.orientation).labels
  }
}

// Returns a design such as a file that was edited by hand may have, with anything anywhere.
fn scattered_drawing(seed: u64) -> Design {
  var rng = random.new(seed), blank = Design.new()
  blank.add_sheet("Second")
  var contents = blank.contents()
  reach = rng.between(2, 30)
  for number in 1..rng.between(2, 150) {
    at = Point {
      sheet: rng.between(1, 2),
      x: rng.between(-reach, reach),
      y: rng.between(-reach, reach),
    }

    match rng.below(5) {
      0 => contents.wires.push(
        Wire.between(at, at.step(random_direction(edit rng), rng.between(1, 20)))
      )
      1 => contents.labels.push_unique(Label { at, name: "A" })
      2 if contents.sections.last() is some(last) and last.letter == 'A' => contents.sections.push(
        Section { ..last, letter: 'B', at: last.at.plus(rng.between(-4, 4), 2) }
      )
      else => contents.sections.push(Section {
        ..Section.new(random_symbol(edit rng), at),
        part_name: PartName { prefix: "X", number },
        orientation: random_orientation(edit rng),
      })
    }
  }

  Design.of(contents)
}

fn random_symbol(edit rng: Rng) -> Symbol {
  if rng.chance(0.8) { return :stock(Stock.all[rng.below(Stock.all.size)]) }
  box_with(List.filled_by(rng.between(1, 6), _ => random_direction(edit rng)))
}

fn body_squares(section: Section) -> List<Point> {
  body = section.footprint().body
  var squares = List<Point>()
  for x in body.low.x..=body.high.x {
    for y in body.low.y..=body.high.y { squares.push(Point { ..section.at, x, y }) }
  }

  squares
}

test "a part gets one warning if it covers anything, which leads to a covered square" (seed: u64) {
  set_time_limit(120s)
  drawn = scattered_drawing(seed)
  paper = Paper.traced_from(drawn)
  var occupants = Map<Point, List<SectionName>>()
  for section in drawn.parts.sections {
    for at in body_squares(section) + section.pins().map(pin => pin.at) {
      occupants.get_or_insert(at, []).push(section.name())
    }
  }

  found = warnings.find(drawn)
  for section in drawn.parts.sections {
    covered = body_squares(section).filter(at => {
      paper.line_count(at) > 0
        or paper.labels.has(at)
        or occupants[at].any(name => name != section.name())
    })

    warned = found.filter(warning => "{warning}" == "Something is under {section.name()}.")
    expect warned.size == min(covered.size, 1)
    expect warned.all(warning => covered.has(warning.place()))
  }
}
