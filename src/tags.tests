import random
import ./design { Label }
import ./drag
import ./testing/bench { Bench }
import ./testing/comparisons { expect_agreement }
import ./testing/paper { Paper, pin_points }
import ./testing/random_drawings {
  random_direction, random_name, random_orientation, random_step, random_symbol,
}
import ./testing/samples { connections_of, draw, point, shifted, wire }
import ./testing/steps { Step, draw_on_both, label_both, spot_at, take_step }

// R1 is at the origin, with a wire from its right pin to the label A.
fn tagged_resistor(label_x: Int) -> Design {
  var drawn = Design.new()
  drawn.place_new_part(Section.new(:stock(:resistor), point(0, 0)))
  draw(edit drawn, [(2, 0), (label_x, 0)])
  drawn.put_label(Label { at: point(label_x, 0), name: "A" })
  drawn
}

fn lists_just_a(drawn: Design) -> Bool { connections_of(drawn).starts_with("A: R1.2\n") }

test "a tag turns and flips with its part" {
  turned = drag.dragged(tagged_resistor(7), 0, point(0, 0), Orientation {}.turned())
  expect turned.labels[0].at == point(0, 7) and turned.wires == [wire(0, 2, 0, 7)]
  flipped = drag.dragged(tagged_resistor(7), 0, point(0, 0), Orientation {}.mirrored())
  expect flipped.labels[0].at == point(-7, 0) and flipped.wires == [wire(-7, 0, -2, 0)]
  expect lists_just_a(turned) and lists_just_a(flipped)
}

test "a wire of six squares isn't a tag" {
  after = shifted(tagged_resistor(8), 0, 2)
  expect after.labels[0].at == point(8, 0) and lists_just_a(after)
}

type Intruder = branch | label | pin

test "a wire that anything else touches isn't a tag" {
  var drawn = tagged_resistor(6)
  x = each(2, 4, 6)
  match each(Intruder.all) {
    :branch => draw(edit drawn, [(x, 0), (x, -3)])
    :label => drawn.put_label(Label { at: point(min(x, 5), 0), name: "A" })
    :pin => drawn.place_new_part(Section {
      ..Section.new(:stock(:diode), point(x, -2)),
      orientation: Orientation {}.turned(),
    })
  }

  expect shifted(drawn, 0, 4).labels[0].at == point(6, 0)
}

test "a tag may cross a wire, both before a move and after it" {
  var drawn = tagged_resistor(6)
  draw(edit drawn, [(4, -9), (4, 9)])
  expect shifted(drawn, 0, 2).wires == [wire(4, -9, 4, 9), wire(2, 2, 6, 2)]
}

type Obstacle = other_net | bare_wire | same_wire | same_name | body

test "every label stays if one tag would touch something new, or be under a part" {
  var drawn = tagged_resistor(4)
  if each(false, true) {
    draw(edit drawn, [(-2, 0), (-4, 0)])
    drawn.put_label(Label { at: point(-4, 0), name: "GND", is_rail: true })
  }

  match each(Obstacle.all) {
    :other_net => {
      draw(edit drawn, [(4, 2), (8, 2)])
      drawn.put_label(Label { at: point(8, 2), name: "B" })
    }
    :bare_wire => draw(edit drawn, [(3, 2), (3, 5)])
    :same_wire => draw(edit drawn, [(2, 2), (4, 2)])
    :same_name => drawn.put_label(Label { at: point(3, 2), name: "A" })
    :body => drawn.place_new_part(Section.new(:stock(:jack), point(5, 3)))
  }

  after = shifted(drawn, 0, 2)
  expect after.parts.sections[0].at == point(0, 2) and after.labels == drawn.labels
  expect lists_just_a(after)
}

test "a label stays if its tag would leave the sheet" {
  expect shifted(tagged_resistor(4), 999_999_997, 2).labels[0].at == point(4, 0)
}

// Random edits seldom make tags, so this tries to give one to most of the first part's pins.
test "a part's tags go with it wherever there's room for them all" (seed: u64) {
  set_time_limit(120s)
  var rng = random.new(seed), drawn = Design.new(), paper = Paper {}
  drawn.add_sheet("Second")
  drawn.place_new_part(Section.new(random_symbol(edit rng), spot_at(5, 5).point()))
  for pin in pin_points(drawn) {
    end = pin.step(random_direction(edit rng), rng.between(1, 6))
    {
      draw_on_both(edit drawn, edit paper, [pin, end])
      label_both(edit drawn, edit paper, end, random_name(edit rng), rng.chance(0.5))
    } catch _ {}
  }

  // Each move starts from the same place, since one that leaves the labels behind spoils the tags.
  for _ in 0..15 {
    spot = spot_at(rng.below(10), rng.below(10))
    for step in [
      Step.wire(spot, random_direction(edit rng), rng.between(1, 3)),
      random_step(edit rng),
    ] {
      if step is not :drag(..) {
        take_step(edit drawn, edit paper, step) catch _ {}
      }
    }

    for move in [
      Step.drag(0, rng.between(-3, 3), rng.between(-3, 3), random_orientation(edit rng)),
      Step.transfer(0, spot.x, spot.y, random_orientation(edit rng)),
    ] {
      var moved = copy drawn, moved_paper = copy paper
      take_step(edit moved, edit moved_paper, move) catch _ { continue }
      expect_agreement(moved, moved_paper)
    }
  }
}

fn Bench.label_place(self, name: Str) -> (Int, Int)? {
  label = try @drawn().labels.first_where(each => each.name == name)
  (label.at.x, label.at.y)
}

test "a chip with 16 tags takes them all along, and one undo puts them back" {
  var bench = Bench.new()
  bench.press("s\rChip\t\t1 2 3 4 5 6 7 8\t16 15 14 13 12 11 10 9\r\r")
  center = bench.cursor()
  for pin in bench.drawn().pins() {
    bench.screen.app.cursor = pin.at
    bench.press("w{if pin.at.x < 0 { "hh" } else { "ll" }}\rtp{pin.name}\r")
  }

  before = bench.drawn()
  expect bench.label_place("P1") == (-5, -4) and bench.label_place("P9") == (5, 3)

  bench.screen.app.cursor = center
  bench.press("mk\r")
  expect bench.label_place("P1") == (-5, -5) and bench.label_place("P9") == (5, 2)
  wires = bench.drawn().wires
  expect wires.size == 16 and wires.all(wire => wire.to == wire.from.plus(2, 0))

  bench.press("u")
  expect bench.drawn() == before
  bench.press("mL\r")
  expect bench.label_place("P1") == (0, -4) and bench.label_place("P9") == (10, 3)
}
