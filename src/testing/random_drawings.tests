// Random steps, and the drawings that they make.
import random { Rng }
import ../design { Design }
import ../geometry { Direction, Orientation }
import ../symbols { Stock, Symbol }
import ./paper { Paper }
import ./steps { LabelName, Spot, Step, box_with, take_step }

pub fn random_direction(edit rng: Rng) -> Direction { Direction.all[rng.below(4)] }

pub fn random_name(edit rng: Rng) -> LabelName { LabelName.all[rng.below(LabelName.all.size)] }

pub fn random_orientation(edit rng: Rng) -> Orientation {
  Orientation { swaps_axes: rng.chance(0.5), flips_x: rng.chance(0.5), flips_y: rng.chance(0.5) }
}

pub fn random_symbol(edit rng: Rng) -> Symbol {
  if rng.chance(0.8) { return :stock(Stock.all[rng.below(Stock.all.size)]) }
  box_with(List.filled_by(rng.between(1, 6), _ => random_direction(edit rng)))
}

// Generated numbers lean toward the ends of their ranges. These are spread evenly, so that more
// wires cross and more drags have wires to take along.
pub fn random_step(edit rng: Rng) -> Step {
  spot = Spot { is_on_first_sheet: rng.chance(0.8), x: rng.below(10), y: rng.below(10) }
  orientation = random_orientation(edit rng)
  (choice, direction) = (u8(rng.below(256)), random_direction(edit rng))
  (name, is_rail) = (random_name(edit rng), rng.chance(0.6))
  match rng.below(26) {
    0 | 1 => :place(Stock.all[rng.below(Stock.all.size)], spot, orientation)
    2 => {
      sides = List.filled_by(rng.between(1, 6), _ => random_direction(edit rng))
      if rng.chance(0.5) {
        :place_own(sides, spot, orientation)
      } else {
        :place_split(sides, spot, orientation)
      }
    }
    3 | 4 => :wire(spot, direction, rng.between(1, 9))
    5..=7 => :wire_from_pin(choice, direction, rng.between(1, 9))
    8 | 9 => :wire_between_pins(choice, u8(rng.below(256)))
    10 => :dot(choice)
    11 => :label(spot, name, is_rail)
    12 => :label_pin(choice, name, is_rail)
    13 => :mark_unused(choice)
    14 => :erase(spot)
    15 | 16 => :place_section(choice, spot, orientation)
    17 => :name_section(choice, u8(rng.below(256)), u8(rng.below(256)))
    18 => :renumber
    19 | 20 => :transfer(choice, spot.x, spot.y, orientation)
    else => :drag(choice, rng.between(-4, 4), rng.between(-4, 4), orientation)
  }
}

pub fn random_steps(seed: u64, count: Size) -> List<Step> {
  var rng = random.new(seed)
  List.filled_by(count, _ => random_step(edit rng))
}

// Returns a busy design with two sheets, and the model of it.
pub fn random_drawing(seed: u64) -> (Design, Paper) {
  var drawn = Design.new(), paper = Paper {}
  drawn.add_sheet("Second")
  for step in random_steps(seed, 48) {
    take_step(edit drawn, edit paper, step) catch _ {}
  }

  (drawn, paper)
}
