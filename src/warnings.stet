// Finds the mistakes that a drawing can hide: joined rails, shorted batteries, things under parts,
// connected pins that are marked as unused, missing sections and loose pins.
import ./covering { Cover, covers_something }
import ./design { Design, Label }
import ./geometry { Point }
import ./nets { Net, Nets, Node }
import ./parts { PartPin, Section }
import ./symbols { Letter }
import ./whole_parts { Gap, is_gap, lacks }

pub type Warning =
  | joined_rails(Label, Label)
  | shorted_battery(plus: PartPin)
  | under_section(Cover)
  | marked_pin(PartPin)
  | missing_section(Gap)
  | loose_pin(PartPin)

pub Warning is Shown {
  fn text(self) -> Text {
    match self {
      :joined_rails(first, other) => "The supply rails {first.name} and {other.name} are joined."
      :shorted_battery(plus) => "Battery {plus.section} is shorted."
      :under_section(cover) => "Something is under {cover.section}."
      :marked_pin(pin) => "Pin {pin} is marked as unused, but is connected."
      :missing_section(gap) => "Section {gap.missing} isn't placed."
      :loose_pin(pin) => "Pin {pin} is loose."
    }
  }
}

pub fn Warning.place(self) -> Point {
  match self {
    :joined_rails(_, other) => other.at
    :under_section(cover) => cover.at
    :missing_section(gap) => gap.at
    :shorted_battery(pin) | :marked_pin(pin) | :loose_pin(pin) => pin.at
  }
}

// How many pins are connected to this one, counting itself.
spec fn pins_reached(drawn: Design, pins: [PartPin], pin: PartPin) -> Int {
  pins.count(other => drawn.connects(:point(other.at), :point(pin.at)))
}

// A pin is loose if it's connected to no pin but itself, and isn't marked as unused. A rail doesn't
// count, since its name may be misspelled.
spec fn is_loose(drawn: Design, pins: [PartPin], pin: PartPin) -> Bool {
  not pin.is_unused and pins_reached(drawn, pins, pin) == 1
}

spec fn is_wrongly_marked(drawn: Design, pins: [PartPin], pin: PartPin) -> Bool {
  pin.is_unused and pins_reached(drawn, pins, pin) > 1
}

spec fn is_short(drawn: Design, a: Label, b: Label) -> Bool {
  are_different_rails(a, b) and drawn.connects(:point(a.at), :point(b.at))
}

spec fn are_different_rails(a: Label, b: Label) -> Bool {
  a.counts_as_rail() and b.counts_as_rail() and a.name != b.name
}

// Whether this is the + pin of a stock battery, and is connected to its - pin.
spec fn is_shorted_battery(drawn: Design, section: Section, plus: PartPin) -> Bool {
  section.symbol is :stock(:battery)
    and section.pins() returns _
    and section.pins().has(plus)
    and plus.name == "+"
    and any minus in section.pins() {
      minus.name == "-" and drawn.connects(:point(plus.at), :point(minus.at))
    }
}

spec fn names_rail(found: [Warning], name: Str) -> Bool {
  any warning in found {
    warning is :joined_rails(a, b) and (a.name == name or b.name == name)
  }
}

spec fn names_second(found: [Warning], name: Str) -> Bool {
  any warning in found { warning is :joined_rails(_, other) and other.name == name }
}

// Joined rails come first, since they do the most damage.
pub fn find(drawn: Design) -> List<Warning> {
  // Every loose pin gets a warning, and any two supplies that are joined are both named in
  // warnings.
  claim every pin in drawn.pins() {
    if is_loose(drawn, drawn.pins(), pin) { result.has(:loose_pin(pin)) }
  }

  claim every a in drawn.labels {
    every b in drawn.labels {
      if is_short(drawn, a, b) { names_rail(result, a.name) and names_rail(result, b.name) }
    }
  }

  // Every battery that's shorted gets a warning.
  claim every section in drawn.parts.sections {
    every plus: PartPin {
      if is_shorted_battery(drawn, section, plus) { result.has(:shorted_battery(plus)) }
    }
  }

  // Every pin that's marked as unused gets a warning if it reaches another.
  claim every pin in drawn.pins() {
    if is_wrongly_marked(drawn, drawn.pins(), pin) { result.has(:marked_pin(pin)) }
  }

  // Every section that has something under it gets a warning.
  claim every section in drawn.parts.sections {
    every point: Point {
      if covers_something(drawn, section, point) {
        any warning in result {
          warning is :under_section(cover) and cover.section == section.name()
        }
      }
    }
  }

  // Every section that a part lacks gets a warning.
  claim every section in drawn.parts.sections {
    every letter: Letter {
      if lacks(drawn.parts.sections, section, letter) {
        any warning in result {
          warning is :missing_section(gap)
            and gap.missing.part_name == section.part_name
            and gap.missing.letter == letter
        }
      }
    }
  }

  // No warning is false.
  claim every warning in result {
    match warning {
      :loose_pin(pin) => is_loose(drawn, drawn.pins(), pin)
      :marked_pin(pin) => is_wrongly_marked(drawn, drawn.pins(), pin)
      :missing_section(gap) => is_gap(drawn.parts.sections, gap)
      :joined_rails(a, b) => is_short(drawn, a, b)
      :shorted_battery(plus) => any section in drawn.parts.sections {
        is_shorted_battery(drawn, section, plus)
      }
      :under_section(cover) => any section in drawn.parts.sections {
        section.name() == cover.section and covers_something(drawn, section, cover.at)
      }
    }
  }

  found = drawn.nets()
  pins = drawn.pins()
  (marked, loose) = faulty_pins(pins, found)
  prove every pin: PartPin {
    pins_on_net(pins, found, pin) == pins_reached(drawn, pins, pin)
  }

  prove every a in drawn.labels {
    every b in drawn.labels {
      if a.name == b.name { drawn.connects(:point(a.at), :point(b.at)) }
    }
  } by {
    design.matching_labels_connect(drawn, a, b)
  }

  in_order(
    joined_rails(drawn.labels, found),
    shorted_batteries(drawn, found),
    covering.find(drawn),
    marked,
    whole_parts.gaps(drawn.parts),
    loose,
  )
}

fn in_order(
  joined: [Warning],
  shorted: [PartPin],
  covers: [Cover],
  marked: [PartPin],
  gaps: [Gap],
  loose: [PartPin],
) -> List<Warning> {
  claim every warning in joined { result.has(warning) }
  claim every plus in shorted { result.has(:shorted_battery(plus)) }
  claim every cover in covers { result.has(:under_section(cover)) }
  claim every pin in marked { result.has(:marked_pin(pin)) }
  claim every gap in gaps { result.has(:missing_section(gap)) }
  claim every pin in loose { result.has(:loose_pin(pin)) }
  claim every warning in result {
    joined.has(warning) or match warning {
      :joined_rails(_, _) => false
      :shorted_battery(plus) => shorted.has(plus)
      :under_section(cover) => covers.has(cover)
      :marked_pin(pin) => marked.has(pin)
      :missing_section(gap) => gaps.has(gap)
      :loose_pin(pin) => loose.has(pin)
    }
  }

  joined
    + shorted.map(plus => Warning.shorted_battery(plus))
    + covers.map(cover => Warning.under_section(cover))
    + marked.map(pin => Warning.marked_pin(pin))
    + gaps.map(gap => Warning.missing_section(gap))
    + loose.map(pin => Warning.loose_pin(pin))
}

// Returns their + pins, in the order of their names.
fn shorted_batteries(drawn: Design, found: Nets) -> List<PartPin> {
  proved require every a: Node {
    every b: Node { (found.at(a) == found.at(b)) == drawn.connects(a, b) }
  }

  claim every plus: PartPin {
    result.has(plus)
      == any section in drawn.parts.sections { is_shorted_battery(drawn, section, plus) }
  }

  var shorted = List<PartPin>()
  for done, section in drawn.parts.sections {
    invariant every plus: PartPin {
      shorted.has(plus)
        == any seen in drawn.parts.sections[..done] { is_shorted_battery(drawn, seen, plus) }
    }

    if section.symbol is not :stock(:battery) { continue }
    pins = section.pins()
    minus_nets = pins.filter(pin => pin.name == "-").map(pin => found.at_point(pin.at))
    shorted.append(pins.filter(pin => pin.name == "+" and minus_nets.has(found.at_point(pin.at))))
  }

  shorted.sorted_by(plus => plus.section.sort_key())
}

// The same as `pins_reached`, in terms of nets.
spec fn pins_on_net(pins: [PartPin], found: Nets, pin: PartPin) -> Int {
  pins.count(other => found.at_point(other.at) == found.at_point(pin.at))
}

// Returns the pins that are wrongly marked, and those that are loose.
fn faulty_pins(pins: [PartPin], found: Nets) -> (List<PartPin>, List<PartPin>) {
  claim every pin: PartPin {
    result.0.has(pin) == (pins.has(pin) and pin.is_unused and pins_on_net(pins, found, pin) > 1)
  }

  claim every pin: PartPin {
    result.1.has(pin)
      == (pins.has(pin) and not pin.is_unused and pins_on_net(pins, found, pin) == 1)
  }

  counts = pin_counts(pins, found)
  marked = pins.filter(
    pin => pin.is_unused and counts.get(found.at_point(pin.at)) is some(count) and count > 1
  )
  loose = pins.filter(pin => not pin.is_unused and counts.get(found.at_point(pin.at)) == 1)
  (marked.sorted_by(pin => pin.section.sort_key()), loose.sorted_by(pin => pin.section.sort_key()))
}

fn pin_counts(pins: [PartPin], found: Nets) -> Map<Net, Int> {
  claim every net: Net {
    (result.get(net) else 0) == pins.count(pin => found.at_point(pin.at) == net)
  }

  var counts = Map<Net, Int>()
  for pin in pins { counts.increment(found.at_point(pin.at)) }
  counts
}

spec fn share_a_net(found: Nets, a: Label, b: Label) -> Bool {
  are_different_rails(a, b) and found.at_point(a.at) == found.at_point(b.at)
}

// Pairs the first supply on each net with each other supply that's on it.
fn joined_rails(labels: [Label], found: Nets) -> List<Warning> {
  proved require every a in labels {
    every b in labels {
      if a.name == b.name { found.at_point(a.at) == found.at_point(b.at) }
    }
  }

  claim every warning in result { warning is :joined_rails(a, b) and share_a_net(found, a, b) }
  claim every a in labels {
    every b in labels {
      if share_a_net(found, a, b) { names_rail(result, a.name) and names_rail(result, b.name) }
    }
  }

  var firsts = Map<Net, Label>(), joined = List<Warning>()
  for done, label in labels {
    invariant every net, first in firsts {
      first.counts_as_rail() and found.at_point(first.at) == net
    }

    invariant every warning in joined {
      warning is :joined_rails(a, b) and labels.has(b) and firsts.get(found.at_point(b.at)) == a
    }

    invariant every seen in labels[..done] {
      if seen.counts_as_rail() {
        firsts.get(found.at_point(seen.at)) is some(first)
          and (first.name == seen.name or names_second(joined, seen.name))
      }
    }

    if not label.counts_as_rail() { continue }
    net = found.at_point(label.at)
    if not firsts.has(net) { firsts[net] = label }
    is_named =
      joined.any(warning => warning is :joined_rails(_, other) and other.name == label.name)
    if firsts[net].name != label.name and not is_named {
      joined.push(:joined_rails(firsts[net], label))
    }
  }

  joined
}
