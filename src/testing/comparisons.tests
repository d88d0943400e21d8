// Compares the editor's nets, warnings and connection list with the slow model's.
import ../design { Design }
import ../geometry { Point }
import ../lists
import ../parts { Section }
import ../snapshot { Snapshot }
import ../symbols { Letter }
import ../warnings { Warning }
import ./paper { Listing, Paper, pin_points }
import ./steps { LabelName }

pub fn expect_agreement(drawn: Design, paper: Paper) {
  found = drawn.nets()
  points = pin_points(drawn) + paper.labels.keys() + drawn.wires.map(wire => wire.from)
  expect points.map(a => points.map(b => found.at_point(a) == found.at_point(b)))
    == paper.connections(points)

  // Nothing is hidden under a part.
  for section in drawn.parts.sections {
    body = section.footprint().body
    expect not paper.ink.any(line => body.has(line.0)) and not points.any(at => body.has(at))
  }

  shown = Snapshot.of(drawn)
  expect_pin_warnings(drawn, paper, shown.warnings)
  expect_joined_rails(drawn, paper, shown.warnings)
  expect_shorted_batteries(drawn, paper, shown.warnings)
  expect_missing_sections(drawn, shown.warnings)
  expect_connection_list(drawn, paper, shown.value)
}

fn expect_pin_warnings(drawn: Design, paper: Paper, warned: [Warning]) {
  for pin in drawn.pins() {
    reached = paper.reached_from(pin.at)
    is_alone = pin_points(drawn).count(at => reached.has(at)) == 1
    expect warned.count(warning => warning == :loose_pin(pin))
      == if is_alone and not pin.is_unused { 1 } else { 0 }
    expect warned.count(warning => warning == :marked_pin(pin))
      == if pin.is_unused and not is_alone { 1 } else { 0 }
  }
}

fn expect_shorted_batteries(drawn: Design, paper: Paper, warned: [Warning]) {
  var expected = List<(Text, Point)>()
  for section in drawn.parts.sections.sorted_by(section => section.part_name) {
    if section.symbol != :stock(:battery) { continue }
    [plus, minus] = section.pins() else panic("a battery has two pins")
    if paper.reached_from(plus.at).has(minus.at) {
      expected.push(("Battery {section.part_name} is shorted.", plus.at))
    }
  }

  expect warned
      .filter(warning => warning is :shorted_battery(_))
      .map(warning => ("{warning}", warning.place()))
    == expected
}

fn expect_missing_sections(drawn: Design, warned: [Warning]) {
  messages = drawn.parts.sections.flat_map(section => {
    unplaced_letters(drawn, section)
      .map(letter => "Section {section.part_name}{letter} isn't placed.")
  })

  expect warned
      .filter(warning => warning is :missing_section(_))
      .map(warning => "{warning}")
      .sorted()
    == Set.of(messages).keys().sorted()
}

// The warnings on a net name all of its rails if it has several, with as few pairs as can do that.
fn expect_joined_rails(drawn: Design, paper: Paper, warned: [Warning]) {
  supplies = LabelName.all.filter(name => name.counts_as_rail).map(name => name.text)
  for label in drawn.labels {
    reached = paper.reached_from(label.at)
    rails = drawn.labels.filter(
      other => (other.is_rail or supplies.has(other.name)) and reached.has(other.at)
    )
    names = Set.of(rails.map(rail => "{rail.name}"))
    var named = Set<Text>(), count = 0
    for warning in warned {
      if warning is :joined_rails(a, b) and reached.has(b.at) {
        expect rails.has(a) and rails.has(b)
        named.extend([a.name, b.name])
        count += 1
      }
    }

    expect count == max(names.size - 1, 0) and (count == 0 or named == names)
  }
}

fn expect_connection_list(drawn: Design, paper: Paper, shown: Snapshot) {
  var listed = List<Listing>(), titles = List<Text>(), warned = List<Text>()
  for line in lists.connection_list(shown).lines() {
    (title, some(rest)) = line.cut_text(": ") else continue
    if title == "Warning" {
      warned.push(rest)
    } else {
      listed.push(Listing.read(title, rest))
      if title == "unconnected" { expect rest.words().count() == 1 } else { titles.push(title) }
    }
  }

  nets = Set.of(pin_points(drawn).map(at => paper.listing(drawn, at)))
  expect listed.sorted() == nets.keys().sorted()
  expect Set.of(titles).size == titles.size
  expect warned == shown.warnings.map(warning => "{warning}")
}

pub fn unplaced_letters(drawn: Design, section: Section) -> List<Letter> {
  section.symbol.letters().filter(letter => {
    not drawn.parts.sections.any(
      other => other.part_name == section.part_name and other.letter == letter
    )
  })
}
