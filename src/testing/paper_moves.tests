// What the slow model expects of a drag or a transfer: which lines stay, and where the tags and
// labels go.
import ../design { Design, Label }
import ../geometry { Orientation, Point }
import ../parts { PartPin, Section }
import ../transfer
import ../words { Word }
import ./paper { Paper, Visit, offset, pin_points, ways }

// A net that isn't the dragged section's keeps exactly its lines, even if it has no pin or label.
pub fn expect_other_nets_left_alone(before: Paper, section: Section, after: Paper, moved: Section) {
  var done = Set<Visit>()
  for pin in section.pins() { done.add_all(before.visits_from(pin.at)) }
  for (at, dx, _) in before.ink {
    if before.crossings.has(at) or done.has(Visit { at, is_level: true }) { continue }
    visits = before.visits_from(at)
    done.add_all(visits)
    expect after.ink.has_all(before.ink_on(visits))

    // It's joined to more only if a pin is put down on it.
    if moved.pins().any(pin => visits.any(visit => visit.at == pin.at)) { continue }
    expect after.ink_on(after.visits_from(at, is_level: dx != 0)) == before.ink_on(visits)
  }
}

// A straight line from one of a section's pins, which takes `length` steps of `dx` and `dy`.
data Stub { pin: Size, dx: Int, dy: Int, length: Size }

fn Stub.squares(self, section: Section) -> List<Point> {
  List.filled_by(@length + 1, i => offset(section.pins()[@pin].at, i * @dx, i * @dy))
}

fn Stub.end(self, section: Section) -> Point { @squares(section)[@length] }

pub fn Stub.turned(self, section: Section, moved: Section) -> Stub {
  (x, y) = ways.first_where(way => section.orientation.apply(way.0, way.1) == (@dx, @dy))
    else panic("a stub goes one of four ways")
  (dx, dy) = moved.orientation.apply(x, y)
  Stub { ..self, dx, dy }
}

// Tries every short line from every pin, square by square.
fn tags_on(drawn: Design, section: Section) -> List<Stub> {
  (paper, pins) = (Paper.traced_from(drawn), pin_points(drawn))
  var found = List<Stub>()
  for pin, start in section.pins().map(each => each.at) {
    if paper.line_count(start) != 1 or paper.labels.has(start) { continue }
    if pins.count(at => at == start) > 1 { continue }
    for (dx, dy) in ways {
      for length in 1..=5 {
        at = offset(start, length * dx, length * dy)
        if not paper.ink.has((at, -dx, -dy)) or pins.has(at) { break }
        if paper.labels.has(at) and paper.line_count(at) == 1 {
          found.push(Stub { pin, dx, dy, length })
        }

        if paper.labels.has(at) or (paper.line_count(at) > 2 and not paper.crossings.has(at)) {
          break
        }
      }
    }
  }

  found
}

// Whether the tags fit at the section's new place, where they may only cross other lines.
fn has_room_for(stubs: [Stub], before: Design, after: Design, index: Size) -> Bool {
  (section, moved) = (before.parts.sections[index], after.parts.sections[index])
  old_ends = stubs.map(stub => stub.end(section))
  var paper = Paper {}
  for wire in before.wires {
    if not old_ends.has(wire.from) and not old_ends.has(wire.to) { paper.draw(wire.from, wire.to) }
  }

  turned = stubs.map(stub => stub.turned(section, moved))
  taken = pin_points(after)
    + List
      .filled_by(before.labels.size, i => i)
      .filter(i => not old_ends.has(before.labels[i].at))
      .map(i => after.labels[i].at)
    + turned.map(stub => stub.end(moved))
  for stub in turned {
    for i, at in stub.squares(moved) {
      is_end = i == 0 or i == stub.length
      is_crossed = paper.line_count(at) == 2
        and paper.ink.has((at, stub.dy, stub.dx))
        and paper.ink.has((at, -stub.dy, -stub.dx))
      if paper.line_count(at) > 0 and (is_end or not is_crossed) { return false }
      if taken.count(other => other == at) > (if is_end { 1 } else { 0 }) { return false }
      if after.parts.sections.any(other => other.footprint().body.has(at)) { return false }
    }

    paper.draw(stub.squares(moved)[0], stub.end(moved))
  }

  true
}

// All the tags go along or none does, and no other label moves unless it's on one of the pins.
pub fn expect_tags_carried(before: Design, after: Design, index: Size) {
  (section, moved) = (before.parts.sections[index], after.parts.sections[index])
  stubs = tags_on(before, section)
  var staying = before.labels, carried = before.labels
  for i, label in before.labels {
    pin = section.pins().find_where(each => each.at == label.at)
    if pin is some(n) and pin_points(before).count(at => at == label.at) == 1 {
      staying[i].at = moved.pins()[n].at
    }

    stub = stubs.first_where(each => each.end(section) == label.at)
    carried[i].at = stub.map(each => each.turned(section, moved).end(moved)) else staying[i].at
  }

  new_stubs = tags_on(after, moved)
  went_along =
    after.labels == carried and stubs.all(stub => new_stubs.has(stub.turned(section, moved)))
  expect went_along or after.labels == staying

  // The model can't route, so it says which of the two only if no other wire has to follow.
  paper = Paper.traced_from(before)
  leads = section.pins()
    .count(pin => paper.line_count(pin.at) > 0 or pin_points(before).count(at => at == pin.at) > 1)
  if leads == stubs.size {
    expect if has_room_for(stubs, before, after, index) {
      went_along
    } else {
      after.labels == staying
    }
  }
}

// Returns the label that's to be on the square that a pin leaves. `earlier` has those that the
// section's earlier pins left.
fn label_left_by(drawn: Design, paper: Paper, pin: PartPin, earlier: [Label]) -> Label {
  if drawn.labels.first_where(label => label.at == pin.at) is some(present) { return present }
  names = paper.listing(drawn, pin.at).labels
  rails = names.filter(name => drawn.labels.any(label => label.is_rail and label.name == name))
  shared =
    earlier.filter(label => paper.reached_from(pin.at).has(label.at)).map(label => "{label.name}")
  taken = paper.labels.values() + earlier.map(label => "{label.name}")
  fresh = List.filled_by(taken.size + 1, i => "N${i + 1}").filter(name => not taken.has(name))
  Label {
    at: pin.at,
    name: Word((rails + names + shared + fresh)[0]),
    is_rail: not rails.is_empty(),
  }
}

// Nothing is routed, so the model says just which lines, crossings and labels there are afterward.
pub fn transfer_on_both(
  edit drawn: Design,
  edit paper: Paper,
  index: Size,
  at: Point,
  orientation: Orientation,
) {
  after = transfer.transferred(drawn, index, at, orientation)
  (section, before) = (drawn.parts.sections[index], copy paper)
  (moved, stubs) = (Section { ..section, at, orientation }, tags_on(drawn, section))
  var labels = copy drawn.labels, left_behind = List<Label>()
  for i, pin in section.pins() {
    var from = pin.at, to = moved.pins()[i].at
    if stubs.first_where(each => each.pin == i) is some(stub) {
      (from, to) = (stub.end(section), stub.turned(section, moved).end(moved))
      paper.rub_out(pin.at, from)
      paper.draw(moved.pins()[i].at, to)
    } else if before.line_count(from) > 0 or pin_points(drawn).count(other => other == from) > 1 {
      left = label_left_by(drawn, before, pin, left_behind)
      left_behind.push(left)
      labels.extend([left, Label { ..left, at: to }])
      continue
    }

    labels = labels.map(label => if label.at == from { Label { ..label, at: to } } else { label })
  }

  paper.labels = Map.of(labels, label => (label.at, label.name))
  expect Paper.traced_from(after) == paper and Set.of(after.labels) == Set.of(labels)
  expect paper.connections(pin_points(after)) == before.connections(pin_points(drawn))
  expect after.parts.sections[index] == moved
  drawn = after
}
