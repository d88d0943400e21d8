// Everything that the user has drawn, and the rule that every edit keeps. The files in design/ are
// parts of this module, since no other may change a Design.
part design/connections, design/contents, design/queries
part design/part_edits, design/sheet_edits, design/symbol_edits, design/wire_edits

import json { Json }
import ./geometry { Direction, Point, Rect, SheetId }
import ./nets { Link, Nets, Node }
import ./parts { PartName, PartPin, Parts, Section, keeps_groups, names_section }
import ./refusals { Refusal }
import ./symbols { Letter, OwnSymbol }
import ./wiring { Wire, cross_at, has_end_at, has_same_lines, is_passed, lies_on }
import ./words { Line, Word }

// Labels with the same name are connected, on any sheet. A rail's label says that its net is a
// supply, such as +9V or GND.
pub data Label { at: Point, name: Word, is_rail: Bool = false }

pub fn Label.is_ground(self) -> Bool { @is_rail and @name.ends_with("GND") }

// For the warning of joined rails, a plain label counts as one if it's GND or a voltage.
pub fn Label.counts_as_rail(self) -> Bool { @is_rail or @name == "GND" or words.is_voltage(@name) }

// A net's names are listed in this order, which has those of rails first.
pub fn Label.sort_key(self) -> (Bool, Str) { (not @is_rail, @name) }

pub data Sheet { id: SheetId, title: Line }

// Every edit leaves at least one sheet. The sheets' ids are in order.
pub type Design {
  pub readonly sheets: List<Sheet>,
  pub readonly parts: Parts,
  pub readonly wires: List<Wire> = [],
  pub readonly labels: List<Label> = [],
  pub readonly own_symbols: List<OwnSymbol> = [],
}
  // The wires are tidy: none runs past a pin, a label or the end of another.
  claim every point: Point {
    if is_passed(@wires, point) {
      not is_terminal(@parts.sections, @labels, point) and not has_end_at(@wires, point)
    }
  }

pub spec fn is_terminal(sections: [Section], labels: [Label], point: Point) -> Bool {
  (any section in sections { section.has_pin_at(point) })
    or (any label in labels { label.at == point })
}

pub fn Design.new() -> Design {
  Design { sheets: [Sheet { id: 1, title: "Main" }], parts: Parts.new() }
}

fn has_shared_point(labels: [Label]) -> Bool {
  Set.of(labels.map(label => label.at)).size < labels.size
}

// Whether the wires run just where these do, and merely cross wherever these do with no knot there.
spec fn Design.shows(self, wires: [Wire]) -> Bool {
  has_same_lines(@wires, wires) and every point: Point {
    cross_at(@wires, point)
      == (cross_at(wires, point)
        and not has_end_at(wires, point)
        and not is_terminal(@parts.sections, @labels, point))
  }
}

fn tidied(wires: [Wire], parts: Parts, labels: [Label]) -> List<Wire> {
  wiring.tidy(wires, terminals_of(parts, labels))
}
