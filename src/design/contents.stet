// A design as its file has it, and the checks that a file has to pass.
part of design

// Nothing has checked this yet.
pub data Contents {
  sheets: List<Sheet>,
  own_symbols: List<OwnSymbol>,
  sections: List<Section>,
  wires: List<Wire>,
  labels: List<Label>,
}

pub Contents is Json {
  is_saved = true
  sections as "parts"
}

pub table Flaw    | message: LogLine {
  bad_sheets      | "it needs at least one sheet, and the sheets' ids have to be in order"
  repeated_name   | "two parts have the same name"
  unlike_sections | "a part's sections have different symbols, values or locks"
  repeated_label  | "two labels are at the same point"
  stray_point     | "something is on a sheet that isn't listed, or beyond its edge"
}

pub fn Design.contents(self) -> Contents {
  Contents {
    sheets: @sheets,
    own_symbols: @own_symbols,
    sections: @parts.sections,
    wires: @wires,
    labels: @labels,
  }
}

// Fails with a Flaw. A file may have been edited by hand, so its wires are tidied.
pub fn Design.of(take contents: Contents) -> Design {
  // Nothing that the file has is lost.
  claim if succeeds {
    result.sheets == (old contents).sheets
      and result.own_symbols == (old contents).own_symbols
      and result.parts.sections == (old contents).sections
      and result.labels == (old contents).labels
      and result.shows((old contents).wires)
  }

  Contents { sheets, own_symbols, sections, wires, labels } = take contents
  ids = sheets.map(sheet => sheet.id)
  if ids.is_empty() or not ids.is_sorted() or Set.of(ids).size < ids.size { fail Flaw.bad_sheets }
  if has_shared_point(labels) { fail Flaw.repeated_label }

  parts = Parts.of(sections) else fail flaw_in(sections)
  if not are_on_paper(sheets, parts, wires, labels) { fail Flaw.stray_point }
  Design { wires: tidied(wires, parts, labels), sheets, own_symbols, parts, labels }
}

// Says why these can't be a design's parts.
fn flaw_in(sections: [Section]) -> Flaw {
  is_repeated = Set.of(sections.map(section => section.name())).size < sections.size
  if is_repeated { :repeated_name } else { :unlike_sections }
}
