// Edits to the list of sheets.
part of design

pub fn Design.add_sheet(edit self, title: Line) {
  id = SheetId.of(@last_sheet_id() + 1) else fail Refusal.too_many_sheets
  @sheets.push(Sheet { id, title })
}

pub fn Design.retitle_sheet(edit self, index: Size, title: Line) { @sheets[index].title = title }

// Removes a sheet and all that's on it.
pub fn Design.remove_sheet(edit self, id: SheetId) {
  if @sheets.size == 1 { fail Refusal.last_sheet }
  @sheets.retain(sheet => sheet.id != id)
  @parts.clear_sheet(id)
  @wires.retain(wire => wire.from.sheet != id)
  @labels.retain(label => label.at.sheet != id)
}
