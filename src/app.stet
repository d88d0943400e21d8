// The state of the editor, and what the user can do to it. There are no ports here.
import unicode
import ./design { Design, Label }
import ./drag
import ./geometry { Direction, Orientation, Point, SheetId }
import ./nets { Net }
import ./parts { Section, SectionName }
import ./refusals { Refusal }
import ./snapshot { Snapshot }
import ./symbol_form { SymbolForm }
import ./symbols { Stock, Symbol }
import ./trail { Trail }
import ./transfer
import ./whole_parts
import ./words { Line }

pub type Mode =
  | browsing
  | choosing(Choice)    // The list of symbols is open.
  | placing(Placement)  // A new part or section follows the cursor.
  | dragging(Drag)
  | drawing_wire(Sketch)
  | asking(Question, Text)
  | confirming_removal  // It asks whether to delete the sheet.
  | listing_symbols(selected: Size)
  | defining_symbol(SymbolForm)
  | reading_warnings(selected: Size)
  | reading_help

// Whether keys act on the sheet, and not on a dialog.
pub fn Mode.is_on_sheet(self) -> Bool {
  self is :browsing | :placing(_) | :dragging(_) | :drawing_wire(_)
}

// A wire that's being drawn has to stay on its sheet.
pub fn Mode.can_leave_sheet(self) -> Bool { self is :browsing | :placing(_) | :dragging(_) }

// Unless it `starts_part`, `held` is a missing section of the part whose name it has.
pub data Placement { held: Section, starts_part: Bool }

// `held` is the section as it would be put down. `preview` is none while that would be refused.
pub data Drag { index: Size, held: Section, preview: Frozen<Snapshot>? }

// `preview` is the design with the trail drawn into it.
pub data Sketch { trail: Trail, preview: Frozen<Snapshot> }

pub data Choice { search: Text = "", selected: Size = 0 }

pub type Question =
  | value(section: Size)
  | name(section: Size)
  | label(is_rail: Bool)
  | sheet_title
  | new_sheet

// `notice` answers the last key, and goes at the next.
pub data App {
  current: Frozen<Snapshot>,
  cursor: Point,
  // Where the cursor was when it left each of the other sheets.
  left_at: Map<SheetId, Point> = Map(),
  mode: Mode = :browsing,
  // Whether the other sheets are shown beside this one.
  is_split: Bool = false,
  // Main does the exporting, and clears this.
  wants_export: Bool = false,
  notice: Text = "",
  past: List<Version> = [],
  future: List<Version> = [],
}

// A design to go back or forward to. `cursor` is where the edit between the two was made.
pub data Version { design: Frozen<Design>, cursor: Point }

pub fn App.new(take drawn: Design) -> App {
  first = drawn.sheets[0].id
  App { cursor: drawn.middle(first), current: Snapshot.of(drawn) }
}

pub fn App.design(self) -> read Design { @current.design.value }

// Returns the design as it's to be shown, with any edit that's under way.
pub fn App.shown(self) -> read Snapshot {
  match @mode {
    :drawing_wire(Sketch { preview, .. }) | :dragging(Drag { preview: some(preview), .. }) =>
      preview.value
    else => @current.value
  }
}

pub fn App.lit_net(self) -> Net? { @shown().net_under(@cursor) }

// Makes an edit and goes back to browsing. If it's refused, nothing changes.
fn App.change(edit self, apply: fn(edit Design) fails Refusal) {
  var draft = copy @design()
  apply(edit draft)
  @commit(draft)
}

fn App.commit(edit self, take draft: Design) {
  // A design that broke this could be saved, but not opened again.
  if not draft.is_on_paper() { fail Refusal.off_the_paper }
  @mode = :browsing
  if draft == @design() { return }
  @past.push(Version { design: @current.design, cursor: @cursor })
  @future.clear()
  @current = Snapshot.of(draft)
}

pub fn App.undo(edit self) {
  version = @past.pop() else return @notice.add("There's nothing to undo.")
  @future.push(Version { design: @current.design, cursor: version.cursor })
  @restore(version)
}

pub fn App.redo(edit self) {
  version = @future.pop() else return @notice.add("There's nothing to redo.")
  @past.push(Version { design: @current.design, cursor: version.cursor })
  @restore(version)
}

fn App.restore(edit self, version: Version) {
  @current = Snapshot.of(version.design.value)
  @jump_to(version.cursor)
}

// Goes to a point, or to the sheet before it if its own is gone.
pub fn App.jump_to(edit self, point: Point) {
  @left_at[@cursor.sheet] = @cursor
  sheets = @design().sheets.map(sheet => sheet.id)
  @cursor = if sheets.has(point.sheet) {
    point
  } else {
    @resting_place(sheets.last_where(id => id < point.sheet) else sheets[0])
  }
}

// Returns where the cursor last was on a sheet, or else the middle of what's drawn there.
pub fn App.resting_place(self, sheet: SheetId) -> Point {
  @left_at.get(sheet) else @design().middle(sheet)
}

pub fn App.sheet_index(self) -> Size {
  @design().sheet_index(@cursor.sheet) else panic("the cursor is on a sheet")
}

// The cursor lands on the lit net if that sheet has it, so that the net stays lit. A section that's
// being held goes along.
pub fn App.open_sheet(edit self, index: Int) {
  id = @design().sheets.get(index)?.id else return @notice.add("There's no sheet {index + 1}.")
  if id == @cursor.sheet { return }
  @jump_to(@shown().label_on(id, @lit_net()) else @resting_place(id))
  @bring_held_section()
}

pub fn App.turn_sheets(edit self, count: Int) {
  @open_sheet((@sheet_index() + count).floor_mod(@design().sheets.size))
}

// Asks first if there's anything to lose. The only sheet is refused, so that needs no question.
pub fn App.start_removing_sheet(edit self) {
  if @design().sheets.size > 1 and @design().bounds(@cursor.sheet) is not none {
    @mode = :confirming_removal
  } else {
    @remove_sheet()
  }
}

pub fn App.answer_removal(edit self, is_yes: Bool) {
  @mode = :browsing
  if is_yes { @remove_sheet() }
}

fn App.remove_sheet(edit self) {
  point = @cursor
  @change((edit draft) => draft.remove_sheet(point.sheet))
  @jump_to(point)
  @notice = "The sheet is deleted. Press u to bring it back."
}

// Returns the index of the section under the cursor.
fn App.pointed_section(self) -> Size {
  @design().section_at(@cursor) else fail Refusal.no_part_here
}

pub fn App.move_cursor(edit self, direction: Direction, steps: Int) {
  if @mode is :drawing_wire(_) {
    for _ in 0..steps { @extend_wire(direction) }
    return
  }

  @cursor = @cursor.step(direction, steps)
  @bring_held_section()
}

// Has any section that's being held follow the cursor.
fn App.bring_held_section(edit self) {
  if edit @mode is :placing(placement) { placement.held.at = @cursor }
  if @mode is :dragging(Drag { index, held, .. }) { @hold(index, Section { ..held, at: @cursor }) }
}

pub fn App.start_dragging(edit self) {
  index = @pointed_section()
  held = @design().parts.sections[index]
  @cursor = held.at
  @mode = :dragging(Drag { index, held, preview: @current })
}

// Each place is tried from where the drag began, so the way that the cursor came leaves no trace.
fn App.hold(edit self, index: Size, held: Section) {
  @mode = :dragging(Drag { index, held, preview: none })
  preview = Snapshot.of(with_section_moved(@design(), index, held))
  @mode = :dragging(Drag { index, held, preview })
}

fn App.put_down(edit self, index: Size, held: Section) {
  @commit(with_section_moved(@design(), index, held))
  @cursor = held.at
}

fn with_section_moved(drawn: Design, index: Size, held: Section) -> Design {
  if held.at.sheet == drawn.parts.sections[index].at.sheet {
    drag.dragged(drawn, index, held.at, held.orientation)
  } else {
    transfer.transferred(drawn, index, held.at, held.orientation)
  }
}

pub fn App.start_wire(edit self) {
  @mode = :drawing_wire(Sketch { trail: Trail.new(@cursor), preview: @current })
}

// The cursor stops where the wire can't go.
fn App.extend_wire(edit self, direction: Direction) {
  :drawing_wire(sketch) = @mode else return
  var trail = sketch.trail, draft = copy @design()
  trail.step(direction)
  draft.add_wires(trail.wires())
  @cursor = trail.end()
  @mode = :drawing_wire(Sketch { trail, preview: Snapshot.of(draft) })
}

// Returns the symbols whose titles have this text, with those that begin with it first.
pub fn App.symbols_matching(self, search: Str) -> List<Symbol> {
  wanted = search.trim().lower_ascii()
  (Stock.all.map(stock => Symbol.stock(stock)) + @design().own_symbols.map(own => Symbol.own(own)))
    .filter(symbol => symbol.title().lower_ascii().contains(wanted))
    .sorted_by(symbol => not symbol.title().lower_ascii().starts_with(wanted))
}

pub fn App.start_placing(edit self, symbol: Symbol) {
  @mode = :placing(Placement { held: Section.new(symbol, @cursor), starts_part: true })
}

// A new symbol is ready to place at once.
pub fn App.define_symbol(edit self, form: SymbolForm) {
  symbol = form.symbol()
  @change((edit draft) => draft.define_symbol(symbol, form.replacing))
  if form.replacing is none { return @start_placing(:own(symbol)) }
  @notice = "The symbol is changed. Parts that are already placed stay as they were."
}

pub fn App.remove_symbol(edit self, index: Size) {
  @change((edit draft) => draft.remove_symbol(index))
  @notice = "The symbol is deleted. Parts that are already placed stay as they were."
}

// A copy has the same symbol, value and orientation. It's the part's first missing section, or else
// it starts a part that gets a name of its own.
pub fn App.start_copying(edit self) {
  original = @design().parts.sections[@pointed_section()]
  gap = whole_parts.gaps(@design().parts)
    .first_where(each => each.missing.part_name == original.part_name)
  letter = gap?.missing.letter else original.symbol.letters().first()

  // allow(slow-guard): it looks through one symbol's letters.
  held = Section { ..original, letter, at: @cursor, unused_pins: [] }
  @mode = :placing(Placement { held, starts_part: gap is none })
}

// Turns or flips the section that's being held, or else the one under the cursor.
pub fn App.reorient(edit self, change: fn(Orientation) -> Orientation) {
  match copy @mode {
    :placing(Placement { held, starts_part }) => {
      turned = Section { ..held, orientation: change(held.orientation) }
      @mode = :placing(Placement { held: turned, starts_part })
    }
    :dragging(Drag { index, held, .. }) =>
      @hold(index, Section { ..held, orientation: change(held.orientation) })
    :browsing => {
      index = @pointed_section()
      section = @design().parts.sections[index]
      @put_down(index, Section { ..section, orientation: change(section.orientation) })
    }
    else => {}
  }
}

// Finishes whatever is following the cursor.
pub fn App.confirm(edit self) {
  match copy @mode {
    :placing(Placement { held, starts_part }) => @change((edit draft) => if starts_part {
      draft.place_new_part(held)
    } else {
      draft.place_section(held)
    })
    :dragging(Drag { index, held, .. }) => @put_down(index, held)
    :drawing_wire(sketch) => @change((edit draft) => draft.add_wires(sketch.trail.wires()))
    else => {}
  }
}

pub fn App.erase(edit self) {
  point = @cursor
  @change((edit draft) => draft.erase(point))
}

pub fn App.toggle_dot(edit self) {
  point = @cursor
  @change((edit draft) => draft.toggle_dot(point))
}

pub fn App.toggle_lock(edit self) {
  index = @pointed_section()
  @change((edit draft) => draft.toggle_lock(index))
  section = @design().parts.sections[index]
  @notice = if section.is_locked {
    "{section.part_name} is locked."
  } else {
    "{section.part_name} is unlocked."
  }
}

pub fn App.toggle_unused(edit self) {
  point = @cursor
  @change((edit draft) => draft.toggle_unused(point))
}

pub fn App.renumber(edit self) {
  @change((edit draft) => draft.renumber())
  @notice = "The unlocked parts are numbered from left to right, sheet by sheet."
}

pub fn App.ask_value(edit self) {
  index = @pointed_section()
  @mode = :asking(:value(index), @design().parts.sections[index].value)
}

pub fn App.ask_name(edit self) {
  index = @pointed_section()
  @mode = :asking(:name(index), "{@design().parts.sections[index].name()}")
}

pub fn App.ask_label(edit self, is_rail: Bool) {
  present = @design().label_at(@cursor).map(index => @design().labels[index].name)
  @mode = :asking(:label(is_rail), present else "")
}

pub fn App.ask_sheet_title(edit self) {
  @mode = :asking(:sheet_title, @design().sheets[@sheet_index()].title)
}

pub fn App.put_ground(edit self) { @answer(:label(is_rail: true), "GND") }

pub fn App.answer(edit self, question: Question, typed: Str) {
  text = Line.of(unicode.trim(typed)) else fail Refusal.bad_text
  (at, sheet) = (@cursor, @sheet_index())
  @change((edit draft) => match question {
    :value(section) => draft.set_value(section, text)
    :name(section) => match (SectionName.read(text) else fail Refusal.bad_name) {
      SectionName { part_name, letter: none } => draft.rename_part(section, part_name)
      SectionName { part_name, letter: some(letter) } =>
        draft.name_section(section, part_name, letter)
    }
    :label(is_rail) => {
      draft.put_label(Label {
        at,
        name: words.word_from(text) else fail Refusal.bad_label,
        is_rail,
      })
    }
    :sheet_title => draft.retitle_sheet(sheet, text)
    :new_sheet => draft.add_sheet(text)
  })

  if question is :new_sheet {
    @jump_to(Point { sheet: @design().last_sheet_id(), x: 0, y: 0 })
  }
}
