// The boxes that open over the sheet.
import extra/term_ui as ui
import extra/tui { Style }
import ./app { App, Choice, Question }
import ./geometry { Direction, Orientation, Point }
import ./keys { Command }
import ./parts { Section }
import ./picture { Viewport }
import ./symbol_form { SymbolForm }
import ./symbols { Symbol }

// Shows the dialog that the editor's mode calls for, if any.
pub fn show(edit app: App) {
  match app.mode {
    :browsing | :placing(_) | :dragging(_) | :drawing_wire(_) => {}
    :choosing(choice) => symbol_chooser(edit app, choice)
    :asking(question, typed) => prompt(edit app, question, typed)
    :confirming_removal => removal_question(edit app)
    :listing_symbols(selected) => own_symbol_list(edit app, selected)
    :defining_symbol(form) => symbol_editor(edit app, form)
    :reading_warnings(selected) => warning_list(edit app, selected)
    :reading_help => help(edit app)
  }
}

// A dialog that Esc closes.
fn closable(edit app: App, title: Str, width: Size, children: fn(edit App)) {
  ui.dialog(title, title, width: :fixed(width), () => {
    children(edit app)
    if not app.notice.is_empty() { ui.text(app.notice, style: Style { color: :red }) }
    if ui.is_pressed(:escape, help: "close") { (app.mode, app.notice) = (:browsing, "") }
    ui.key_help()
  })
}

fn prompt(edit app: App, question: Question, take typed: Text) {
  title = match question {
    :value(section) => "Value of {app.design().parts.sections[section].part_name}"
    :name(section) => "New name for {app.design().parts.sections[section].name()}"
    :label(is_rail) => if is_rail { "Supply rail, such as +9V" } else { "Label" }
    :sheet_title => "Title of this sheet"
    :new_sheet => "Title of the new sheet"
  }

  closable(edit app, title, 50, (edit state) => {
    is_entered = ui.text_input("answer", edit typed)
    state.mode = :asking(question, typed)
    if is_entered {
      state.notice.clear()
      state.answer(question, typed) catch refusal { state.notice = refusal.message }
    }
  })
}

// Any key but an Alt key is an answer, and does nothing else.
fn removal_question(edit app: App) {
  ui.dialog("removal", "Delete this sheet?", () => {
    ui.text(app.design().sheets[app.sheet_index()].title, style: Style { bold: true })
    ui.text("Press y to delete it and all that's on it, or any other key to keep it.")
  })

  ui.intercept_keys(event => {
    :key(key, mods) = event else return false
    if mods.has_alt { return false }
    is_yes = key is :char('y' | 'Y') and mods is :plain | :shift
    app.answer_removal(is_yes) catch refusal { app.notice = refusal.message }

    // These two go on to quit or suspend the program.
    event is not :key(:char('c' | 'z'), :ctrl)
  })
}

// Shows a symbol's sections side by side, from A, as far as there's room.
fn preview(symbol: Symbol) {
  origin = Point { sheet: 1, x: 0, y: 0 }
  var row = List<Section>(), width = 0
  for letter in symbol.letters_to_place() {
    // It reaches as far as its pins, on both sides.
    reach = symbol.footprint(letter, origin, Orientation {}).body.high.x + 1

    // allow(slow-guard): it looks through one symbol's letters.
    row.push(Section { ..Section.new(symbol, origin.plus(width + reach, 0)), letter })
    width += 2 * reach + 1
  }

  ui.canvas((edit frame) => {
    middle = max(min(width / 2, frame.columns / 4), row[0].at.x)
    viewport = Viewport.centered(origin.plus(middle, 0), frame.columns, frame.rows)
    for section in row {
      picture.paint_lone_section(edit frame, viewport, section, Style {})
    }
  })
}

fn symbol_chooser(edit app: App, take choice: Choice) {
  closable(edit app, "Add a part", 70, (edit state) => {
    is_chosen = ui.text_input("search", edit choice.search, placeholder: "Type to search")
    if ui.has_changed("search", choice.search) { choice.selected = 0 }
    found = state.symbols_matching(choice.search)
    ui.row(height: :fixed(14), () => {
      choice.selected = ui.list(
        "symbols",
        found.size,
        choice.selected,
        takes_focus: false,
        width: :fixed(26),
        i => ui.label(found[i].title()),
      )

      if found.get(choice.selected) is some(symbol) { preview(symbol) }
    })

    state.mode = :choosing(choice)
    if is_chosen and found.get(choice.selected) is some(symbol) { state.start_placing(symbol) }
  })
}

// The first row is for a new symbol.
fn own_symbol_list(edit app: App, selected: Size) {
  closable(edit app, "Your symbols", 70, (edit state) => {
    own = copy state.design().own_symbols
    var row = selected
    ui.row(height: :fixed(14), () => {
      row = ui.list("own", own.size + 1, row, width: :fixed(26), i => {
        ui.label(if i == 0 { "New symbol…" } else { own[i - 1].title })
      })

      if row > 0 { preview(:own(own[row - 1])) }
    })

    state.mode = :listing_symbols(selected: row)
    if ui.is_pressed(:enter, help: "open") {
      form = if row == 0 { SymbolForm {} } else { SymbolForm.of(own[row - 1], row - 1) }
      state.mode = :defining_symbol(form)
    }

    if row > 0 and ui.is_pressed(:delete, help: "delete") {
      state.remove_symbol(row - 1) catch refusal { state.notice = refusal.message }
    }
  })
}

table side_title(side: Direction) -> Str {
  :left  => "Left pins"
  :right => "Right pins"
  :up    => "Top pins"
  :down  => "Bottom pins"
}

// Returns true at Enter.
fn field(title: Str, edit value: Text, example: Str) -> Bool {
  var is_entered = false
  ui.row(() => {
    ui.label(title, width: :fixed(13))
    is_entered = ui.text_input(title, edit value, placeholder: example)
  })

  is_entered
}

fn symbol_editor(edit app: App, take form: SymbolForm) {
  closable(edit app, "Symbol: Tab for the next line, Enter when it's done", 70, (edit state) => {
    var is_entered = field("Title", edit form.title, "such as PT2399")
    if field("Prefix", edit form.prefix, "such as U") { is_entered = true }
    for side in Direction.all {
      if field(
        side_title(side),
        edit form.sides[Int(side)],
        "names, with spaces between, and | between sections",
      ) {
        is_entered = true
      }
    }

    ui.column(height: :fixed(11), () => {
      preview(:own(form.symbol())) catch refusal { ui.text(refusal.message) }
    })

    state.mode = :defining_symbol(form)
    if is_entered {
      state.notice.clear()
      state.define_symbol(form) catch refusal { state.notice = refusal.message }
    }
  })
}

fn warning_list(edit app: App, selected: Size) {
  closable(edit app, "Warnings", 60, (edit state) => {
    found = copy state.current.warnings
    if found.is_empty() {
      return ui.text("No pin is loose, and no supply rails are joined.")
    }

    chosen =
      ui.list("warnings", found.size, selected, height: :at_most(14), i => ui.label("{found[i]}"))
    state.mode = :reading_warnings(selected: chosen)
    if ui.is_pressed(:enter, help: "go there") {
      state.mode = :browsing
      state.jump_to(found[chosen].place())
      state.notice = "{found[chosen]}"
    }
  })
}

fn help(edit app: App) {
  closable(edit app, "Keys", 78, (edit _state) => {
    ui.text("Arrows or h j k l move the cursor, and go further with Shift.")
    ui.text("Enter or Space puts down what you're holding, and Esc lets it go.")
    ui.text("Tab, Shift-Tab and 1 to 9 go to other sheets.")
    ui.separator()
    ui.row(
      () => for half in Command.all.chunks(Command.all.size.ceil_div(2)) {
        ui.column(
          width: :fill,
          () => for command in half { ui.label("{command.key}  {command.help}") },
        )
      }
    )
  })
}
