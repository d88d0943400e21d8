// What the screen shows, and how keys reach the editor.
import extra/term_ui as ui
import extra/tui { Event, Key, Mods, Run, Style }
import ./app { App, Choice }
import ./dialogs
import ./keys { Command }
import ./picture { Viewport }
import ./warnings { Warning }

// `viewport` is none until the first frame says how large the screen is.
pub data Screen {
  app: App,
  viewport: Viewport? = none,
  save_problem: Text? = none,
  kept_notice: Text? = none,
}

// The least height that another sheet is given beside this one.
const side_sheet_rows = 9

// This runs again after every key or timer, so it changes the editor only inside a handler.
pub fn show(edit screen: Screen) {
  ui.row(gap: 1, () => {
    sheet_tabs(screen.app)
    warning_summary(screen.app.shown().warnings)
  })

  ui.row(height: :fill, () => {
    ui.with_size((columns, rows) => sheet(edit screen, columns, rows))
    if screen.app.is_split {
      ui.with_size(width: :percent(45), (_, rows) => side_sheets(screen.app, rows))
    }
  })

  ui.label(subject_line(screen.app), style: Style { reverse: true })
  status_line(screen.app)
  if screen.kept_notice is some(notice) { ui.label(notice, style: Style { bold: true }) }
  if screen.save_problem is some(problem) { ui.label(problem, style: picture.warning_style) }
  if screen.app.mode.is_on_sheet() { ui.intercept_keys(event => handle(edit screen.app, event)) }
  dialogs.show(edit screen.app)
}

// A sheet that has the lit net is marked, and lit too.
fn sheet_tabs(app: App) {
  lit = app.lit_net()
  var tabs = List<Run>()
  for index, each in app.design().sheets {
    is_lit = app.shown().label_on(each.id, lit) is not none
    style = Style {
      ..if is_lit { picture.lit_style } else { Style {} },
      reverse: each.id == app.cursor.sheet,
    }

    tabs.push(Run { text: " {index + 1} {each.title}{if is_lit { "◆" } else { " " }}", style })
  }

  ui.with_size(height: :fixed(1), (columns, _) => {
    hidden = max(tui.row_width(tabs[..app.sheet_index() + 1]) + 1 - columns, 0)
    ui.styled_text(tabs, wraps: false, first_column: hidden)
  })
}

const short_style = Style { ..picture.warning_style, reverse: true }

fn warning_summary(found: [Warning]) {
  match found.first() {
    none => ui.label("No warnings", style: Style { dim: true })
    some(:joined_rails(first, other)) =>
      ui.label("! {first.name} joined to {other.name}", style: short_style)
    some(:shorted_battery(plus)) => ui.label("! {plus.section} is shorted", style: short_style)
    some(:under_section(cover)) =>
      ui.label("! Something is under {cover.section}", style: picture.warning_style)
    some(:marked_pin(pin)) =>
      ui.label("! Unused pin {pin} is connected", style: picture.warning_style)
    some(:missing_section(gap)) =>
      ui.label("! Section {gap.missing} isn't placed", style: picture.warning_style)

    // Loose pins come last, so there's no other kind.
    some(:loose_pin(_)) =>
      ui.label("! {found.size.with_noun("loose pin", "loose pins")}", style: picture.warning_style)
  }
}

// Shows as many other sheets as fit, each centered on the lit net. Those that have it come first.
fn side_sheets(app: App, rows: Size) {
  (shown, lit) = (app.shown(), app.lit_net())
  others = shown.design.sheets
    .filter(other => other.id != app.cursor.sheet)
    .sorted_by(other => shown.label_on(other.id, lit) is none)
  if others.is_empty() {
    ui.panel("", height: :fill, () => ui.text("Press + to add another sheet."))
  }

  for other in others.first_items(max(rows / side_sheet_rows, 1)) {
    center = shown.label_on(other.id, lit) else app.resting_place(other.id)
    ui.panel(other.title, height: :fill, () => ui.canvas((edit frame) => {
      picture.paint_sheet(
        edit frame,
        Viewport.centered(center, frame.columns, frame.rows),
        shown,
        lit,
      )
    }))
  }
}

fn sheet(edit screen: Screen, columns: Size, rows: Size) {
  cursor = screen.app.cursor
  viewport =
    screen.viewport?.following(cursor, columns, rows) else Viewport.centered(cursor, columns, rows)
  screen.viewport = viewport
  ui.canvas((edit frame) => {
    picture.paint_sheet(edit frame, viewport, screen.app.shown(), screen.app.lit_net())
    if screen.app.mode is :placing(placement) {
      fits = screen.app.design().obstacle_to(placement.held) is none
      picture.paint_lone_section(edit frame, viewport, placement.held, held_style(fits))
    }

    if screen.app.mode is :dragging(drag) and drag.preview is none {
      picture.paint_lone_section(edit frame, viewport, drag.held, held_style(false))
    }

    frame.cursor = viewport.cell(cursor)
  })
}

fn held_style(fits: Bool) -> Style {
  Style { color: if fits { :green } else { :red }, bold: true }
}

// Says what's under the cursor.
fn subject_line(app: App) -> Text {
  shown = app.shown()
  if app.lit_net() is some(net) {
    note = if shown.design.is_crossing(app.cursor) { "Crossing, not joined. " } else { "" }
    members = shown.members.get(net) else return " {note}A wire that reaches no pin"
    pins = members.pins.map(pin => "{pin}").join(" ")
    title = if members.labels.is_empty() { "Net" } else { "Net {members.names().join(" = ")}" }
    return " {note}{title}: {if pins.is_empty() { "no pins" } else { pins }}"
  }

  section = shown.design.parts.sections[shown.design.section_at(app.cursor) else return ""]
  title = section.symbol.title()
  value = if section.value == title { "" } else { section.value[..] }
  " {section.name()}{if section.is_locked { " (locked)" } else { "" }}: {title} {value}"
}

fn hint(app: App) -> Str {
  match app.mode {
    :placing(_) | :dragging(_) => "Enter put down   r rotate   f flip   Tab next sheet   Esc cancel"
    :drawing_wire(_) => "Move to draw, and go back to take it in   Enter finish   Esc cancel"
    else => "a add   w wire   t label   m move   d erase   u undo   ? all keys   q quit"
  }
}

fn status_line(app: App) {
  ui.row(gap: 1, () => {
    if app.notice.is_empty() {
      ui.label(hint(app), style: Style { dim: true }, width: :fill)
    } else {
      ui.label(app.notice, style: Style { bold: true }, width: :fill)
    }

    ui.label("{app.cursor.x},{app.cursor.y}", style: Style { dim: true })
  })
}

// Returns false for an event that means nothing here, such as Ctrl-C.
fn handle(edit app: App, event: Event) -> Bool {
  :key(key, mods) = event else return false
  if mods is not :plain | :shift { return false }
  app.notice.clear()
  handle_key(edit app, key, mods) catch refusal { app.notice = refusal.message }
  true
}

fn handle_key(edit app: App, key: Key, mods: Mods) {
  if keys.stride_for(key, mods) is some((direction, steps)) {
    app.move_cursor(direction, steps)
  } else if key is :enter | :char(' ') {
    app.confirm()
  } else if key is :escape {
    app.mode = :browsing
  } else if key is :tab and app.mode.can_leave_sheet() {
    app.turn_sheets(if mods.has_shift { -1 } else { 1 })
  } else if key is :char(digit) and digit is '1'..='9' and app.mode.can_leave_sheet() {
    app.open_sheet(Int(digit) - Int('1'))
  } else if app.mode is :browsing {
    if keys.command_for(key) is some(command) { run(edit app, command) }
  } else {
    match keys.command_for(key) {
      some(:wire) if app.mode is :drawing_wire(_) => app.confirm()
      some(:move_part) if app.mode is :dragging(_) => app.confirm()
      some(command) if command is :rotate | :flip => run(edit app, command)
      else => app.notice = "Press Enter to finish this first, or Esc to cancel it."
    }
  }
}

fn run(edit app: App, command: Command) {
  match command {
    :add_part => app.mode = :choosing(Choice {})
    :move_part => app.start_dragging()
    :rotate => app.reorient(orientation => orientation.turned())
    :flip => app.reorient(orientation => orientation.mirrored())
    :erase => app.erase()
    :wire => app.start_wire()
    :dot => app.toggle_dot()
    :copy_part => app.start_copying()
    :value => app.ask_value()
    :rename => app.ask_name()
    :lock => app.toggle_lock()
    :renumber => app.renumber()
    :undo => app.undo()
    :redo => app.redo()
    :label => app.ask_label(is_rail: false)
    :rail => app.ask_label(is_rail: true)
    :ground => app.put_ground()
    :add_sheet => app.mode = :asking(:new_sheet, "")
    :retitle_sheet => app.ask_sheet_title()
    :remove_sheet => app.start_removing_sheet()
    :split => app.is_split = not app.is_split
    :unused => app.toggle_unused()
    :warnings => app.mode = :reading_warnings(selected: 0)
    :own_symbols => app.mode = :listing_symbols(selected: 0)
    :export => app.wants_export = true
    :show_help => app.mode = :reading_help
    :quit => ui.quit()
  }
}
