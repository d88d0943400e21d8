import ./app { App }
import ./design { Design, Label }
import ./testing/paper { Paper, terminal_points }
import ./testing/random_drawings { random_drawing }
import ./testing/samples { origin, point }

// A character's place on a sheet: the point that it shows, and 1 if it's in the gap after that.
type Cell = (Point, Int)

// Paints the whole of every sheet, as the editor would.
fn cells_in(style: Style, editor: App) -> Set<Cell> {
  var cells = Set<Cell>()
  for sheet in editor.design().sheets {
    area = editor.design().bounds(sheet.id) else continue
    (width, height) = (area.high.x - area.low.x + 1, area.high.y - area.low.y + 1)
    var frame = Frame.new((2 * width, height))
    viewport = Viewport { corner: area.low, width, height }
    paint_sheet(edit frame, viewport, editor.shown(), editor.lit_net())
    for row, runs in frame.runs() {
      var column = 0
      for run in runs {
        for _ in run.text.chars {
          if run.style == style { cells.add((area.low.plus(column / 2, row), column % 2)) }
          column += 1
        }
      }
    }
  }

  cells
}

fn lit_cells(editor: App) -> Set<Cell> { cells_in(lit_style, editor) }

fn cells_reached(drawn: Design, paper: Paper, start: Point) -> Set<Cell> {
  var cells = Set<Cell>()
  for visit in paper.visits_from(start) {
    cells.add((visit.at, 0))
    if visit.is_level and paper.ink.has((visit.at, 1, 0)) { cells.add((visit.at, 1)) }
  }

  // An unused pin keeps its cross, which isn't lit.
  for pin in drawn.pins() {
    if pin.is_unused { _ = cells.swap_remove((pin.at, 0)) }
  }

  cells
}

test "what's lit on every sheet is what the slow model reaches from the cursor" (seed: u64) {
  set_time_limit(120s)
  (drawn, paper) = random_drawing(seed)
  var editor = App.new(drawn)
  along_wires = drawn.wires.map(wire => wire.extent().center())
  for cursor in Set.of(terminal_points(drawn) + along_wires + paper.crossings.keys()) {
    editor.cursor = cursor
    expect lit_cells(editor) == cells_reached(drawn, paper, cursor)
  }

  for cursor in drawn.parts.sections.map(section => section.at) + [point(99, 99)] {
    editor.cursor = cursor
    expect lit_cells(editor).is_empty()
  }
}

fn is_red(drawn: Design, point: Point) -> Bool {
  cells_in(warning_style, App.new(drawn)).has((point, 0))
}

test "a part is red if something is under it" {
  var contents = Design.new().contents()
  contents.sections.push(Section.new(:stock(:resistor), origin))
  expect not is_red(Design.of(contents), origin)
  contents.labels.push(Label { at: origin.plus(1, 0), name: "A" })
  expect is_red(Design.of(contents), origin)
}

test "an unused pin's cross is red if it's connected" {
  var drawn = Design.new()
  drawn.place_new_part(Section.new(:stock(:resistor), origin))
  drawn.toggle_unused(origin.plus(2, 0))
  expect not is_red(drawn, origin.plus(2, 0))
  drawn.place_new_part(Section.new(:stock(:resistor), origin.plus(4, 0)))
  expect is_red(drawn, origin.plus(2, 0))
}
