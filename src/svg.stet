// The drawing as an SVG picture, with the sheets one below another.
import markup
import extra/tui
import ./captions { Caption }
import ./design { Label, Sheet }
import ./geometry { Point, Rect }
import ./parts { Section }
import ./snapshot { Snapshot }
import ./symbols { Figure, Footprint }
import ./wiring

// A square's side, in pixels. The figures' paths are drawn to this scale.
const square = 20

// The squares that are left around a sheet's contents, and between sheets.
const margin = 2

const zigzag = "M-40 0H-24l4-8 8 16 8-16 8 16 8-16 8 16 4-8H40"
const plus_sign = "M-17-7h8M-13-11v8"
const diode_lines = "M-40 0H40M8-10V10"
const diode_arrow = "M-8-10L8 0-8 10z"
const envelope = "M-21 0a25 25 0 1 0 50 0a25 25 0 1 0-50 0"
const bipolar = "{envelope}M-40 0H-6M-6-14V14M-6-6L20-20V-40M-6 6L20 20V40"

// Returns the path to draw as lines, and the one to fill.
table paths(figure: Figure) -> (Text, Text) {
  :resistor      => (zigzag, "")
  :capacitor     => ("M-40 0H-4M-4-11V11M4-11V11M4 0H40", "")
  :electrolytic  => ("M-40 0H-4M-4-11V11M8-11Q0 0 8 11M4 0H40{plus_sign}", "")
  :potentiometer => ("{zigzag}M0-20v4", "M0-8l-4-8h8z")
  :inductor      => ("M-40 0H-24{"q6-18 12 0".repeat(4)}H40", "")
  :diode         => (diode_lines, diode_arrow)
  :led           => ("{diode_lines}M13-5l5-5M21-5l5-5", "{diode_arrow}M19-11h-3l3 3zM27-11h-3l3 3z")
  :npn           => (bipolar, "M16 18L5 16 9 10z")
  :pnp           => (bipolar, "M-2 8L9 10 5 16z")
  :jfet          => ("{envelope}M-40 0H-28V10H0M0-16V16M0-10H20V-40M0 10H20V40", "M-1 10l-10-4v8z")
  :op_amp        => ("{triangle}{signal_leads}{supply_leads}{input_signs}{supply_signs}", "")
  :amplifier     => ("{triangle}{signal_leads}{input_signs}", "")
  :op_amp_supply => ("{triangle}{supply_leads}{inner_supply_signs}", "")
  :switch        => ("M-40 0H-20L18-13M40-20H20M40 20H20", "M-22-2h4v4h-4zM18-22h4v4h-4zM18 18h4v4h-4z")
  :jack          => ("M40-20H4L-4-8-12-20M40 20H-22V8M-27-14h10v22h-10z", "")
  :battery       => ("M-40 0H-4M-4-13V13M4 0H40{plus_sign}", "M3-6h3v12h-3z")
}

// The pieces of an op amp.
const triangle = "M-24-32V32L32 0z"
const signal_leads = "M-40-20H-24M-40 20H-24M32 0H40"
const input_signs = "M-20-16h8M-20 16h8M-16 12v8"
const supply_leads = "M0-40V-19M0 40V19"
const supply_signs = "M5-30h6M8-33v6M5 30h6"

// A supply section has its signs inside, since pin 4 beside a minus would read as -4.
const inner_supply_signs = "M-3-10h6M0-13v6M-3 10h6"

// Where the middle of each pin's number goes, in pixels before the section is turned. That's beside
// the pin's lead and off the grid, so there's room for it however crowded the sheet is. Only the
// figures of split symbols need these.
table number_offsets(figure: Figure) -> List<(Int, Int)> {
  :amplifier     => [(-32, -29), (-32, 29), (32, -10)]
  :op_amp_supply => [(10, -31), (10, 31)]
  :switch        => [(-31, -9), (31, -29), (31, 29)]
  :potentiometer => [(-31, -9), (10, -14), (31, -9)]
  else           => []
}

// Places a sheet's points in the picture.
data Page { area: Rect, top: Int }

fn Page.pixel(self, point: Point) -> (Int, Int) {
  ((point.x - @area.low.x + margin) * square, (point.y - @area.low.y + @top + margin) * square)
}

fn Page.move_to(self, point: Point) -> Text {
  (x, y) = @pixel(point)
  "M{x} {y}"
}

fn Page.line(self, from: Point, to: Point) -> Text {
  "{@move_to(from)}l{(to.x - from.x) * square} {(to.y - from.y) * square}"
}

fn Page.caption(self, caption: Caption) -> Html {
  (x, y) = @pixel(caption.at)
  half_cell = square / 4
  start = x + (2 * caption.shift() - 1) * half_cell
  width = 2 * half_cell * tui.display_width(caption.text)
  (anchor, at) = match caption.align {
    :left => ("start", start)
    :center => ("middle", x)
    :right => ("end", start + width)
  }

  (color, weight) = match caption.subject {
    :name | :locked_name => ("#222", "bold")
    :value | :pin | :pin_number => ("#444", "normal")
    :label => ("#14529c", "normal")
  }

  "<text x='{at}' y='{y + 5}' text-anchor='{anchor}' fill='{color}' font-weight='{weight}'>{caption.text}</text>\n"
}

fn Page.stock_section(self, figure: Figure, section: Section) -> Html {
  (lines, solids) = paths(figure)
  (a, b) = section.orientation.apply(1, 0)
  (c, d) = section.orientation.apply(0, 1)
  (x, y) = @pixel(section.at)
  solid: Html = if solids.is_empty() { "" } else { "<path fill='#8c1c13' d='{solids}'/>" }
  "<g stroke='#8c1c13' transform='matrix({a} {b} {c} {d} {x} {y})'><path fill='none' d='{lines}'/>{solid}</g>\n"
}

fn Page.pin_numbers(self, figure: Figure, section: Section, footprint: Footprint) -> List<Html> {
  (x, y) = @pixel(section.at)
  var numbers = List<Html>()
  for i, offset in number_offsets(figure) {
    (dx, dy) = section.orientation.apply(offset.0, offset.1)
    numbers.push(
      "<text x='{x + dx}' y='{y + dy + 4}' text-anchor='middle' fill='#444' font-size='11'>{footprint.pins[i].name}</text>\n"
    )
  }

  numbers
}

fn Page.own_section(self, footprint: Footprint) -> Html {
  body = footprint.body
  (width, height) = ((body.high.x - body.low.x) * square, (body.high.y - body.low.y) * square)
  leads = footprint.pins.map(pin => @line(pin.at, pin.at.step(pin.inward))).join("")
  outline = "{@move_to(body.low)}h{width}v{height}h{-width}z{leads}"
  names = captions.pin_names(footprint).map(name => @caption(name))
  "<path stroke='#8c1c13' fill='#fffbe6' d='{outline}'/>\n{names}"
}

fn Page.label(self, label: Label) -> Html {
  shape = if label.is_ground() {
    "h9l-9 10-9-10z"
  } else if label.is_rail {
    "h7l-7-10-7 10z"
  } else {
    "m-5 0l5-5 5 5-5 5z"
  }

  "<path stroke='#14529c' fill='#fff' d='{@move_to(label.at)}{shape}'/>\n"
}

// Returns a dot wherever three or more wires and pins meet, and a cross on each unused pin.
fn Page.marks(self, shown: Snapshot) -> List<Html> {
  sheet = @area.low.sheet
  var counts = wiring.end_counts(shown.design.wires.filter(wire => wire.from.sheet == sheet))
  var marks = List<Html>()
  for section in shown.design.parts.sections {
    if section.at.sheet != sheet { continue }
    for pin in section.pins() {
      counts.increment(pin.at)
      if pin.is_unused {
        marks.push("<path stroke='#444' d='{@move_to(pin.at)}m-5-5l10 10m0-10l-10 10'/>\n")
      }
    }
  }

  for point, count in counts {
    (x, y) = @pixel(point)
    if count >= 3 {
      marks.push("<circle cx='{x}' cy='{y}' r='4' fill='#1b6b34'/>\n")
    }
  }

  marks
}

fn Page.contents(self, shown: Snapshot) -> List<Html> {
  var items = List<Html>()
  for wire in shown.design.wires {
    if @area.has(wire.from) {
      items.push("<path stroke='#1b6b34' d='{@line(wire.from, wire.to)}'/>\n")
    }
  }

  for index, section in shown.design.parts.sections {
    if not @area.has(section.at) { continue }
    match section.symbol {
      :stock(stock) => {
        figure = stock.figure(section.letter)
        items.push(@stock_section(figure, section))
        if section.letter is not none {
          items.append(@pin_numbers(figure, section, shown.footprints[index]))
        }
      }
      :own(_) => items.push(@own_section(shown.footprints[index]))
    }
  }

  items.append(@marks(shown))
  for label in shown.design.labels {
    if @area.has(label.at) { items.push(@label(label)) }
  }

  // The pins' numbers have been written already, with those that the screen has no room for.
  for caption in shown.captions {
    if @area.has(caption.at) and caption.subject is not :pin_number {
      items.push(@caption(caption))
    }
  }

  items
}

// Returns the sheet's title, and the area that has it and all that's on the sheet.
fn title_and_area(shown: Snapshot, sheet: Sheet, number: Int) -> (Caption, Rect) {
  origin = Point { sheet: sheet.id, x: 0, y: 0 }
  var area = shown.design.bounds(sheet.id) else Rect.between(origin, origin)
  for caption in shown.captions {
    if caption.at.sheet == sheet.id { area = area.around(caption.room()) }
  }

  text = "Sheet {number} of {shown.design.sheets.size}: {sheet.title}"
  title = Caption { text, subject: :name, at: area.low.plus(0, -2), align: :left }
  (title, area.around(title.room()))
}

pub fn drawing(shown: Snapshot) -> Text {
  var items = List<Html>(), columns = 0, rows = 0
  for index, sheet in shown.design.sheets {
    (title, area) = title_and_area(shown, sheet, index + 1)
    page = Page { area, top: rows }
    if index > 0 {
      items.push("<line y1='{rows * square}' y2='{rows * square}' x2='100%' stroke='#bbb'/>\n")
    }

    items.push(page.caption(title))
    items.append(page.contents(shown))
    columns = max(columns, area.high.x - area.low.x + 2 * margin)
    rows += area.high.y - area.low.y + 2 * margin
  }

  (width, height) = (columns * square, rows * square)
  picture: Html = """
    <svg xmlns='http://www.w3.org/2000/svg' width='{width}' height='{height}' viewBox='0 0 {width} {height}'
      font-family='monospace' font-size='15' stroke-width='2' stroke-linecap='round' stroke-linejoin='round'>
    <rect width='100%' height='100%' fill='#fff'/>
    {items}</svg>

    """
  picture.xml()
}
