import ./design { Design }
import ./geometry { Orientation }
import ./symbols { Letter, Stock, Symbol }
import ./testing/paper { Paper }
import ./testing/random_drawings { random_drawing }
import ./testing/samples { any_orientation, point, stock_sections, wire }
import ./testing/svg_reader { Pixel, Shape }

fn picture_of(drawn: Design) -> Text { drawing(Snapshot.of(drawn).value) }

test "the picture has a dot only where wires are joined" {
  var drawn = Design.new()
  drawn.add_wires([wire(0, 2, 4, 2), wire(2, 0, 2, 4)])
  expect picture_of(drawn).count("<circle") == 0
  expect picture_of(drawn).contains("M40 120l80 0") and picture_of(drawn).contains("M80 80l0 80")
  drawn.toggle_dot(point(2, 2))
  expect picture_of(drawn).count("<circle") == 1 and picture_of(drawn).contains("cx='80' cy='120'")
}

test "a part is drawn as it's turned, and its value is only text" {
  var drawn = Design.new()
  turned = Orientation {}.turned()
  drawn.place_new_part(Section {
    ..Section.new(:stock(:diode), point(0, 0)),
    orientation: turned,
    value: "<b>&",
  })

  expect picture_of(drawn).contains("matrix(0 1 -1 0 ")
  expect picture_of(drawn).contains(">&lt;b&gt;&amp;</text>")
}

test "every sheet is in the picture, even a blank one" {
  var drawn = Design.new()
  drawn.add_sheet("Power")
  drawn.put_label(Label { at: point(-50, 70, sheet: 2), name: "VB" })
  picture = picture_of(drawn)
  expect picture.contains("Sheet 1 of 2: Main") and picture.contains("Sheet 2 of 2: Power")
  expect picture.count(">VB<") == 1
}

// Says where a sheet's points are in the picture, given one that's known.
data Registration { point: Point, pixel: Pixel }

fn Registration.pixel_of(self, at: Point) -> Pixel {
  @pixel.plus((at.x - @point.x) * square, (at.y - @point.y) * square)
}

// Returns how many pixels outside this area a pixel is.
fn Registration.gap(self, area: Rect, pixel: Pixel) -> Int {
  (low, high) = (@pixel_of(area.low), @pixel_of(area.high))
  pixel.distance(Pixel { x: pixel.x.clamp(low.x, high.x), y: pixel.y.clamp(low.y, high.y) })
}

// Returns the ink that can be reached from a pixel without crossing blank paper.
fn ink_joined_to(ink: Set<Pixel>, start: Pixel) -> Set<Pixel> {
  var joined = Set<Pixel>(), waiting: List<Pixel> = [start]
  while waiting.pop() is some(pixel) {
    if joined.has(pixel) or not ink.has(pixel) { continue }
    joined.add(pixel)
    for dx in -1..=1 {
      for dy in -1..=1 { waiting.push(pixel.plus(dx, dy)) }
    }
  }

  joined
}

// A wire may run one square from a body. Ink that's nearer to it than this would seem to touch it.
const clearance = 4

fn expect_leads_on_pins(shape: Shape, footprint: Footprint, page: Registration) {
  ink = shape.ink()
  leads = footprint.pins.map(pin => Rect.between(pin.at, pin.at.step(pin.inward)))
  strays = ink.filter(pixel => {
    page.gap(footprint.body, pixel) > square - clearance
      and not leads.any(lead => page.gap(lead, pixel) == 0)
  })

  expect strays.is_empty()
  for pin in footprint.pins {
    joined = ink_joined_to(ink, page.pixel_of(pin.at))
    expect joined.any(pixel => page.gap(footprint.body, pixel) <= square / 2)
  }
}

// Exports a section by itself, and reads its shape back.
fn exported(section: Section) -> (Shape, Registration) {
  var drawn = Design.new()
  drawn.place_new_part(section)
  [element] =
    picture_of(drawn).lines().filter(line => line.starts_with("<g ")) else panic("there's one part")
  shape = svg_reader.read_shape(element)
  (shape, Registration { point: section.at, pixel: shape.origin })
}

fn turned_section(stock: Stock, letter: Letter?) -> Section {
  Section { ..Section.new(:stock(stock), point(3, -7)), letter, orientation: any_orientation() }
}

test "each shape has a lead to every pin, and nothing else of it could touch a wire" {
  (stock, letter) = each(stock_sections())
  section = turned_section(stock, letter)
  (shape, page) = exported(section)
  expect_leads_on_pins(shape, section.footprint(), page)
}

fn nearest_pin(section: Section, page: Registration, to: Pixel) -> Text {
  nearest = section.pins().min_by(pin => {
    at = page.pixel_of(pin.at)
    (at.x - to.x).pow(2) + (at.y - to.y).pow(2)
  })

  nearest?.name else panic("it has pins")
}

// A plus sign is two short lines that have the same middle.
fn plus_signs(shape: Shape) -> List<Pixel> {
  middles = shape.strokes
    .filter(stroke => stroke.size == 2 and stroke[0].distance(stroke[1]) < square / 2)
    .map(line => Pixel { x: (line[0].x + line[1].x) / 2, y: (line[0].y + line[1].y) / 2 })
  Set.of(middles.filter(middle => middles.count(other => other == middle) == 2)).keys()
}

// The pins that are IN+ or V+, but go by their numbers.
table positive_numbers(stock: Stock) -> List<Str> {
  :dual_op_amp => ["3", "5", "8"]
  :quad_op_amp => ["3", "5", "10", "12", "4"]
  else         => []
}

test "a plus sign is beside each pin that has one in its name, and no other" {
  (stock, letter) = each(stock_sections())
  section = turned_section(stock, letter)
  (shape, page) = exported(section)
  expect plus_signs(shape).map(sign => nearest_pin(section, page, sign)).sorted()
    == section.pins()
      .map(pin => pin.name)
      .filter(name => name.ends_with("+") or positive_numbers(stock).has(name))
      .sorted()
}

test "an arrow is beside the pin that it marks" {
  (stock, marked) = each(
    (Stock.diode, "A"),
    (Stock.led, "A"),
    (Stock.npn, "E"),
    (Stock.pnp, "E"),
    (Stock.jfet, "G"),
    (Stock.potentiometer, "2"),
    (Stock.dual_potentiometer, "2"),
  )

  // The first triangle is the arrow. A diode's has its weight toward the anode.
  section = turned_section(stock, Symbol.stock(stock).letters().first())
  (shape, page) = exported(section)
  triangles = shape.strokes.filter(stroke => stroke.size == 4 and stroke[0] == stroke[3])
  [[a, b, c, _], ..] = triangles else panic("it has an arrow")
  center = Pixel { x: (a.x + b.x + c.x) / 3, y: (a.y + b.y + c.y) / 3 }
  expect nearest_pin(section, page, center) == marked
}

// What the picture has for one sheet, from the row `top` to the row `bottom`.
data Printed {
  top: Int,
  bottom: Int,
  wires: List<Shape> = [],
  sections: List<Shape> = [],
  labels: List<Shape> = [],
  dots: List<Pixel> = [],
  words: List<(Text, Pixel)> = [],
}

fn number_in(element: Str, name: Str) -> Int {
  svg_reader.attribute(element, name).to_int() else panic("{name} isn't a number")
}

// Things are told apart as a reader would, by their colors.
fn read_sheets(picture: Str) -> List<Printed> {
  bottom = number_in(picture, "height")
  var sheets: List<Printed> = [Printed { top: 0, bottom }]
  for line in picture.lines() {
    edit sheet = sheets[sheets.size - 1]
    if line.starts_with("<line ") {
      sheet.bottom = number_in(line, "y1")
      sheets.push(Printed { top: number_in(line, "y1"), bottom })
    } else if line.starts_with("<circle ") {
      sheet.dots.push(Pixel { x: number_in(line, "cx"), y: number_in(line, "cy") })
    } else if line.starts_with("<text ") {
      text = (line.cut('>').1 else "").trim_suffix("</text>")
      sheet.words.push((text, Pixel { x: number_in(line, "x"), y: number_in(line, "y") - 5 }))
    } else if line.contains("stroke='#1b6b34'") {
      sheet.wires.push(svg_reader.read_shape(line))
    } else if line.contains("stroke='#8c1c13'") {
      sheet.sections.push(svg_reader.read_shape(line))
    } else if line.contains("stroke='#14529c'") {
      sheet.labels.push(svg_reader.read_shape(line))
    }
  }

  sheets
}

fn Printed.has_word(self, word: Str, near: Pixel, reach: Int) -> Bool {
  @words.any(((text, at)) => text == word and at.distance(near) <= reach)
}

fn Registration.point_at(self, pixel: Pixel) -> Point {
  at = @point.plus((pixel.x - @pixel.x) / square, (pixel.y - @pixel.y) / square)
  expect @pixel_of(at) == pixel
  at
}

fn expect_wires_and_dots(printed: Printed, page: Registration, drawn: Design, paper: Paper) {
  var traced = Paper {}
  for wire in printed.wires {
    [[from, to]] = wire.strokes else panic("a wire is one line")
    traced.draw(page.point_at(from), page.point_at(to))
  }

  expect traced.ink == paper.ink.filter(line => line.0.sheet == page.point.sheet)
  pins = drawn.pins().map(pin => pin.at).filter(at => at.sheet == page.point.sheet)
  joints = (traced.ink.map(line => line.0) + pins).filter(at => {
    paper.line_count(at) + pins.count(pin => pin == at) >= 3 and not paper.crossings.has(at)
  })

  expect Set.of(printed.dots.map(dot => page.point_at(dot))) == Set.of(joints)
}

fn expect_section(printed: Printed, page: Registration, shape: Shape, section: Section) {
  expect_leads_on_pins(shape, section.footprint(), page)
  for pin in section.footprint().pins {
    if section.symbol is :own(_) {
      expect printed.has_word(pin.name, page.pixel_of(pin.at.step(pin.inward, 2)), square / 4)
    } else if section.letter is not none {
      expect printed.has_word(pin.name, page.pixel_of(pin.at), 3 * square / 4)
    }
  }
}

test "the picture has the slow model's wires, dots, pins and labels, sheet by sheet" (seed: u64) {
  set_time_limit(120s)
  (drawn, paper) = random_drawing(seed)
  picture = picture_of(drawn)
  sheets = read_sheets(picture)
  expect sheets.size == drawn.sheets.size
  for index, printed in sheets {
    id = drawn.sheets[index].id
    sections = drawn.parts.sections.filter(section => section.at.sheet == id)
    labels = drawn.labels.filter(label => label.at.sheet == id)
    expect printed.sections.size == sections.size and printed.labels.size == labels.size

    // The picture is lined up with the sheet by the leftmost thing on each. A box begins at a
    // corner.
    shapes = printed.wires + printed.sections + printed.labels
    origins = paper.ink.map(line => line.0).filter(at => at.sheet == id)
      + sections.map(section => if section.symbol is :own(_) {
        section.footprint().body.low
      } else {
        section.at
      })
      + labels.map(label => label.at)
    expect shapes.is_empty() == origins.is_empty()
    page = Registration {
      point: origins.min() else continue,
      pixel: shapes.map(shape => shape.origin).min() else continue,
    }

    expect_wires_and_dots(printed, page, drawn, paper)
    for i, section in sections { expect_section(printed, page, printed.sections[i], section) }
    for i, label in labels {
      expect page.point_at(printed.labels[i].origin) == label.at
      expect printed.has_word(label.name, page.pixel_of(label.at), 3 * square / 2)
    }

    // Nothing is cut off, or strays onto another sheet.
    width = number_in(picture, "width")
    corners = shapes.flat_map(shape => shape.strokes.flat_map(stroke => stroke))
    expect corners.all(at => 0 < at.x < width and printed.top < at.y < printed.bottom)
  }
}

test "each pin's number is nearest to that pin, and clear of the shape and of the grid's lines" {
  (stock, letter) = each(stock_sections().filter(each => each.1 is not none))
  section = turned_section(stock, letter)
  (shape, page) = exported(section)
  var drawn = Design.new()
  drawn.place_new_part(section)
  numbers = read_sheets(picture_of(drawn))[0].words.filter(word => word.0.to_int() is not none)
  expect numbers.map(word => word.0) == section.pins().map(pin => pin.name)

  ink = shape.ink()
  for (number, at) in numbers {
    // A digit is about 7 pixels wide and 8 high.
    (middle, reach_x, reach_y) = (at.plus(0, 1), 3 * number.size + 1, 5)
    expect nearest_pin(section, page, middle) == number
    expect not ink.any(
      pixel => (pixel.x - middle.x).abs() <= reach_x and (pixel.y - middle.y).abs() <= reach_y
    )

    // A wire can run along any line of the grid that's outside the body.
    (low, high) =
      (page.pixel_of(section.footprint().body.low), page.pixel_of(section.footprint().body.high))
    for x in [low.x - square, high.x + square] { expect (x - middle.x).abs() > reach_x }
    for y in [low.y - square, high.y + square] { expect (y - middle.y).abs() > reach_y }
  }
}
