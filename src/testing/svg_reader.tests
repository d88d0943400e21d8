// Reads an exported picture back as strokes, so that tests can look at what a viewer would draw. It
// knows only as much of SVG as the picture uses, and panics at the rest.
import math { pi }
import scan { Scanner }

pub data Pixel is Ordered { x: Int, y: Int }

pub fn Pixel.plus(self, dx: Int, dy: Int) -> Pixel { Pixel { x: @x + dx, y: @y + dy } }

// Counts a diagonal step as one.
pub fn Pixel.distance(self, other: Pixel) -> Int { max((@x - other.x).abs(), (@y - other.y).abs()) }

// The corners that the pen goes through without being lifted. A curve has many.
pub type Stroke = List<Pixel>

// Returns the value of the first attribute with this name.
pub fn attribute(element: Str, name: Str) -> Str {
  (_, some(rest)) = element.cut_text(" {name}='") else panic("there's no {name} in {element}")
  rest.cut('\'').0
}

fn read_number(edit input: Scanner) -> Int {
  input.skip_while(" ")
  sign = if input.eat("-") { -1 } else { 1 }
  sign * (input.eat_chars_while(char => char.is_digit()).to_int() else panic("expected a number"))
}

fn read_pixel(edit input: Scanner, origin: Pixel) -> Pixel {
  dx = read_number(edit input)
  origin.plus(dx, read_number(edit input))
}

fn quadratic(from: Pixel, control: Pixel, to: Pixel) -> Stroke {
  List.filled_by(8, i => {
    (t, u) = (i + 1, 7 - i)
    Pixel {
      x: (u * u * from.x + 2 * u * t * control.x + t * t * to.x) / 64,
      y: (u * u * from.y + 2 * u * t * control.y + t * t * to.y) / 64,
    }
  })
}

// Reads an arc, which has to be a half circle that goes counterclockwise between two level points.
fn read_half_circle(edit input: Scanner, from: Pixel) -> Stroke {
  [radius, other_radius, 0, _, 0, width, 0] =
    List.filled_by(7, _ => read_number(edit input)) else panic("expected a level arc")
  if radius != other_radius or width.abs() != 2 * radius { panic("expected a half circle") }
  List.filled_by(16, i => {
    (angle, half) = (pi * F64(i + 1) / 16.0, F64(width / 2))
    from.plus(rounded(half - half * angle.cos()), rounded(half * angle.sin()))
  })
}

fn rounded(length: F64) -> Int { length.round().to_int() else panic("it's a small number") }

pub fn read_path(path: Str) -> List<Stroke> {
  var input = scan.new(path), strokes = List<Stroke>(), pen = Pixel { x: 0, y: 0 }, command = ' '
  while input.peek() is some(next) {
    // Numbers with no letter before them repeat the last command.
    if next is 'a'..='z' | 'A'..='Z' {
      command = next
      _ = input.next()
    }

    origin = if command is 'a'..='z' { pen } else { Pixel { x: 0, y: 0 } }
    if command is 'M' | 'm' { strokes.push([]) }
    edit stroke = strokes[strokes.size - 1]
    match command.lower_ascii() {
      'm' | 'l' => stroke.push(read_pixel(edit input, origin))
      'h' => stroke.push(Pixel { ..pen, x: origin.x + read_number(edit input) })
      'v' => stroke.push(Pixel { ..pen, y: origin.y + read_number(edit input) })
      'z' => stroke.push(stroke[0])
      'q' => {
        control = read_pixel(edit input, origin)
        stroke.append(quadratic(pen, control, read_pixel(edit input, origin)))
      }
      'a' if command == 'a' => stroke.append(read_half_circle(edit input, pen))
      else => panic("there's no command {command}")
    }

    pen = stroke[stroke.size - 1]
    if command is 'M' | 'm' {
      command = if command == 'M' { 'L' } else { 'l' }
    }
  }

  strokes
}

// What one element draws. `origin` is where its group was moved to, or else where it begins.
pub data Shape { origin: Pixel, strokes: List<Stroke> }

// Reads a path, or a group of them that has a matrix.
pub fn read_shape(element: Str) -> Shape {
  paths = element.split_text("<path").list()
  strokes = paths[1..].flat_map(path => read_path(attribute(path, "d")))
  if not element.starts_with("<g ") { return Shape { origin: strokes[0][0], strokes } }

  var input = scan.new(attribute(element, "transform").trim_prefix("matrix("))
  [a, b, c, d, x, y] = List.filled_by(6, _ => read_number(edit input)) else panic("there are six")
  origin = Pixel { x, y }
  Shape {
    origin,
    strokes: strokes.map(
      stroke => stroke.map(at => origin.plus(a * at.x + c * at.y, b * at.x + d * at.y))
    ),
  }
}

// Returns every pixel that the middle of the pen passes over.
pub fn Shape.ink(self) -> Set<Pixel> {
  var ink = Set<Pixel>()
  for stroke in @strokes {
    for i in 1..stroke.size {
      (from, to) = (stroke[i - 1], stroke[i])
      steps = max(from.distance(to), 1)
      for step in 0..=steps {
        ink.add(from.plus((to.x - from.x) * step / steps, (to.y - from.y) * step / steps))
      }
    }
  }

  ink
}

test "a path's commands may be absolute, relative or repeated" {
  strokes = read_path("M-4 0H2v3l1-1 2 2zm1 1 1 0")
  expect strokes.map(stroke => stroke.map(at => (at.x, at.y)))
    == [[(-4, 0), (2, 0), (2, 3), (3, 2), (5, 4), (-4, 0)], [(-3, 1), (-2, 1)]]
  expect read_path("M0 0q4-8 8 0")[0].has(Pixel { x: 4, y: -4 })
  expect read_path("M0 0a5 5 0 1 0 10 0")[0].has(Pixel { x: 5, y: 5 })
}
