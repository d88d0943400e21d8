import random
import server/scenarios { CommandResult, read_file, run_command, write_file }
import ./design { Label }
import ./parts { PartName }
import ./testing/machine { file, on_machine, open_editor, press }
import ./testing/paper { Paper }
import ./testing/random_drawings { random_direction, random_orientation, random_symbol }
import ./testing/samples { pedal_file, point, warnings_of }
import ./warnings
import ./wiring { Wire }

// Returns a design such as a file that was edited by hand may have, with anything anywhere.
fn scattered_drawing(seed: u64) -> Design {
  var rng = random.new(seed), blank = Design.new()
  blank.add_sheet("Second")
  var contents = blank.contents()
  reach = rng.between(2, 30)
  for number in 1..rng.between(2, 150) {
    at = Point {
      sheet: rng.between(1, 2),
      x: rng.between(-reach, reach),
      y: rng.between(-reach, reach),
    }

    match rng.below(5) {
      0 => contents.wires.push(
        Wire.between(at, at.step(random_direction(edit rng), rng.between(1, 20)))
      )
      1 => contents.labels.push_unique(Label { at, name: "A" })
      2 if contents.sections.last() is some(last) and last.letter == 'A' => contents.sections.push(
        Section { ..last, letter: 'B', at: last.at.plus(rng.between(-4, 4), 2) }
      )
      else => contents.sections.push(Section {
        ..Section.new(random_symbol(edit rng), at),
        part_name: PartName { prefix: "X", number },
        orientation: random_orientation(edit rng),
      })
    }
  }

  Design.of(contents)
}

fn body_squares(section: Section) -> List<Point> {
  body = section.footprint().body
  var squares = List<Point>()
  for x in body.low.x..=body.high.x {
    for y in body.low.y..=body.high.y { squares.push(Point { ..section.at, x, y }) }
  }

  squares
}

test "a part gets one warning if it covers anything, which leads to a covered square" (seed: u64) {
  set_time_limit(120s)
  drawn = scattered_drawing(seed)
  paper = Paper.traced_from(drawn)
  var occupants = Map<Point, List<SectionName>>()
  for section in drawn.parts.sections {
    for at in body_squares(section) + section.pins().map(pin => pin.at) {
      occupants.get_or_insert(at, []).push(section.name())
    }
  }

  found = warnings.find(drawn)
  for section in drawn.parts.sections {
    covered = body_squares(section).filter(at => {
      paper.line_count(at) > 0
        or paper.labels.has(at)
        or occupants[at].any(name => name != section.name())
    })

    warned = found.filter(warning => "{warning}" == "Something is under {section.name()}.")
    expect warned.size == min(covered.size, 1)
    expect warned.all(warning => covered.has(warning.place()))
  }
}

test "a section that covers another of its own part is warned of by its letter" {
  var contents = Design.new().contents()
  first = Section.new(:stock(:dual_op_amp), point(0, 0))
  contents.sections.extend([Section { ..first, letter: 'C', at: point(3, 0) }, first])
  expect warnings_of(Design.of(contents)).filter(message => message.contains("under"))
    == ["Something is under U1C."]
}

test "a wire that's hidden under a part is warned of until it's erased" with scenarios {
  on_machine(() => {
    short = `{"from": {"sheet": 1, "x": -15, "y": 0}, "to": {"sheet": 1, "x": -11, "y": 0}}`
    write_file(file, pedal_file.replace(`"wires": [`, "\"wires\": [{short},"))
    expect run_command("fuzz --export") == CommandResult { stderr: "Something is under C1.\n" }
    listed = read_file("fuzz/connections.txt") else panic("nothing was exported")
    expect listed.contains("\nnet2: C1.1 C1.2 J1.TIP Q1.B R1.1\n")
    expect listed.ends_with("\nWarning: Something is under C1.\n")

    editor = open_editor()
    press(editor, "", "! Something is under C1")
    press(editor, "!\r", "-14,0")
    press(editor, "ld", "No warnings")
    press(editor, "e", "Exported")
    mended = read_file("fuzz/connections.txt")
    editor.signal(:kill)
    write_file(file, pedal_file)
    expect run_command("fuzz --export") == CommandResult {}
    expect read_file("fuzz/connections.txt") == mended
  })
}
