// Labels, rails and grounds, and which of them are joined.
import ./design { Design, Label }
import ./testing/bench { Bench, drawing_after, screen_after }
import ./testing/samples { joins, point, wire }

test "a label is one word, which is shown in capitals and can be changed or erased" {
  expect drawing_after("wll\rtout\r").contains("○───◆ OUT")
  expect drawing_after("wll\rtout\rt2\r").contains("○───◆ OUT2")
  expect drawing_after("wll\rtout\rd").contains("○───○")
  expect screen_after("tmy net\r").contains("A label is one word")
  expect drawing_after("p+9v\r").contains("+9V") and drawing_after("wll\rg").contains("○───▽")
}

test "labels that read the same are joined, however their letters were typed or pasted" {
  (first, second) = each(
    ("R\u{c9}F", "RE\u{301}F"),
    ("r\u{e9}f", "re\u{301}f"),
    ("8\u{3a9}", "8\u{2126}"),
    ("OUT", "\u{200b}OUT"),
    ("VBIAS", "V\u{ad}BIAS\u{feff}"),
  )

  expect screen_after("ares\r\rllp{first}\rJacap\r\rllp{second}\r").contains(": C1.2 R1.2")
}

test "a label can't be invisible, and two pins can't have names that read the same" {
  expect screen_after("t\u{200b}\r").contains("A label is one word")
  expect screen_after("s\rChip\t\tin\tin\u{200b}\r").contains("Two pins have the same name.")
}

test "a ground has its name below it, a rail above it, and a plain GND on its right" {
  var bench = Bench.new()
  for (x, typed) in [(0, "pAGND\r"), (6, "tGND\r"), (12, "pVCC\r")] { bench.press_at(x, 0, typed) }
  screen = bench.press("J").text().replace("·", " ")
  rows = screen.lines().map(line => line.trim_end())
  middle = rows.find_where(row => row.contains("▽")) else panic("there's no ground")
  expect rows[middle - 1..middle + 2].map(row => row.trim_prefix(" ".repeat(39)))
    == ["                        VCC", " ▽           ◆ GND       ▲", "AGND"]
}

test "labels connect across sheets if their names match, and a wire doesn't" {
  elsewhere = point(0, 0, sheet: 2)
  var drawn = Design.new()
  drawn.add_wires([wire(0, 0, 4, 0)])
  drawn.put_label(Label { at: point(2, 0), name: "OUT" })
  drawn.put_label(Label { at: elsewhere, name: "OUT2" })
  expect not joins(drawn, point(4, 0), elsewhere)
  drawn.put_label(Label { at: elsewhere, name: "OUT", is_rail: true })
  expect joins(drawn, point(4, 0), elsewhere)
}
