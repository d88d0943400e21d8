// The connection list and the parts list.
import csv
import ./design { Design }
import ./snapshot { Snapshot }
import ./whole_parts

// Has a line for each net that has a pin, and then the warnings. The nets that have labels come
// first. The others are numbered in lower case, which no label can be.
pub fn connection_list(shown: Snapshot) -> Text {
  nets = shown.members.values().filter(net => not net.pins.is_empty())
  var text = "", unnamed_count = 0
  for net in nets.sorted_by(net => (net.labels.is_empty(), net.names().join(" "))) {
    pins = net.pins.map(pin => "{pin}").join(" ")
    if not net.labels.is_empty() {
      text.add("{net.names().join(" = ")}: {pins}\n")
    } else if net.pins.size == 1 {
      text.add("unconnected: {pins}\n")
    } else {
      unnamed_count += 1
      text.add("net{unnamed_count}: {pins}\n")
    }
  }

  if not shown.warnings.is_empty() { text.add("\n") }
  for warning in shown.warnings { text.add("Warning: {warning}\n") }
  text
}

// Has a row for each kind of part and value, as CSV for a spreadsheet. A part counts once,
// however many of its sections are placed.
pub fn parts_list(drawn: Design) -> Text {
  var sheet = csv.Writer.for_people(',', [:general, :words, :words, :words])
  sheet.write_row(["Quantity", "Part", "Value", "Names"])
  firsts = whole_parts.firsts(drawn.parts.sections)
  for (title, value), group in firsts.group_by(first => (first.symbol.title(), "{first.value}")) {
    sheet.write_row([
      "{group.size}",
      title,
      value,
      group.map(first => "{first.part_name}").join(" "),
    ])
  }

  // Without this mark, Excel garbles µ and Ω.
  "\u{feff}{sheet.take_text()}"
}
