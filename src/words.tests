// Returns each way of putting one text from each list after another.
fn joined(lists: [List<Text>]) -> List<Text> {
  var texts: List<Text> = [""]
  for endings in lists {
    texts = texts.flat_map(text => endings.map(ending => text + ending))
  }

  texts
}

test "a short name is a voltage just if it can be put together as one" {
  digits = List.filled_by(6, i => "9".repeat(i + 1))
  decimals = joined([["."], digits])
  voltages = Set.of(joined([["", "+", "-"], digits, decimals + [""], ["V"], digits + [""]]))
  for name in joined(List.filled(each(0..=7), ["+", "-", ".", "9", "V", "X"])) {
    expect (name, is_voltage(name)) == (name, voltages.has(name))
  }
}
