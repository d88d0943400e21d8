// Defines symbols by the keys. symbol_form.tests has the rules for their sections.
import ./testing/bench { buffer_form, screen_after }

test "a symbol of one's own is previewed, placed and wired" {
  expect screen_after(buffer_form).contains("○─┤ IN    OUT ├─○")
  expect screen_after("{buffer_form}\r\r").contains("U1: Buffer")
  expect screen_after("{buffer_form}\r\rabuf\rLL\rhhhhwhh").contains("Net: U1.OUT U2.IN")
}

test "a symbol that's changed or deleted leaves its parts as they were" {
  changed = "{buffer_form}\r\rs\x1b[B\r\t\t\t2\r"
  expect screen_after(changed).contains("IN    OUT ├")
  expect screen_after("{changed}abuf").contains("OUT2")
  expect screen_after("{changed}s\x1b[B\x1b[3~").contains("IN    OUT ├")
  expect not screen_after("{changed}s\x1b[B\x1b[3~JJJJs").contains("Buffer")
}

test "a symbol is refused with a reason" {
  expect screen_after("s\rChip\r").contains("A symbol needs a title, and at least one pin.")
  expect screen_after("s\rChip\t1\ta\r").contains("A prefix is letters only")
  expect screen_after("s\rChip\t\ta\tA\r").contains("Two pins have the same name.")
  expect screen_after("{buffer_form}\r\r{buffer_form}\r").contains("has that title")
}
