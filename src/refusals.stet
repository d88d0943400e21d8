// What the editor says when it won't do something.

// Why an edit can't be made. The design is then as it was.
pub table Refusal     | message: Str {
  // Drawing and erasing
  on_a_part           | "A part is in the way."
  on_a_wire           | "A wire is in the way."
  on_a_label          | "A label is in the way."
  off_the_paper       | "That's beyond the edge of the sheet."
  not_a_crossing      | "A dot goes where two wires cross. Other joints get theirs by themselves."
  label_at_crossing   | "Wires can't cross at a label, since it would join them."
  nothing_here        | "There's nothing under the cursor."
  no_part_here        | "Put the cursor on a part first."
  no_pin_here         | "Put the cursor on a pin first."

  // Typing
  bad_text            | "That can't have control characters."
  bad_label           | "A label is one word, such as INPUT or +9V."
  bad_name            | "A name is letters and then a number, such as R12."

  // Naming a part or a section
  name_is_locked      | "Another part has that name, and it's locked."
  no_sections         | "A name is letters and then a number. This part has no sections."
  no_such_part        | "No part has that name, so it has no sections."
  other_symbol        | "That part has another symbol."
  no_such_section     | "That part has no section with that letter."
  changes_shape       | "That would change a section's shape."

  // Moving
  no_route            | "Its wires can't follow it there."
  changes_connections | "That would change which pins are connected."
  tag_is_touched      | "One of its tags would touch something there."

  // Sheets
  last_sheet          | "The only sheet can't be deleted."
  too_many_sheets     | "There are no sheet numbers left."

  // Symbols of the user's own
  blank_symbol        | "A symbol needs a title, and at least one pin."
  title_is_taken      | "Another of your symbols has that title."
  bad_prefix          | "A prefix is letters only, such as U or SW."
  repeated_pin        | "Two pins have the same name."
  empty_section       | "Every section needs at least one pin."
  too_many_sections   | "A symbol can have 26 sections, from A to Z."
}
