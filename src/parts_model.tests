// Checks the editor's names, values, locks, missing sections and parts list against a slow model,
// which keeps each part once, with the places that its sections have.
import random { Rng }
import ./app { App }
import ./design { Design }
import ./geometry { Point }
import ./lists
import ./symbols { Stock }
import ./testing/samples { reopened }

// A place for a section. They're numbered in reading order, four to a sheet.
type Slot = Int where 0 <= it < 8

fn point_of(slot: Slot) -> Point { Point { sheet: slot / 4 + 1, x: 10 * (slot % 4), y: 0 } }

// Each of these has the prefix U. A part that has no sections has the one letter "".
table Kind | stock: Stock | letters: List<Str>        | supply: Str {
  single   | :op_amp      | [""]                      | "none"
  dual     | :dual_op_amp | ["A", "B", "C"]           | "C"
  quad     | :quad_op_amp | ["A", "B", "C", "D", "E"] | "E"
}

data Chip {
  number: Int,
  kind: Kind,
  value: Text = "",
  is_locked: Bool = false,
  slots: Map<Text, Slot>,
}

data Board { chips: List<Chip> = [] }

type Step =
  | add(Kind, Slot)
  | duplicate(Slot, Slot)
  | erase(Slot)
  | value(Slot, Text)
  | lock(Slot)
  | name(Slot, Int, Text)
  | renumber

// Returns the chip that has a section in this slot, and that section's letter.
fn Board.at(self, slot: Slot) -> (Size, Text)? {
  for index, chip in @chips {
    for letter, place in chip.slots {
      if place == slot { return (index, letter) }
    }
  }

  none
}

fn Board.free_number(self) -> Int {
  var number = 1
  while @chips.any(chip => chip.number == number) { number += 1 }
  number
}

fn Board.add(edit self, kind: Kind, value: Text, slot: Slot) {
  slots = Map.of_pairs([("{kind.letters[0]}", slot)])
  @chips.push(Chip { number: @free_number(), kind, value, slots })
}

fn Chip.missing(self) -> List<Text> {
  @kind.letters.filter(letter => not @slots.has(letter)).map(letter => "{letter}")
}

fn Board.name_chip(edit self, index: Size, number: Int) {
  holder = @chips.find_where(chip => chip.number == number) else index
  if holder != index and @chips[holder].is_locked { return }
  (@chips[index].number, @chips[index].is_locked) = (number, true)
  if holder != index { @chips[holder].number = @free_number() }
}

fn Board.name_section(edit self, slot: Slot, number: Int, wanted: Str) {
  (index, letter) = @at(slot) else return
  owner = @chips.find_where(chip => chip.number == number) else return
  kind = @chips[index].kind
  if @chips[owner].kind != kind or not kind.letters.has(wanted) { return }
  if (letter == kind.supply) != (wanted == kind.supply) { return }
  if @chips[owner].slots.get(wanted) is some(other_slot) {
    if owner != index and @chips[owner].is_locked { return }
    @chips[index].slots[letter] = other_slot
  } else {
    _ = @chips[index].slots.swap_remove(letter)
  }

  @chips[owner].slots[wanted] = slot
}

fn Board.renumber(edit self) {
  for edit chip in @chips {
    if not chip.is_locked { chip.number = 0 }
  }

  for slot in 0..8 {
    (index, _) = @at(slot) else continue
    if @chips[index].number == 0 { @chips[index].number = @free_number() }
  }
}

// A step that's refused changes nothing.
fn Board.apply(edit self, step: Step) {
  match step {
    :add(kind, slot) => if @at(slot) is none { @add(kind, "", slot) }
    :duplicate(from, to) => if @at(from) is some((index, _)) and @at(to) is none {
      chip = copy @chips[index]
      if chip.missing().first() is some(letter) {
        @chips[index].slots[letter] = to
      } else {
        @add(chip.kind, chip.value, to)
      }
    }
    :erase(slot) => if @at(slot) is some((index, letter)) {
      _ = @chips[index].slots.swap_remove(letter)
    }
    :value(slot, value) => if @at(slot) is some((index, _)) { @chips[index].value = value }
    :lock(slot) => if @at(slot) is some((index, _)) {
      @chips[index].is_locked = not @chips[index].is_locked
    }
    :name(slot, number, "") => if @at(slot) is some((index, _)) { @name_chip(index, number) }
    :name(slot, number, letter) => @name_section(slot, number, letter)
    :renumber => @renumber()
  }

  @chips.retain(chip => not chip.slots.is_empty())
  @chips.sort_by(chip => chip.number)
}

fn put_down(edit editor: App, slot: Slot) {
  editor.open_sheet(point_of(slot).sheet - 1)
  editor.move_cursor(:right, point_of(slot).x - editor.cursor.x)
  editor.move_cursor(:down, -editor.cursor.y)
  editor.confirm()
}

fn answer(edit editor: App, typed: Str) {
  :asking(question, _) = editor.mode else panic("it's asking")
  editor.answer(question, typed)
}

fn perform(edit editor: App, step: Step) {
  editor.mode = :browsing
  if step is :duplicate(slot, _)
      | :erase(slot)
      | :value(slot, _)
      | :lock(slot)
      | :name(slot, _, _) {
    editor.jump_to(point_of(slot))
  }

  match step {
    :add(kind, slot) => {
      editor.start_placing(:stock(kind.stock))
      put_down(edit editor, slot)
    }
    :duplicate(_, slot) => {
      editor.start_copying()
      put_down(edit editor, slot)
    }
    :erase(_) => editor.erase()
    :value(_, value) => {
      editor.ask_value()
      answer(edit editor, value)
    }
    :lock(_) => editor.toggle_lock()
    :name(_, number, letter) => {
      editor.ask_name()
      answer(edit editor, "U{number}{letter}")
    }
    :renumber => editor.renumber()
  }
}

fn expect_agreement(editor: App, board: Board) {
  var placed = Set<(Point, Text, Text, Text, Bool)>(), missing = List<(Text, Point)>()
  for chip in board.chips {
    for letter, slot in chip.slots {
      placed.add(
        (
          point_of(slot),
          "U{chip.number}{letter}",
          chip.kind.stock.title,
          chip.value,
          chip.is_locked,
        )
      )
    }

    first = chip.slots[chip.slots.keys().sorted()[0]]
    for letter in chip.missing() {
      missing.push(("Section U{chip.number}{letter} isn't placed.", point_of(first)))
    }
  }

  expect placed == Set.of(editor.design().parts.sections.map(section => {
    (section.at, "{section.name()}", section.symbol.title(), "{section.value}", section.is_locked)
  }))

  warned = editor.shown().warnings.filter(warning => warning is :missing_section(_))
  expect warned.map(warning => ("{warning}", warning.place())) == missing

  var rows = List<Text>()
  for (kind, value), group in board.chips.group_by(chip => (chip.kind, chip.value)) {
    rows.push(
      "{group.size},{kind.stock.title},{value},{group.map(chip => "U{chip.number}").join(" ")}"
    )
  }

  expect lists.parts_list(editor.design()).lines()[1..].join("\n") == rows.join("\n")
}

fn random_step(edit rng: Rng) -> Step {
  (slot, number) = (Slot(rng.below(8)), rng.between(1, 4))
  match rng.below(14) {
    0 | 1 => :add([Kind.single, :dual, :dual, :dual, :quad][rng.below(5)], slot)
    2..=4 => :duplicate(slot, rng.below(8))
    5 => :erase(slot)
    6 => :value(slot, ["TL072", "NE5532"][rng.below(2)])
    7 => :lock(slot)
    8 => :renumber
    else => :name(slot, number, ["", "A", "A", "B", "B", "C", "E"][rng.below(7)])
  }
}

test "the parts are what the slow model makes of any edits, and each edit is one undo" (seed: u64) {
  set_time_limit(120s)
  var blank = Design.new()
  blank.add_sheet("Second")
  var rng = random.new(seed), editor = App.new(blank), board = Board {}, history = List<Board>()
  for _ in 0..80 {
    (step, before) = (random_step(edit rng), copy board)
    board.apply(step)
    perform(edit editor, step) catch _ { expect board == before }
    expect_agreement(editor, board)
    if board != before { history.push(before) }
  }

  expect reopened(editor.design()) == editor.design()
  editor.mode = :browsing
  while history.pop() is some(earlier) {
    editor.undo()
    expect_agreement(editor, earlier)
  }

  expect editor.past.is_empty()
}
