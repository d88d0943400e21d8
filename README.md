# Hobby Schematic Sketcher

This program draws electronic schematics in the terminal, for documenting something homemade such as
a guitar pedal. You place symbols and draw wires across several sheets. It works out which pins are
really connected, lights up the net (the set of connected pins) under the cursor, and numbers the
parts. It exports the drawing, a connection list and a parts list.

It also warns you of loose pins, joined supply rails, shorted batteries, things hidden under parts,
missing sections, and connected pins that are marked as unused.

```
                            R1      │         C2
                      ┌───╱╲╱╲╱─────●────────┤ ├──────●──────
                      │    2M2      │        100n     │
J1            C1      │           ┠─┘  Q1             │  D1
┃ ▽──────────┤ ├──────●───────────┨    2N3904         ▼  1N4148
┃            100n                 ┠▶┐                ─┬─
```

## A first schematic
Build the program, and start it on a folder that's empty or doesn't exist yet.

    stet release -o out/sketcher
    out/sketcher lamp

Then press these keys, which wire a resistor to an LED. Capitals matter: `l` and `h` move the cursor
one square right or left, and `L` and `H` move it five.

1. Press `a`, type `res` and press Enter to choose a resistor. Press Enter again to put R1 down.
2. Press `a`, type `led` and press Enter. Press `L` twice, and Enter to put D1 down there.
3. Press `h` twice to reach the LED's left pin, and `w` to begin a wire there.
4. Press `H` and `h` to take the wire to the resistor's right pin, and Enter to finish it.
5. Press `e` to export, and `q` to quit.

The folder now has the picture in drawing.svg, the parts list in parts.csv, and this connection list
in connections.txt:

    net1: D1.A R1.2
    unconnected: D1.K
    unconnected: R1.1

    Warning: Pin D1.K is loose.
    Warning: Pin R1.1 is loose.

The first line says that the LED's anode is connected to pin 2 of the resistor. The other two pins
reach nothing yet, so each gets a warning.

Your changes are saved as you go, in the folder's schematic.json, so the same command opens the
drawing again. To look at a larger one, try a copy of the pedal. The last command here exports it
without opening the editor.

    cp -r examples/pedal my-pedal
    out/sketcher my-pedal
    out/sketcher my-pedal --export

## Keys
| To | Press |
|-|-|
| Move the cursor | Arrows or `h` `j` `k` `l`, with Shift to go further |
| Add a part | `a`, a few letters of its title and Enter. Then Enter again puts it down |
| Draw a wire | `w`, move the cursor along its way, and Enter |
| Join two wires that cross, or part them | `.` |
| Put a label, a supply rail or a ground | `t`, `p`, `g` |
| Move, rotate, flip, copy or erase | `m`, `r`, `f`, `c`, `d` |
| Move a part to another sheet | `m`, then Tab, Shift-Tab or `1` to `9`, and Enter |
| Set a part's value, or its name | `v`, `n` |
| Lock or unlock a name, or number all the unlocked parts | `o`, `N` |
| List the warnings, or mark a pin as unused | `!`, `x` |
| Define symbols of your own | `s` |
| Add, retitle or delete a sheet | `+`, `T`, `D` |
| Go to another sheet, or show the others beside this one | Tab, Shift-Tab or `1` to `9`, `b` |
| Undo, redo, export, get help or quit | `u`, `U`, `e`, `?`, `q` |

## The fine print
NOTES.md has the smaller rules that this page leaves out.

### Wires and labels
A wire that ends on another is joined to it, and gets a dot. One that's drawn straight across isn't,
until you press `.` there. Labels with the same name are joined, on any sheet, and that includes
rails and grounds.

### Warnings
A pin is loose if it reaches no other pin, even if it has a wire, a label or a rail. So 9V typed for
+9V gets a warning, but a misspelled rail with two pins on it isn't caught. For a supply that's off
the page, press `x` on the pin to mark it as unused, which silences the warning.

Two rails are joined if they have different names and are on one net, even 9V and +9V. For that
warning alone, a plain label counts as a rail if it's GND or a voltage. A voltage is an optional +
or -, digits with at most one decimal point between them, V, and perhaps more digits, as in +9V,
4.5V or 3V3. Any other name, such as VCC or AGND, counts only if there's a rail of that name, so put
those with `p`.

A stock battery whose two pins are on one net gets a warning too, but a symbol of your own never
does.

### Moving a part
A part's wires follow it when it's moved, rotated or flipped. The same pins stay connected, or else
the move is refused.

A *tag* is one straight wire of up to five squares from a pin to a label, a rail or a ground, which
nothing else touches, except by merely crossing it. A part takes its tags along, and each keeps its
length and turns with it. If there's no room for one of them, all their labels stay, and the wires
are drawn again.

### Moving a part to another sheet
While you move a part with `m`, Tab, Shift-Tab and `1` to `9` take it to another sheet, where you
can still rotate and flip it. It keeps its name, value, lock and unused marks, and only that section
goes. The move and its labels are one undo. If it ends on the part's own sheet, it's a plain drag.

- Its tags go along, and so does a label on a pin that touches nothing else. Other wires stay.
- A pin that leaves a wire or a pin behind gets a label, and so does the square that it left. A
  label, rail or ground that's already on that square is copied. Otherwise both take the net's first
  name in the connection list, or if it has none, N$1 or the lowest such number that no label or
  rail has.
- The move is refused if it would put something under a part or a label on a different one, if a tag
  would touch anything new, or if it would change what's connected.

### Sections
A dual or quad op amp, a DPDT or 3PDT switch and a dual potentiometer are each one part with several
*sections*, such as U1A and U1B. An op amp's last section is its supply. Each is placed by itself,
on any sheet, and they share a name, a value and a lock. Pins go by their numbers on the package, as
in U1.5, and the parts list counts the part once.

- `a` starts a new part, at A. `c` on a section gives its part's first missing section, or else
  starts a new part with the same value. While you hold anything new, Tab, Shift-Tab and `1` to `9`
  take it to another sheet.
- A name such as U3 is for the whole part. One such as U2B makes just this section U2's B, and swaps
  it with any that's already placed. The wires stay put, and the pins take their new numbers.
- In a symbol of your own, a lone `|` among a side's pins starts the next section. So the left pins
  `1 2 | 5 6`, the right pins `3 | 4` and the top pins `| | 14 7` make two gates and a supply.
- Turned sections whose boxes differ in size can't take each other's letters. Each box is sized for
  its own pins' names, so a CD4093's A and D can swap when they're level, but not when turned.

### Deleting a sheet
`D` asks first if the sheet has anything on it. `y` or `Y` deletes it, as one undo, and a redo
doesn't ask again. Any other key keeps the sheet and does nothing else, except that Ctrl-C still
quits and Ctrl-Z still suspends. An Alt key or a paste leaves the question open.

### Alt keys
In a line of text, Alt with `b`, `f`, Left or Right moves by a word, and with `d` or Backspace it
deletes one. Otherwise Alt keys do nothing. A terminal sends Alt as an Esc just before the key, so a
key that follows Esc at once may count as Alt, and then the Esc is lost. That's within about a
twentieth of a second, or longer if the editor is busy or the connection is slow.

### If another program changes the file
If schematic.json or its folder is deleted while the editor is open, or the file is changed, your
drawing is written again at the next save, at Ctrl-Z or when you leave. The other version is kept
first, as schematic.other1.json or with the lowest free number. If it can't be kept, or isn't a
file, it's left alone and the save fails. The screen names the latest kept file from then on, and
standard error names them all at exit.

A write by another program can still be lost, if it comes in the instant between a save's last look
at the file and its rename.

## How far you can rely on it
Some rules are *proved*, which means that the compiler has shown that they hold for every drawing.
Others are only *tested*, on examples and on random drawings.

In short, it's proved that the program works out the right nets, that wires which merely cross
aren't connected, and that numbering never repeats a name or changes a locked one. That a move keeps
the same pins connected is checked on every move, by code that's itself proved. The keys, the
screen, saving and the exported files are only tested.

The proofs have three limits:
- They're about the drawing in memory, and about calls that finish without a panic.
- They take each symbol's pins, body and sections as given.
- They say what an edit does if it goes through. Which edits are accepted is only tested.

### What's proved about connections
Two things are in one net exactly when a chain of wires and matching labels leads from one to the
other. A pin, a label or a wire's end is connected to a wire that it touches anywhere. Two wires
that meet are connected, unless they merely cross, and no chain goes through a crossing. All of that
holds after every edit, and in a file that was edited by hand.

Drawing a wire adds just its own lines, and adding a new part, a label or a dot changes no line.
None of those edits joins two wires that cross, unless there's a wire's end, a pin, a label or a dot
at that point. None turns a joint into a crossing. Erasing never puts a dot on a crossing, but what
it erases is only tested.

On any wire, other than at a crossing, the cursor picks that wire's net. The pins and labels that
are gathered for a net are exactly those on it, and the warnings come from the same nets. Painting
the screen and writing the connection list from them are only tested.

### What's proved about names
No two parts have the same name. A part's sections share a symbol, a value and a lock, and none is
there twice, even in a file that was edited by hand.

- Adding a part or a section changes no other.
- Renumbering changes only the numbers of unlocked parts, and naming a whole part changes only names
  and locks. Neither moves a section to another part.
- Naming a section gives it that name, and gives its old one to any section that had the new one.
  No other section changes, and nothing is taken from another part that's locked. No wire or label
  moves, and pins are left on just the same squares. The pins' new numbers, and that unused marks
  stay put, are only tested.

### What's proved about warnings
- A pin that reaches no other gets a warning unless it's marked as unused, and a marked pin gets one
  if it does reach another.
- Any two joined rails are both named in warnings, and so are plain labels that count as rails.
  Which names are voltages is only tested.
- A stock battery gets a warning exactly when its pins are connected.
- A part gets one exactly when something is under it, and a section exactly when it's missing.

It's only tested that a warning names only pins and rails that are really there, that each pin is
counted just once, that no warning is repeated, and that they come in the right order.

### What's proved about files
Opening a file keeps all its sheets, symbols, parts, labels and lines. Reading and writing the JSON
are only tested.

The parts list is written from a list that has each part just once, whichever of its sections are
placed. Grouping that into rows is only tested.

### What's proved about a move
A move leaves the part where you put it, turned as you asked, with its name, value, lock and unused
marks. No other part or section changes.

Within a sheet, no label is added, lost or renamed. One can move only if it's on one of the part's
pins or tags, and where it goes is only tested.

In a move to another sheet, every line stays, except the part's tags. So does every label, unless
it's on one of those tags, or on a pin of the part that has no wire. What the move adds is only
tested. That includes the tags and labels that go along, and that a rail is still a rail.

### What's checked on every move
The wires and labels that a move, a rotation or a flip makes aren't proved right. They're checked
each time, and the move is refused if the check fails. The check is proved to pass only if:
- Pins, and the names of labels that were already there, are connected to each other just as they
  were. So two rails stay apart, even if neither has a pin.
- If the part touches a net neither before nor after the move, each wire of that net is still there
  in one piece, and connected to the same things. So a new wire that crosses it isn't joined to it.

The check doesn't say where the wires of the part's own nets run, or where they have dots. That tags
go along, keep their length and touch nothing new is only tested.

### What's only tested
Besides the things named above, these are only tested: each symbol's pins, body and sections, what
each key does, the order of numbering, routing, the screen, undo, saving and the three exports. So
are the rules that no edit puts anything under a part, and that no wire is there twice. These are
the main tests:

- A slow model follows the drawn lines through random edits and drags, with symbols of your own too.
  It's compared with the nets, the warnings, the connection list, the lit cells on every sheet, the
  tabs, the line below the sheet, and the wires, dots and labels of the exported drawing.
- A second model keeps each part once, with its sections' places. It's compared with the names,
  values, locks, missing sections and parts list through random edits, and as they're undone.
- The first model finds tags square by square, and says where each label may be after a move. It
  also finds what's under each part, on sheets with anything anywhere.
- After a move to another sheet, it says just which lines, crossings and labels there have to be.
  Every part of a random drawing has to be able to go to an empty sheet.
- The words on random crowded sheets are read back. Each is whole, and no label's name is next to
  the wrong label. A pin's number is next to that pin and no other.
- Each exported shape is read back in all eight orientations. It has a lead to every pin and no
  other ink where a wire could run, and its plus signs and its arrow are beside the right pins.
  So are a section's numbers, which touch neither the shape nor a line where a wire could run.
- Alt is pressed with each key, in every dialog and with everything that can be held.
- Random keys never delete a sheet that has anything on it without a yes.
- Saving is tried with kills, a failing disk, and another program that deletes or replaces the file.
- The built program edits and exports schematics of 10,000 parts, sections and shorted batteries.
