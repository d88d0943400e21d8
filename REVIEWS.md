# Reviews

## 2027-01-06, at 73efffb
**No bug found.** I read all the code, and ran the built program in a terminal.

### What I tried
- 900 random drags, turns and moves between three sheets of the pedal, with a restart after each.
  About 740 changed the drawing, and none changed the exported nets or warnings.
- 36,000 random edits, with sections, a symbol of my own and labels called R1_2. Nothing panicked or
  ended up under a part, and each drawing exported the same once it was opened again. Other runs of
  moves were undone to the start, and redone.
- Moving an op amp with a feedback wire, a part at the sheet's edge, and chips of 8 to 100 pins.
  With 10,000 parts, a move took under a second.
- A file that's empty, cut short or doubled, or has a repeated key, a byte-order mark or CRLF. One
  that's replaced while it's open, a folder that's moved or deleted, and a second editor. A linked
  folder or file works, but a schematic.json that links out of its folder is refused, and left alone.
- A closed terminal, SIGTERM, Ctrl-C in a dialog, and a kill a second after an edit, with a dialog
  open or a key held down. The edit was saved each time. Screens from 1×1 to 1000×300.
- Values such as `=1+1`, `007`, `<b>&'`, `日本` and U+FFFF in the exports.

### For the owner to decide
README.md or NOTES.md allows each of these, but they could hurt a user. The worst is first.

1. **A supply that's a plain label can be shorted with no warning.** Put +9V on a wire with `t`, and
   a ground on the same wire, with no +9V rail anywhere. The connection list has "GND = +9V", but
   there's no warning of it. Should there be one when a rail's net has any other name?
2. **A misspelled rail with two pins on it gets no warning.** Put R1.1 and R2.1 on the rail 9V, and
   R3.1 and R4.1 on +9V. The first two have no supply. Should nearly equal names get a warning?
3. **The parts list can put different parts in one row.** Define Header with two pins and place it.
   Then change it to five pins, and place another. The only row is `2,Header,Header,U1 U2`. Should a
   changed symbol get its own row?
4. **After numbering, a move's labels name the wrong pin.** Wire R1.2 to R2.1, take R1 to sheet 2
   and press `N`. The list has "R1_2: R1.1 R2.2" and "unconnected: R1.2". The nets are right, but a
   reader could solder R1.2 there. Should such labels follow their part's name? That bears on the
   open question in NOTES.md too.
5. **A move's labels can be written over each other.** Define a chip with the left pins `1 2 3 4`
   and the right pins `8 7 6 5`, and draw a wire from each left pin. Take it to an empty sheet, and
   rotate it on the way. The screen leaves out U1_3, and drawing.svg has it half over U1_2, though
   those names are all that shows where the pins go. Should the export stagger or turn such names?
6. **A large chip can't be dragged one square, though there's room.** Give a 40-pin chip 20 straight
   wires from its right pins to labels 57 squares away, on an otherwise empty sheet. `m`, `j` and
   Enter is refused with "Its wires can't follow it there." It works with 18 such wires, and not with
   19. Is that limit acceptable?

I didn't try the known gap of another program's write in the instant before a save's rename.

## 2027-01-07, at 10c205b
**No bug found.** I read all the code, and ran the built program in a terminal, looking where the
last review didn't. No code has changed since then, so its six questions are still open.

### What I tried
- 120 runs of 1,200 random actions each, as a terminal's bytes, with pastes, editing keys, the
  warning list, emoji, lone accents and huge part numbers. Nothing panicked, and each drawing opened
  and exported. For the 80 with only stock symbols, I worked out the nets, loose pins and number of
  parts from schematic.json with a separate script, and the exports agreed.
- Each part on the pedal's first sheet, dragged to every square within four each way: as it is,
  turned once or twice, and flipped. Of 3,230 moves, 2,500 went through, and none left a stray wire
  end or label. No one-square drag, and no quarter turn or flip in place, was refused.
- Chips of 16 to 100 pins with a resistor on every pin. A drag of 30 steps took at most 2.2 seconds.
  Also 500 sheets, a value of 200,000 characters, and a wire from one edge of a sheet to the other.
- What different terminals send for arrows, function keys and Alt, and keys that arrive in pieces.
- Ctrl-Z, a second editor while the first is suspended, `fg`, a resize, and a terminal that stops
  taking output. A save and an export that fail at a limit on file size were both reported, and the
  old schematic.json was left whole.
- Folders with odd names, `.` and `..`, one project inside another, a file given as the folder,
  `--export` before the folder, no terminal, and a private schematic.json, which stays private.

### For the owner to decide
I saw each of these. An owner could have wanted them, but they could hurt a user. The worst is first.

1. **Alt and a letter closes a dialog, and what follows edits the drawing.** It's read as Esc and
   then that letter, which lets a quick Esc work, but README.md and NOTES.md don't say so. On the
   pedal's Q1, press `v` and then Alt-D, which deletes a word in a shell. Q1 is erased, with no
   message. Alt-F flips it. In a symbol's form, Alt-B and then typing GND loses the form, renumbers
   the parts and deletes the sheet. `u` undoes the edits, but doesn't bring back the form. Should Alt
   keys edit the text, or do nothing?
2. **One stray `D` deletes a full sheet, and quitting makes that final.** Open the pedal, and press
   `D` and `q`. Ten of its 16 parts are gone, and no copy is kept. With Caps Lock on, `d` does that,
   and the `u` that the message asks for says "There's nothing to redo." A Left arrow also does it if
   its bytes arrive 60 ms apart, as they might over a bad connection. Should `D` ask first?
3. **A shorted battery gets no warning.** On the pedal's second sheet, put a ground on BT1.+. The
   list has "GND: BT1.+ BT1.- …", and the top line says "No warnings", since only rails are compared.
   Should a battery count as a supply?
4. **Decimal values get an apostrophe in parts.csv.** The values 0.1, 0.047 and 4.7 are written as
   `'0.1`, `'0.047` and `'4.7`. That stops a spreadsheet from changing them, but the CSV library's
   page says that Excel, LibreOffice and Numbers show the mark. Should plain decimals go without it?
5. **`t` and Enter on a rail makes it a plain label.** Wire the rail +9V to a ground, and press `t`
   and Enter on the +9V, without changing its name. If that was the only +9V rail, the warning goes
   and the short stays. That's an easy way into the last review's first case. Should it stay a rail?
6. **Delete, pressed twice in the list of your symbols, erases a part.** The first deletes the symbol
   and closes the list, so the second erases what's under the cursor, with no message. `u` brings it
   back. Should the list stay open?

I didn't look at drawing.svg as a picture, since I had nothing to render it with. Nor did I try
files that the user may not read or write, or the known gap just before a save's rename.

## The owner's answers, 2027-01-07
A ticket settled cases 1 and 4 of the first review, and 1, 2, 3 and 5 of the second. README.md and
NOTES.md have the rules. The other cases are to stay as the program answers them.
