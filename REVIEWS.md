# Reviews

## 2027-01-06, at 73efffb
**No bug found.** I read all the code, and ran the built program in a terminal.

### What I tried
- 900 random drags, turns and moves between three sheets of the pedal, with a restart after each.
  About 740 changed the drawing, and none changed the exported nets or warnings.
- 36,000 random edits, with sections, a symbol of my own and labels called R1_2. Nothing panicked or
  ended up under a part, and each drawing exported the same once it was opened again. Other runs of
  moves were undone to the start, and redone.
- Moving an op amp with a feedback wire, a part at the sheet's edge, and chips of 8 to 100 pins.
  With 10,000 parts, a move took under a second.
- A file that's empty, cut short or doubled, or has a repeated key, a byte-order mark or CRLF. One
  that's replaced while it's open, a folder that's moved or deleted, and a second editor. A linked
  folder or file works, but a schematic.json that links out of its folder is refused, and left alone.
- A closed terminal, SIGTERM, Ctrl-C in a dialog, and a kill a second after an edit, with a dialog
  open or a key held down. The edit was saved each time. Screens from 1×1 to 1000×300.
- Values such as `=1+1`, `007`, `<b>&'`, `日本` and U+FFFF in the exports.

### For the owner to decide
README.md or NOTES.md allows each of these, but they could hurt a user. The worst is first.

1. **A supply that's a plain label can be shorted with no warning.** Put +9V on a wire with `t`, and
   a ground on the same wire, with no +9V rail anywhere. The connection list has "GND = +9V", but
   there's no warning of it. Should there be one when a rail's net has any other name?
2. **A misspelled rail with two pins on it gets no warning.** Put R1.1 and R2.1 on the rail 9V, and
   R3.1 and R4.1 on +9V. The first two have no supply. Should nearly equal names get a warning?
3. **The parts list can put different parts in one row.** Define Header with two pins and place it.
   Then change it to five pins, and place another. The only row is `2,Header,Header,U1 U2`. Should a
   changed symbol get its own row?
4. **After numbering, a move's labels name the wrong pin.** Wire R1.2 to R2.1, take R1 to sheet 2
   and press `N`. The list has "R1_2: R1.1 R2.2" and "unconnected: R1.2". The nets are right, but a
   reader could solder R1.2 there. Should such labels follow their part's name? That bears on the
   open question in NOTES.md too.
5. **A move's labels can be written over each other.** Define a chip with the left pins `1 2 3 4`
   and the right pins `8 7 6 5`, and draw a wire from each left pin. Take it to an empty sheet, and
   rotate it on the way. The screen leaves out U1_3, and drawing.svg has it half over U1_2, though
   those names are all that shows where the pins go. Should the export stagger or turn such names?
6. **A large chip can't be dragged one square, though there's room.** Give a 40-pin chip 20 straight
   wires from its right pins to labels 57 squares away, on an otherwise empty sheet. `m`, `j` and
   Enter is refused with "Its wires can't follow it there." It works with 18 such wires, and not with
   19. Is that limit acceptable?

I didn't try the known gap of another program's write in the instant before a save's rename.
