# Notes

## Open questions
None.

## Rules that must always hold
1. Wires that merely cross are never connected.
2. Two pins are connected exactly when a chain of wires, dots and matching labels leads from one to
   the other, on any sheet. The lit net, the warnings and the connection list all say the same.
3. A move keeps exactly the same pins and labels connected, tags or not, to whichever sheet, and
   whatever labels are already drawn, or is refused.
4. No two parts ever have the same name. A part's sections always share one name, symbol, value and
   lock, and none is there twice, even in a file that was edited by hand.
5. Naming and numbering never change what's wired to what. Automatic numbering never regroups
   sections, or changes a name that I've locked.
6. I'm warned of every loose pin, shorted battery, connected pin that's marked as unused, missing
   section, and part with something under it, and of any two differently named supplies on one net.
   No warning is false.
7. My drawing isn't lost: it opens again as I left it, and a file that can't be opened is left
   alone.
8. After I quit, my drawing is in the folder or I'm told that it isn't, and a version that the
   editor finds there is never destroyed. A write after a save's last look may still be lost.
9. The parts list counts each part once.
10. A move and its labels are one undo, and Esc leaves the drawing as it was.
11. No Alt key changes the drawing or closes a dialog.
12. No sheet with a part, a wire or a label on it is deleted without my yes.

## Other rules
README.md gives the main ones. These are the rest.

### Wires and labels
- Two pins at one point are joined.
- A wire can't be drawn across another at a label, and a label can't be put on a crossing.
- A wire that's being drawn stops at a part's body, and can't leave its sheet. A part can't be put
  down on a wire, a label or another part.
- At a crossing, the cursor lights and erases the level wire. Erasing takes a label first, then a
  wire as far as its next corner or joint, and then a section, whose wires stay.
- The names of labels and pins are one word, and a to z become capitals. As a name is entered,
  characters that don't show are dropped, and an accented letter is the same however it was typed.
- A rail whose name ends in GND is drawn as a ground. `t` on a rail makes it a plain label.

### Warnings
- Their order is joined rails, shorted batteries, things under parts, marked pins, missing sections
  and loose pins. The top line speaks only of the first kind that there is.
- Where pins meet, they're marked as unused, or unmarked, together. A marked pin that's connected
  keeps its mark and its net.
- A shorted battery's warning leads to its + pin, and is given even if a pin is marked as unused.
- A file with something under a part still opens. Each section whose body covers a wire, a label, or
  another section's pin or body, even of its own part, is drawn in red. It gets one warning, which
  names it and leads to a covered square.
- A missing section's warning leads to its part's first placed letter. Its pins are in no list.

### Moves
A move that ends on its own sheet is a *drag*, and one that ends on another is a *transfer*.

- A drag takes along the labels that are on the part's pins, and redraws up to two stretches of each
  of its wires. A pin may be put down on a wire that reaches no pin or label.
- Besides rule 3, a drag is refused if it would put something under a part or change a wire of
  another net, or if no way is found for its wires, which can happen to a large chip even where
  there's room. First, though, it's tried again with its tags' labels staying behind. They also stay
  if a tag would touch anything new, even a wire that reaches nothing.
- A transfer never leaves its tags behind to make room. A label that lands on one just like it
  becomes that one, so a part can go back where it was.
- A transfer's labels are rails if they take the net's name and that's a rail's. Unnamed nets take
  their N$ numbers in the order of the part's pins, and two pins on one net share the name.

### Names and sections
- A new part gets the lowest free number. Renumbering goes sheet by sheet, from left to right and
  then from the top, and skips locked names, which are underlined. It numbers a part by the first of
  its sections that it meets, and keeps the letters.
- Naming a whole part by hand locks it. That takes the name from an unlocked part that has it, and
  is refused if a locked one does.
- A section that's named U2B takes U2's value and lock, and locks nothing. It may leave a locked
  part. The name is refused if U2 doesn't exist, has another symbol or has no such letter, if either
  section's body or pins would move, or if the swap is with another part that's locked. A part that
  has no sections has no letter, not even A.
- Each section is moved, turned and erased by itself. A part goes when its last section does.

### Symbols of your own
- One is a box with named pins, or a box for each section. Changing or deleting it doesn't change
  the parts that are already placed, and once it's changed it's another symbol.
- An empty section, a pin's name that's used twice and more than 26 sections are refused. A pin that
  an older file calls `|` is still a pin, until that symbol is next changed.
- Deleting one closes the list of them, so a second Delete erases what's under the cursor.

### The screen and the exports
- A label's name, or a part's name and value as a pair, is never put next to another label or part
  and away from its own. Text that has no room is left off the screen, and the line below the sheet
  gives it when the cursor's there. The exported drawing always has it, over a wire if need be, and
  over other text as a last resort.
- The exported drawing has each number of a stock section beside that pin's lead. The screen has it
  only where there's room that's next to no other pin, once names and values have their places.
- The line below the sheet leaves out a value that equals the symbol's title.
- Going to a sheet that has the lit net puts the cursor on that net's label.
- Two Escs that arrive together are Alt-Esc, which does nothing.
- A part's pins are listed by section, from A, and then in the symbol's order: U1.2, U1.3, U1.1.
- The parts list groups parts whose symbol's title and value are exactly the same. So 10k and 10K
  get a row each, and a changed symbol shares its old self's row. A value that a spreadsheet might
  change, such as 4.7 or =1+1, is written with an apostrophe before it.

### Saving
- An edit is saved within a second, at Ctrl-Z and at exit. If nothing has changed, nothing is
  written. If the last save fails, the schematic is printed instead, and the exit code is 1.
- Undo doesn't reach back past the start of the run.
- A file is refused if a part's sections break rule 4 or aren't its symbol's, or if it's a link that
  leads out of its folder.
- Only one editor can have a folder open, unless the folder itself is deleted meanwhile.
- A sheet reaches a billion squares each way from its center.
