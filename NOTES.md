# Notes

## Open questions
None.

## Rules that must always hold
1. Wires that merely cross are never connected.
2. Two pins are connected exactly when a chain of wires, dots and matching labels leads from one to
   the other, on any sheet. The lit net, the warnings and the connection list all say the same.
3. A move keeps exactly the same pins and labels connected, tags or not, to whichever sheet, and
   whatever labels are already drawn, or is refused.
4. No two parts ever have the same name. A part's sections always share one name, symbol, value and
   lock, and none is there twice, even in a file that was edited by hand.
5. Naming and numbering never change what's wired to what. Automatic numbering never regroups
   sections, or changes a name that I've locked.
6. I'm warned of every loose pin, shorted battery, connected pin that's marked as unused, missing
   section, and part with something under it, and of any two differently named supplies on one net.
   No warning is false.
7. My drawing isn't lost: it opens again as I left it, and a file that can't be opened is left
   alone.
8. After I quit, my drawing is in the folder or I'm told that it isn't, and a version that the
   editor finds there is never destroyed. A write after a save's last look may still be lost.
9. The parts list counts each part once.
10. A move and its labels are one undo, and Esc leaves the drawing as it was.
11. No Alt key changes the drawing or closes a dialog.
12. No sheet with a part, a wire or a label on it is deleted without my yes.

## Other rules
- A wire is joined to any pin, label or wire's end that it touches, even in passing. Two pins at one
  point are joined too.
- A wire can't be drawn across another at a label, and a label can't be put on a crossing.
- No edit puts anything under a part's body. A wire that's being drawn stops there, and a part can't
  be put down on one.
- A file with something under a part still opens. Each part whose body covers a wire, a label, or
  another part's pin or body is drawn in red, and gets one warning, which leads to a covered square.
- A label's name, or a part's name and value as a pair, is never put next to another label or part
  and away from its own. Text that has no room is left off the screen, and the line below the sheet
  gives it when the cursor's there. The exported drawing always has it, over a wire if need be, and
  over other text as a last resort.
- The names of labels and pins are one word, and a to z become capitals. As a name is entered,
  characters that don't show are dropped, and an accented letter is the same however it was typed.
- A plain label joins a rail that has its name. A rail whose name ends in GND is drawn as a ground.
- A pin is loose if it reaches no other pin, even if it has a wire, a label or a rail, unless it's
  marked as unused. Where pins meet, they're marked, or unmarked, together.
- A marked pin that reaches another pin gets a warning, and keeps its mark and its net.
- The order of warnings is joined rails, shorted batteries, things under parts, marked pins, missing
  sections and loose pins. The top line speaks only of the first kind that there is.
- Rails are joined if two with different names are on one net, even 9V and +9V. A plain label that's
  GND or a voltage counts as one there, but is drawn, saved, listed and copied as a plain label.
- A shorted battery's warning leads to its + pin, and is given even if a pin is marked as unused.
- At a crossing, the cursor lights and erases the level wire. Erasing takes a label first, then a
  wire as far as its next corner or joint, and then a part, whose wires stay.
- A drag takes along the labels that are on the part's pins, and redraws up to two stretches of each
  of its wires. A pin may be put down on a wire that reaches no pin or label.
- A *tag* is one straight wire, of five squares or fewer, from a pin to a label, rail or ground,
  which no other wire, pin or label touches, except by merely crossing. A drag, rotation or flip
  takes all of the part's tags along, with their labels. Each keeps its length, and turns with it.
- If that would put something under a part or join a tag to anything new, even a wire that reaches
  nothing, or if the move would be refused for any other reason, it's tried again with all those
  labels staying, and their wires redrawn like any others.
- A drag is also refused if it would join or part two labels, or change a wire of another net.
- A move that ends on another sheet is a *transfer*, and one that ends on its own is a drag, however
  it got there. A wire that's being drawn can't leave its sheet.
- A transfer's labels are rails if they take the net's name and that's a rail's. Unnamed nets take
  their N$ numbers in the order of the part's pins, and two pins on one net share the name. Labels
  that are already drawn keep their names, even one such as R1_2.
- A transfer never leaves its tags behind to make room. A label that lands on one just like it
  becomes that one, so a part can go back where it was.
- A new part gets the lowest free number. Renumbering goes sheet by sheet, from left to right and
  then from the top, and skips locked names, which are underlined. It numbers a part by the first of
  its sections that it meets, and keeps the letters.
- Naming a part by hand locks it. That takes the name from an unlocked part that has it, and is
  refused if a locked one does.
- Each section is placed, moved, turned and erased by itself, and "Something is under" names it,
  even if what it covers is another section of its part. A part goes when its last section does.
- A missing section's warning leads to its part's first placed letter. Its pins are in no list.
- A part's pins are listed by section, from A, and then in the symbol's order: U1.2, U1.3, U1.1.
- The exported drawing has each number of a stock section beside that pin's lead. The screen has it
  only where there's room that's next to no other pin, once names and values have their places.
- A name such as U2B makes just that section U2's B, with U2's value and lock, and locks nothing. If
  U2B is placed, the two swap. Wires and unused marks stay put, and the pins take their new numbers.
- That's refused if U2 doesn't exist, has another symbol or has no such letter, if either section's
  body or pins would move as it's now turned, or if the swap is with another part that's locked. A
  section may leave a locked part. A part that has no sections has no letter, not even A.
- A file is refused if a part's sections differ in symbol, value or lock, or if one is there twice
  or isn't one of its symbol's.
- A symbol of your own is a box with named pins, or a box for each section. Changing or deleting it
  doesn't change the parts that are already placed, and once it's changed it's another symbol.
- A lone `|` among a side's pins starts the next section. An empty section, a pin's name that's used
  twice and more than 26 sections are refused. A pin that an older file calls `|` is still a pin,
  until that symbol is next changed.
- The line below the sheet leaves out a value that equals the symbol's title.
- The parts list groups parts whose symbol's title and value are exactly the same, so 10k and 10K
  get a row each.
- Going to a sheet that has the lit net puts the cursor on that net's label.
- While `D` is asking, `y` or `Y` deletes the sheet, as one undo. Any other key ends the question
  and does nothing else, but Ctrl-C also quits and Ctrl-Z also suspends. An Alt key or a paste
  leaves the question open. A redo of the deletion doesn't ask again.
- Two Escs that arrive together are Alt-Esc, which does nothing.
- An edit is saved within a second, at Ctrl-Z and at exit. If the last save fails, the schematic is
  printed instead, and the exit code is 1. Undo doesn't reach back past the start of the run.
- Every save looks at schematic.json first, and so do Ctrl-Z and exit, even with no new edit. If the
  file or its folder has gone, it's written again. If nothing has changed, nothing is written.
- A version whose bytes aren't those that the editor last read or wrote is renamed to
  schematic.other1.json, or the lowest free number. If that fails, or it isn't a file, it's left
  alone and the save fails. The screen names the latest kept file for the rest of the run, and
  standard error names them all at exit.
- Only one editor can have a folder open, unless the folder itself is deleted meanwhile.
- A sheet reaches a billion squares each way from its center.
