# Notes

## Open questions
- **Does a version count as found if it arrives after a save's last look at the file?** No. That
  look comes just before the new file takes its place, typically by less than a millisecond. A write
  by another program in between is never seen, and is lost.

## Rules that must always hold
1. Wires that merely cross are never connected.
2. Two pins are connected exactly when a chain of wires, dots and matching labels leads from one to
   the other, on any sheet. The lit net, the warnings and the connection list all say the same.
3. A move keeps exactly the same pins and labels connected, tags or not, or is refused.
4. No two parts ever have the same name.
5. Automatic numbering never changes a name that I've locked.
6. I'm warned of every loose pin, joined rail, connected pin that's marked as unused, and part with
   something under it. No warning is false.
7. My drawing isn't lost: it opens again as I left it, and a file that can't be opened is left
   alone.
8. After I quit, my drawing is in the folder or I'm told that it isn't, and a version that the
   editor finds there is never destroyed.

## Other rules
- A wire is joined to any pin, label or wire's end that it touches, even in passing. Two pins at one
  point are joined too.
- A wire can't be drawn across another at a label, and a label can't be put on a crossing.
- No edit puts anything under a part's body. A wire that's being drawn stops there, and a part can't
  be put down on one.
- A file with something under a part still opens. Each part whose body covers a wire, a label, or
  another part's pin or body is drawn in red, and gets one warning, which leads to a covered square.
- A label's name, or a part's name and value as a pair, is never put next to another label or part
  and away from its own. Text that has no room is left off the screen, and the line below the sheet
  gives it when the cursor's there. The exported drawing always has it, over a wire if need be, and
  over other text as a last resort.
- The names of labels and pins are one word, and a to z become capitals. As a name is entered,
  characters that don't show are dropped, and an accented letter is the same however it was typed.
- A plain label joins a rail that has its name. A rail whose name ends in GND is drawn as a ground.
- A pin is loose if it reaches no other pin, even if it has a wire, a label or a rail, unless it's
  marked as unused. Where pins meet, they're marked, or unmarked, together.
- A marked pin that reaches another pin gets a warning, and keeps its mark and its net.
- The order of warnings is joined rails, things under parts, marked pins and loose pins. The top
  line speaks only of the first kind that there is.
- Rails are joined if two with different names are on one net.
- At a crossing, the cursor lights and erases the level wire. Erasing takes a label first, then a
  wire as far as its next corner or joint, and then a part, whose wires stay.
- A drag takes along the labels that are on the part's pins, and redraws up to two stretches of each
  of its wires. A pin may be put down on a wire that reaches no pin or label.
- A *tag* is one straight wire, of five squares or fewer, from a pin to a label, rail or ground,
  which no other wire, pin or label touches, except by merely crossing. A drag, rotation or flip
  takes all of the part's tags along, with their labels. Each keeps its length, and turns with it.
- If that would put something under a part or join a tag to anything new, even a wire that reaches
  nothing, or if the move would be refused for any other reason, it's tried again with all those
  labels staying, and their wires redrawn like any others.
- A drag is also refused if it would join or part two labels, or change a wire of another net.
- A new part gets the lowest free number. Renumbering goes sheet by sheet, from left to right and
  then from the top, and skips locked names, which are underlined.
- Naming a part by hand locks it. That takes the name from an unlocked part that has it, and is
  refused if a locked one does.
- A symbol of your own is a box with named pins. Changing or deleting it doesn't change the parts
  that are already placed.
- The parts list groups parts whose symbol's title and value are exactly the same, so 10k and 10K
  get a row each.
- Going to a sheet that has the lit net puts the cursor on that net's label.
- An edit is saved within a second, at Ctrl-Z and at exit. If the last save fails, the schematic is
  printed instead, and the exit code is 1. Undo doesn't reach back past the start of the run.
- Every save looks at schematic.json first, and so do Ctrl-Z and exit, even with no new edit. If the
  file or its folder has gone, it's written again. If nothing has changed, nothing is written.
- A version whose bytes aren't those that the editor last read or wrote is renamed to
  schematic.other1.json, or the lowest free number. If that fails, or it isn't a file, it's left
  alone and the save fails. The screen names the latest kept file for the rest of the run, and
  standard error names them all at exit.
- Only one editor can have a folder open, unless the folder itself is deleted meanwhile.
- A sheet reaches a billion squares each way from its center.
