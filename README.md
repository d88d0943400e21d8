# Hobby Schematic Sketcher

Draws electronic schematics in the terminal. You place symbols and draw wires across several sheets,
and it works out which pins are really connected, lights up the net under the cursor, warns of loose
pins and joined supply rails, and numbers the parts.

```
                            R1      │         C2
                      ┌───╱╲╱╲╱─────●────────┤ ├──────●──────
                      │    2M2      │        100n     │
J1            C1      │           ┠─┘  Q1             │  D1
┃ ▽──────────┤ ├──────●───────────┨    2N3904         ▼  1N4148
┃            100n                 ┠▶┐                ─┬─
```

    stet release -o out/sketcher    # builds it
    cp -r examples/pedal my-pedal
    out/sketcher my-pedal           # opens that folder, or starts one if it's new
    out/sketcher my-pedal --export  # exports without opening the editor

Changes are saved as you go, in the folder's schematic.json. An export writes drawing.svg,
connections.txt and parts.csv beside it.

## Keys
| To | Press |
|-|-|
| Move the cursor | Arrows or `h` `j` `k` `l`, with Shift to go further |
| Add a part | `a`, a few letters of its title and Enter. Then Enter again puts it down |
| Draw a wire | `w`, move the cursor along its way, and Enter |
| Join two wires that cross, or part them | `.` |
| Put a label, a supply rail or a ground | `t`, `p`, `g` |
| Move, rotate, flip, copy or erase | `m`, `r`, `f`, `c`, `d` |
| Set a part's value, or its name | `v`, `n` |
| Lock or unlock a name, or number all the unlocked parts | `o`, `N` |
| List the warnings, or mark a pin as unused | `!`, `x` |
| Define symbols of your own | `s` |
| Add, retitle or delete a sheet | `+`, `T`, `D` |
| Go to another sheet, or show the others beside this one | Tab, Shift-Tab or `1` to `9`, `b` |
| Undo, redo, export, get help or quit | `u`, `U`, `e`, `?`, `q` |

A wire that ends on another is joined to it, and gets a dot. One that's drawn straight across isn't,
until you press `.` there. Labels with the same name are joined, on any sheet.

## What's proved
- **Nets.** Two things are put in one net exactly when a chain of wires and matching labels leads
  from one to the other. A wire counts only at its two ends, so a crossing joins nothing.
- **Crossings.** Wires are cut and merged after an edit, and that never puts a wire's end at a point
  that had no end, pin or label. That they still run where you drew them is only tested.
- **Names.** No two parts have the same prefix and number, even in a file that was edited by hand.
  Adding a part renames no other, and renumbering changes only the numbers of unlocked parts.
- **Warnings.** Every loose pin gets one, at least one of any two joined rails is named in one, and
  none is false.

**Dragging is checked on every move,** and so are rotating and flipping. That check is proved to
pass only if each pin is connected to exactly the same pins and labels as before. Otherwise the move
is refused. That ordinary moves go through is only tested.

## What's only tested
Where each symbol's pins lie, what each key does, the order of numbering, routing, the screen and
its lit net, undo, saving and the three exports. Nets, drags and loose pins are also compared with a
slow model that follows the drawn lines, saving is tried with kills and a failing disk, and the built
program edits and exports a schematic of 10,000 parts.
