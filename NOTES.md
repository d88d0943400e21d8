# Notes

## Open questions
SPEC.md leaves these open. Each says what the program does until the owner decides.

- **Does a wire that ends on another need a dot placed by hand?** No. Whatever ends on a wire is
  joined to it, and the dot appears by itself. Only a crossing needs one placed.
- **Is a pin loose if it goes to a supply rail and nothing else?** No, since the supply may be off
  the page. So a misspelled rail gets no warning.

## Rules that must always hold
1. Wires that merely cross are never connected.
2. Two pins are connected exactly when a chain of wires, dots and matching labels leads from one to
   the other, on any sheet. The lit net, the warnings and the connection list all say the same.
3. Dragging a part keeps exactly the same pins connected, or the move is refused.
4. No two parts ever have the same name.
5. Automatic numbering never changes a name that I've locked.
6. I'm warned of every loose pin, and of every two supply rails that are joined.
7. My drawing isn't lost: it opens again as I left it, and a file that can't be read is left alone.
