#!/usr/bin/env python3
"""Edits and exports a schematic of 10,000 parts, sections or batteries with the built program, $PROGRAM."""
import csv
import fcntl
import json
import os
import pty
import struct
import subprocess
import termios
import time
from xml.etree import ElementTree

SHEETS, ROWS, COLUMNS = 4, 50, 50
PART_COUNT = SHEETS * ROWS * COLUMNS

# Each row is a chain of resistors from +9V to GND, and upright wires cross every link.
parts, wires, labels = [], [], []
for sheet in range(1, SHEETS + 1):
    def point(x, y):
        return {"sheet": sheet, "x": x, "y": y}

    for column in range(COLUMNS):
        x = 10 * column + 5
        wires.append({"from": point(x, -3), "to": point(x, 6 * ROWS)})
    for y in range(0, 6 * ROWS, 6):
        labels.append({"at": point(-2, y), "name": "+9V", "is_rail": True})
        labels.append({"at": point(10 * COLUMNS - 2, y), "name": "GND", "is_rail": True})
        for x in range(0, 10 * COLUMNS, 10):
            name = f"R{len(parts) + 1}"
            parts.append({"name": name, "symbol": {"stock": "resistor"}, "value": "1k", "at": point(x, y)})
            wires.append({"from": point(x + 2, y), "to": point(x + 8, y)})

os.mkdir("large")
with open("large/schematic.json", "w") as file:
    sheets = [{"id": id, "title": "Ladder"} for id in range(1, SHEETS + 1)]
    json.dump({"sheets": sheets, "own_symbols": [], "parts": parts, "wires": wires, "labels": labels}, file)


def export():
    """Returns the nets, each as a set of pins."""
    result = subprocess.run([os.environ["PROGRAM"], "large", "--export"], capture_output=True, check=True)
    assert result.stderr == b"", result.stderr
    with open("large/connections.txt") as file:
        return {frozenset(line.split()[1:]) for line in file}


def edit(keys):
    keyboard, terminal = pty.openpty()
    fcntl.ioctl(terminal, termios.TIOCSWINSZ, struct.pack("4H", 50, 160, 0, 0))
    program = subprocess.Popen([os.environ["PROGRAM"], "large"], stdin=terminal, stdout=terminal)
    os.close(terminal)
    screen = b""
    while b"quit" not in screen:
        screen += os.read(keyboard, 4096)

    started = time.monotonic()
    os.write(keyboard, keys + b"q")
    try:
        while os.read(keyboard, 4096):
            pass
    except OSError:
        pass  # On Linux, this is how a read says that the program has closed the terminal.

    assert program.wait() == 0
    print(f"{len(keys)} keys took {time.monotonic() - started:.1f} s")
    with open("large/schematic.json") as file:
        return json.load(file)["parts"]


nets = export()
assert len(nets) == 2 + SHEETS * ROWS * (COLUMNS - 1), len(nets)
with open("large/parts.csv", encoding="utf-8-sig") as file:
    assert [row[:3] for row in csv.reader(file)][1:] == [[str(PART_COUNT), "Resistor", "1k"]]
texts = ElementTree.parse("large/drawing.svg").findall("{*}text")
assert len(texts) == 2 * PART_COUNT + len(labels) + SHEETS

# The cursor starts in the middle of the first sheet, at 248,148. Drag the part at 250,150.
moved = [part["at"] for part in edit(b"lljjmjl\r") if part["at"]["x"] % 10 != 0]
assert moved == [{"sheet": 1, "x": 251, "y": 151}], moved
assert export() == nets

# Take it to the second sheet, between two rows.
moved = [part["at"] for part in edit(b"llljjjm2llk\r") if part["at"]["y"] % 6 != 0]
assert moved == [{"sheet": 2, "x": 250, "y": 147}], moved
assert export() == nets

assert len({part["name"] for part in edit(b"N")}) == PART_COUNT

# Now they're 10,000 sections. Each quad op amp has a gate on every sheet, and lacks its supply.
CHIP_COUNT = ROWS * COLUMNS
for index, part in enumerate(parts):
    name, letter = f"U{CHIP_COUNT - index % CHIP_COUNT}", "ABCD"[index // CHIP_COUNT]
    part.update(name=name, section=letter, symbol={"stock": "quad_op_amp"}, value="TL074")
with open("large/schematic.json", "w") as file:
    json.dump({"sheets": sheets, "own_symbols": [], "parts": parts, "wires": wires, "labels": labels}, file)

# Number them, make the A at 250,150 U1's B, and put U1's supply down between two rows.
edited = edit(b"Nlljjn\x15U1B\rcjjjlll\r")
by_place = {tuple(part["at"].values()): part["name"] + part["section"] for part in edited}
assert [by_place[at] for at in [(1, 250, 150), (2, 0, 0), (1, 253, 153)]] == ["U1B", "U1276A", "U1E"]

result = subprocess.run([os.environ["PROGRAM"], "large", "--export"], capture_output=True, check=True)
assert result.stderr.count(b"isn't placed") == CHIP_COUNT - 1
with open("large/parts.csv", encoding="utf-8-sig") as file:
    assert [row[:3] for row in csv.reader(file)][1:] == [[str(CHIP_COUNT), "Quad op amp", "TL074"]]
texts = ElementTree.parse("large/drawing.svg").findall("{*}text")
assert sum(text.text.isdigit() for text in texts) == 3 * PART_COUNT + 2

# Now they're 10,000 batteries, with a plain GND on each - pin. That shorts all but the first of a row.
for index, part in enumerate(parts):
    del part["section"]
    part.update(name=f"BT{index + 1}", symbol={"stock": "battery"}, value="9V")
    at = part["at"]
    labels.append({"at": {**at, "x": at["x"] + 2}, "name": "GND"})
with open("large/schematic.json", "w") as file:
    json.dump({"sheets": sheets, "own_symbols": [], "parts": parts, "wires": wires, "labels": labels}, file)

result = subprocess.run([os.environ["PROGRAM"], "large", "--export"], capture_output=True, check=True)
assert result.stderr.count(b"is shorted") == PART_COUNT - SHEETS * ROWS

# Neither Alt-D nor Alt-Y deletes anything, and D takes a sheet only at the second asking.
assert len(edit(b"lljj\x1bdD\x1bynDy")) == PART_COUNT - ROWS * COLUMNS
