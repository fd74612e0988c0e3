#!/usr/bin/env python3
"""The lit branch stands out. A page test can't see a style, so this looks at a screenshot."""
import json
import re
import struct
import subprocess
import zlib

# In sea 15, this teaches two questions and three rules, and lights both questions and the last rule.
PLAY = """
tab = open_sea(15); tab.set_reduced_motion(true); for face in [4, 1, 3] { keep(tab, face) };
tab.screenshot("lit-branch");
[".lit .box", ".node:not(.lit) .box", ".limb.lit path", ".limb:not(.lit) path"]
.map(part => tab.bounding_boxes(css(part)).map(it => [it.x, it.y, it.width, it.height].map(n => n.round())))
"""


def play():
    """Takes the screenshot, and returns where each part is in it."""
    run = subprocess.run(["stet", "eval", "site/src/app.tests"], input=PLAY.replace("\n", "") + "\n",
                         capture_output=True, text=True, timeout=300)
    found = re.search(r"=> (\[\[\[.*\]\]\])", run.stdout)
    assert found, run.stdout + run.stderr
    return json.loads(found[1])


def read_png(path):
    """Returns its rows, each with a red, a green and a blue byte for every pixel."""
    with open(path, "rb") as file:
        data = file.read()
    width, height, *form = struct.unpack(">IIBBBBB", data[16:29])
    assert form == [8, 2, 0, 0, 0], "expected 8-bit RGB that isn't interlaced"
    packed, at = b"", 8
    while at < len(data):
        size, kind = struct.unpack(">I4s", data[at:at + 8])
        if kind == b"IDAT":
            packed += data[at + 8:at + 8 + size]
        at += size + 12

    raw, stride = zlib.decompress(packed), 3 * width + 1
    rows, above = [], bytes(3 * width)
    for y in range(height):
        method, row = raw[y * stride], bytearray(raw[y * stride + 1:(y + 1) * stride])
        for i, up in enumerate(above):
            left, corner = (row[i - 3], above[i - 3]) if i >= 3 else (0, 0)
            paeth = method == 4 and min(left, up, corner, key=lambda it: abs(left + up - corner - it))
            row[i] = (row[i] + (0, left, up, (left + up) // 2, paeth)[method]) % 256
        rows.append(row)
        above = row
    return rows


lit_boxes, other_boxes, lit_limbs, other_limbs = play()
assert [len(lit_boxes), len(other_boxes), len(lit_limbs), len(other_limbs)] == [3, 2, 2, 2]
picture = read_png("tmp/screenshots/lit-branch.png")


def brightness(x, y):
    return sum(picture[y][3 * x:3 * x + 3]) // 3


def border(x, y, _width, height):
    return max(brightness(x + across, y + height // 2) for across in range(3))


def inside(x, y, _width, height):
    return brightness(x + 10, y + height - 10)


def line(x, y, width, height):
    return max(brightness(x + width // 2, y + down) for down in range(height))


for name, measure, lit_parts, other_parts in [
    ("boxes' borders", border, lit_boxes, other_boxes),
    ("rule's background", inside, lit_boxes[-1:], other_boxes),
    ("limbs", line, lit_limbs, other_limbs),
]:
    lit, others = [measure(*it) for it in lit_parts], [measure(*it) for it in other_parts]
    assert min(lit) >= max(others) + 80, f"the lit {name} should be much brighter: {lit} against {others}"
