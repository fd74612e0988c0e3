#!/usr/bin/env python3
"""The lit branch stands out. A page test can't see a style, so this measures what's painted."""
import sys

sys.dont_write_bytecode = True
from chromium import open_tab


def brightness(color):
    return sum(color) // 3


def border(rows):
    return max(brightness(color) for color in rows[len(rows) // 2][:3])


def inside(rows):
    return brightness(rows[-10][10])


def line(rows):
    return max(brightness(row[len(row) // 2]) for row in rows)


with open_tab() as tab:
    tab.resize(1280, 800)
    tab.set_media({})

    # This teaches two questions and three rules, and lights both questions and the last rule.
    tab.open_save({"sea": 15, "steps": [{"choose": {"keep": face}} for face in [4, 1, 3]]})
    lit_boxes, other_boxes, lit_limbs, other_limbs = [
        [tab.pixels(box) for box in tab.boxes(part)]
        for part in [".lit .box", ".node:not(.lit) .box", ".limb.lit path", ".limb:not(.lit) path"]
    ]

assert [len(lit_boxes), len(other_boxes), len(lit_limbs), len(other_limbs)] == [3, 2, 2, 2]
for name, measure, lit_parts, other_parts in [
    ("boxes' borders", border, lit_boxes, other_boxes),
    ("rule's background", inside, lit_boxes[-1:], other_boxes),
    ("limbs", line, lit_limbs, other_limbs),
]:
    lit, others = [measure(it) for it in lit_parts], [measure(it) for it in other_parts]
    assert min(lit) >= max(others) + 80, f"the lit {name} should be much brighter: {lit} against {others}"
