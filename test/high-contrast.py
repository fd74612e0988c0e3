#!/usr/bin/env python3
"""With forced colors, on white and on black, the page is as plain as usual."""
import json
import sys

sys.dont_write_bytecode = True
from chromium import open_tab


def save_game(tab, sea, water, hunts):
    """Each word is a hunt, with the numbers that are kept in it, and S for send."""
    steps = []
    for hunt in hunts.split():
        steps += [{"choose": "send" if letter == "S" else {"keep": int(letter)}} for letter in hunt] + ["swim_on"]
    saved = json.dumps({"sea": sea, "water": water, "steps": steps})
    tab.run(f"localStorage.setItem('game', {saved!r})")


def set_colors(tab, forced, scheme):
    features = {"forced-colors": forced, "prefers-color-scheme": scheme, "prefers-reduced-motion": "reduce"}
    tab.call("Emulation.setEmulatedMedia", features=[{"name": name, "value": it} for name, it in features.items()])
    assert tab.run(f"matchMedia('(forced-colors: {forced})').matches")


def expect_usual_picture(tab, selector):
    for scheme in ["light", "dark"]:
        set_colors(tab, "none", scheme)
        usual = tab.screenshot(selector)
        set_colors(tab, "active", scheme)
        assert tab.screenshot(selector) == usual, f"{selector} looks different in {scheme} forced colors"


with open_tab() as tab:
    tab.call("Emulation.setDeviceMetricsOverride", width=1280, height=900, deviceScaleFactor=1, mobile=False)
    set_colors(tab, "active", "light")
    tab.visit("/")
    save_game(tab, 9, "crossing", "6S 33 6S 33S S 44S 122 333 6S 333")
    tab.visit("/")
    assert tab.texts(".lit .question, .lit .rule b") == [
        "Are 4+ fish in reach?", "Is there a reef?", "Is the next roll safe?", "Keep the highest number"]
    assert [len(tab.texts(part)) for part in [".limb.lit", ".lit .dot:not(.odd)", ".lit .dot.odd"]] == [3, 3, 2]
    expect_usual_picture(tab, ".tree")

    tab.click(".pace button:last-child")
    tab.wait_for(".results .primary:enabled")
    assert tab.texts(".ranks [aria-current=true] b") == ["Wave maker"]
    expect_usual_picture(tab, ".ranks")
