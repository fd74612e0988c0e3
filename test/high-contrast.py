#!/usr/bin/env python3
"""With forced colors, on white and on black, the page is as plain as usual."""
import json
import sys

sys.dont_write_bytecode = True
from chromium import open_tab


def save_game(tab, sea, water, hunts):
    """Each word is a hunt, with the numbers that are kept in it, and S for send."""
    steps = []
    for hunt in hunts.split():
        steps += [{"choose": "send" if letter == "S" else {"keep": int(letter)}} for letter in hunt] + ["swim_on"]
    saved = json.dumps({"sea": sea, "water": water, "steps": steps})
    tab.run(f"localStorage.setItem('game', {saved!r})")


def set_colors(tab, forced, scheme):
    features = {"forced-colors": forced, "prefers-color-scheme": scheme, "prefers-reduced-motion": "reduce"}
    tab.call("Emulation.setEmulatedMedia", features=[{"name": name, "value": it} for name, it in features.items()])
    assert tab.run(f"matchMedia('(forced-colors: {forced})').matches")


def expect_usual_picture(tab, selector):
    for scheme in ["light", "dark"]:
        set_colors(tab, "none", scheme)
        usual = tab.screenshot(selector)
        set_colors(tab, "active", scheme)
        assert tab.screenshot(selector) == usual, f"{selector} looks different in {scheme} forced colors"


# What paints each element. A border counts only where the page asks for one, since Stet's look
# outlines buttons when colors are forced.
PAINTS = """[...document.querySelectorAll("html, body, main, main *")].flatMap(it => [null, "::before"].map(part => {
  const style = getComputedStyle(it, part), border = style.borderTopWidth == "0px" ? null : style.borderTopColor
  return [it.cloneNode().outerHTML, border,
          ["color", "backgroundColor", "backgroundImage", "boxShadow", "fill", "stroke"].map(name => style[name])]
}))"""


def expect_usual_paints(tab):
    for scheme in ["light", "dark"]:
        set_colors(tab, "none", scheme)
        usual = tab.run(PAINTS)
        set_colors(tab, "active", scheme)
        for (element, border, paints), (_, forced_border, forced) in zip(usual, tab.run(PAINTS), strict=True):
            assert forced == paints, f"in {scheme} forced colors, {element} has {forced} in place of {paints}"
            is_outlined = element.startswith("<button") and " box " not in element
            assert is_outlined or forced_border == border, f"in {scheme} forced colors, {element} has another border"


with open_tab() as tab:
    tab.call("Emulation.setDeviceMetricsOverride", width=1280, height=900, deviceScaleFactor=1, mobile=False)
    set_colors(tab, "active", "light")
    tab.visit("/?sea=3")
    expect_usual_paints(tab)
    tab.click(".dice button")
    expect_usual_paints(tab)

    save_game(tab, 9, "crossing", "6S 33 6S 33S S 44S 122 333 6S 333")
    tab.visit("/")
    assert tab.texts(".lit .question, .lit .rule b") == [
        "Are 4+ fish in reach?", "Is there a reef?", "Is the next roll safe?", "Keep the highest number"]
    assert [len(tab.texts(part)) for part in [".limb.lit", ".lit .dot:not(.odd)", ".lit .dot.odd"]] == [3, 3, 2]
    expect_usual_picture(tab, ".tree")
    tab.click(".pace [aria-pressed]")
    expect_usual_paints(tab)

    # The help, a look back, the waters, and the question that follows them.
    for opener in ["[aria-label='How to play']", ".lit .rule", "[aria-label='New game']"]:
        tab.click(opener)
        tab.wait_for("dialog")
        expect_usual_paints(tab)
        tab.click(".waters .reef" if "New game" in opener else "dialog footer button")
    tab.wait_for("[role=alertdialog]")
    expect_usual_paints(tab)
    tab.visit("/")

    tab.click(".pace button:last-child")
    tab.wait_for(".results .primary:enabled")
    assert tab.texts(".ranks [aria-current=true] b") == ["Wave maker"]
    expect_usual_picture(tab, ".ranks")
    expect_usual_paints(tab)
