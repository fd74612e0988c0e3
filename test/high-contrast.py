#!/usr/bin/env python3
"""With forced colors, on white and on black, the page is as plain as usual."""
import json
import sys
from pathlib import Path

sys.dont_write_bytecode = True
from chromium import open_tab


def set_colors(tab, forced, scheme):
    tab.set_media({"forced-colors": forced, "prefers-color-scheme": scheme})
    assert tab.run(f"matchMedia('(forced-colors: {forced})').matches")


def expect_usual_picture(tab, selector):
    for scheme in ["light", "dark"]:
        set_colors(tab, "none", scheme)
        usual = tab.screenshot(tab.box(selector))
        set_colors(tab, "active", scheme)
        assert tab.screenshot(tab.box(selector)) == usual, f"{selector} looks different in {scheme} forced colors"


# What paints each element. A border counts only where the page asks for one, since Stet's look
# outlines buttons when colors are forced.
PAINTS = """[...document.querySelectorAll("html, body, main, main *")].flatMap(it => [null, "::before"].map(part => {
  const style = getComputedStyle(it, part), border = style.borderTopWidth == "0px" ? null : style.borderTopColor
  return [it.cloneNode().outerHTML, border,
          ["color", "backgroundColor", "backgroundImage", "boxShadow", "fill", "stroke"].map(name => style[name])]
}))"""


def expect_usual_paints(tab):
    for scheme in ["light", "dark"]:
        set_colors(tab, "none", scheme)
        usual = tab.run(PAINTS)
        set_colors(tab, "active", scheme)
        for (element, border, paints), (_, forced_border, forced) in zip(usual, tab.run(PAINTS), strict=True):
            assert forced == paints, f"in {scheme} forced colors, {element} has {forced} in place of {paints}"
            is_outlined = element.startswith("<button") and " box " not in element
            assert is_outlined or forced_border == border, f"in {scheme} forced colors, {element} has another border"


with open_tab() as tab:
    tab.resize(1280, 900)
    set_colors(tab, "active", "light")
    tab.visit("/?sea=3")
    expect_usual_paints(tab)
    tab.click(".dice button")
    expect_usual_paints(tab)

    # This is the page tests' misled_in_hunt_7(), as the browser saves it.
    tab.open_save(json.loads(Path(__file__).with_name("misled-in-hunt-7.json").read_text()))
    assert tab.texts(".lit .question, .lit .rule b") == [
        "Are 4+ fish in reach?", "Is there a reef?", "Is the next roll safe?", "Keep the highest number"]
    assert [len(tab.texts(part)) for part in [".limb.lit", ".lit .dot:not(.odd)", ".lit .dot.odd"]] == [3, 3, 2]
    expect_usual_picture(tab, ".tree")
    tab.click(".pace [aria-pressed]")
    expect_usual_paints(tab)

    # The help, a look back, the waters, and the question that follows them.
    for opener in ["[aria-label='How to play']", ".lit .rule", "[aria-label='New game']"]:
        tab.click(opener)
        tab.wait_for("dialog")
        expect_usual_paints(tab)
        tab.click(".waters .reef" if "New game" in opener else "dialog footer button")
    tab.wait_for("[role=alertdialog]")
    expect_usual_paints(tab)
    tab.visit("/")

    tab.click(".pace button:last-child")
    tab.wait_for(".results .primary:enabled")
    assert tab.texts(".ranks [aria-current=true] b") == ["Wave maker"]
    expect_usual_picture(tab, ".ranks")
    expect_usual_paints(tab)
