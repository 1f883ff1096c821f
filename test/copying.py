#!/usr/bin/env python3
"""Selects parts of the exports with the mouse, and expects to copy just what's in the files."""

import random
import re

from support.chromium import launch
from support.theme_maker import Design, download, open_design, push_button, serve_site, tower

HELD = {"button": "left", "buttons": 1}

# Where the selection starts and ends, each as a line's number and the text before it on that line.
ENDS = """(() => {
    const range = getSelection().getRangeAt(0)
    return [[range.startContainer, range.startOffset], [range.endContainer, range.endOffset]].map(([node, offset]) => {
        const line = (node instanceof Element ? node : node.parentElement).closest('[data-line]')
        const before = new Range()
        before.setStart(line, 0)
        before.setEnd(node, offset)
        return [+line.dataset.line, before.toString()]
    })
})()"""


def draw(tab):
    tab.run("new Promise(done => requestAnimationFrame(() => requestAnimationFrame(done)))")


def prepare(tab, address, surfaces):
    permissions = ["clipboardReadWrite", "clipboardSanitizedWrite"]
    tab.browser.call("Browser.grantPermissions", permissions=permissions, **tab.context)
    tab.resize(1400, 900)
    open_design(tab, address, Design(surfaces=surfaces))


def show(tab, title):
    """Opens the dialog at a format, and returns that file."""
    text = download(tab, title)
    push_button(tab, "Export")
    tab.wait_for("document.querySelector('dialog[open] pre') && !document.getAnimations().length")
    return text


def drag(tab, start, end, notches=0):
    """Drags between two points of the text's box. The wheel turns while the mouse is still at the end."""
    box = tab.box("dialog pre")
    (x, y), (to_x, to_y) = [(box["x"] + x, box["y"] + y) for x, y in [start, end]]
    # Chromium selects nothing from a press on the very edge between two lines.
    line = tab.run(f"document.elementFromPoint({x}, {y}).closest('[data-line]').getBoundingClientRect().toJSON()")
    y = (max(line["top"], box["top"]) + line["bottom"]) / 2
    tab.run("getSelection().removeAllRanges()")
    tab.mouse("Pressed", x, y, clickCount=1, **HELD)
    for share in [0.1, 0.5, 1]:
        tab.mouse("Moved", x + (to_x - x) * share, y + (to_y - y) * share, **HELD)
    for _ in range(abs(notches)):
        tab.mouse("Wheel", to_x, to_y, deltaX=0, deltaY=120 if notches > 0 else -120, **HELD)
        draw(tab)
    tab.mouse("Moved", to_x + 3, to_y + 3, **HELD)
    tab.mouse("Released", to_x + 3, to_y + 3, button="left", clickCount=1)
    draw(tab)


def copied(tab):
    tab.run("navigator.clipboard.writeText('')")
    tab.press_with_ctrl("c")
    return tab.run("navigator.clipboard.readText()")


def expect_selection_is_copied(tab, text):
    line_starts = [0] + [newline.end() for newline in re.finditer("\n", text)]
    start, end = [line_starts[number - 1] + len(before) for number, before in tab.run(ENDS)]
    found = copied(tab)
    strays = set(found.splitlines()) - set(text[start:end].splitlines())
    assert found == text[start:end], f"the copy isn't the selection, and has {strays}"
    return found


def try_selections(tab, text, rng):
    """However a selection is made, its copy is one stretch of the file."""
    box = tab.box("dialog pre")

    def anywhere():
        return rng.uniform(5, 500), rng.uniform(15, box["height"] - 30)

    drag(tab, (52, 18), (200, 318), notches=25)
    assert expect_selection_is_copied(tab, text).count("\n") > 100
    for notches in [-rng.randint(1, 20), 0, rng.randint(1, 20)]:
        drag(tab, anywhere(), anywhere(), notches)
        expect_selection_is_copied(tab, text)

    # These overshoot onto the file's name, the buttons, the heading and the page below.
    for y in [-20, -70, -120, box["height"] + 100]:
        drag(tab, (100, 200), (20, y))
        found = copied(tab)
        assert found and found in text, f"{found[:40]!r}… isn't in the file"

    tab.press_with_ctrl("a")
    assert copied(tab) == text, "selecting all didn't copy the file"


def main():
    rng = random.Random(1)
    with serve_site() as address, launch() as browser:
        for title, surfaces in [("JSON", []), ("CSS", tower("page", 6))]:
            with browser.new_tab() as tab:
                prepare(tab, address, surfaces)
                text = show(tab, title)
                drag(tab, (52, 18), (200, 318), notches=25)
                assert expect_selection_is_copied(tab, text).count("\n") > 100

        with browser.new_tab() as tab:
            prepare(tab, address, tower("card"))
            for notation, titles in [("Hex", ["JSON", "Markdown", "CSS"]), ("HSL", ["Markdown", "CSS"])]:
                for label in ["Export", notation]:
                    push_button(tab, label)
                for title in titles:
                    try_selections(tab, show(tab, title), rng)

    print("Every selection was copied just as it is in the file.")


main()
