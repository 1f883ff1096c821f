#!/usr/bin/env python3
"""Tabs through the whole page in both directions, and expects to see each control on the way."""

from support.chromium import launch
from support.theme_maker import Design, click, open_design, serve_site

# The choices stay at the top of the first, and the inspector covers the bottom of the second.
SIZES = [(1280, 720), (390, 800)]
SHIFT = 8

# This is more than the page has stops for Tab.
PRESSES = 150

# The focused control's name, if its middle is covered or outside the window.
HIDDEN_CONTROL = """(() => {
    const control = document.activeElement
    if (!control.matches('button, input, select, [role=img]')) return null
    const box = control.getBoundingClientRect()
    const onTop = document.elementFromPoint(box.x + box.width / 2, box.y + box.height / 2)
    return control.contains(onTop) ? null : control.ariaLabel ?? control.textContent
})()"""


def hidden_controls(tab):
    for modifiers in [0] * PRESSES + [SHIFT] * PRESSES:
        for kind in ["keyDown", "keyUp"]:
            key = {"key": "Tab", "windowsVirtualKeyCode": 9, "modifiers": modifiers}
            tab.call("Input.dispatchKeyEvent", type=kind, **key)
        if name := tab.run(HIDDEN_CONTROL):
            yield name


def main():
    problems = []
    with serve_site() as address, launch() as browser, browser.new_tab() as tab:
        open_design(tab, address, Design(pins={("dark", "link"): "#000000"}))
        click(tab, "In dark")  # This opens the inspector.
        for width, height in SIZES:
            tab.resize(width, height)
            for panel in ["Ramps", "Colors", "Pairings"]:
                click(tab, panel)
                if hidden := list(hidden_controls(tab)):
                    problems.append(f"{panel} at {width} hides {len(hidden)}, such as {hidden[0]}")

    if problems:
        raise SystemExit("\n".join(problems))
    print("The focused control was always in sight.")


main()
