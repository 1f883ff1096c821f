#!/usr/bin/env python3
"""Takes the focus through the whole page and back, and expects to see each control on the way."""

from support.chromium import launch
from support.theme_maker import Design, open_design, push_button, serve_site, tower

# The choices stay at the top of the first, and the inspector covers the bottom of the second.
SIZES = [(1280, 720), (390, 800)]

# This calls focus(), which scrolls as Tab does. A thousand real presses would take over a minute.
HIDDEN_CONTROLS = """(() => {
    const controls = [...document.querySelectorAll('button, input, select, [role=img]')]
        .filter(control => control.tabIndex >= 0 && !control.disabled && control.checkVisibility())
    if (controls.length < 100) throw Error(`only ${controls.length} controls were found`)

    return [...controls, ...controls.toReversed()].flatMap(control => {
        control.focus()
        const box = control.getBoundingClientRect()
        const onTop = document.elementFromPoint(box.x + box.width / 2, box.y + box.height / 2)
        return control.contains(onTop) ? [] : [control.ariaLabel ?? control.textContent]
    })
})()"""


def main():
    problems = []
    with serve_site() as address, launch() as browser, browser.new_tab() as tab:
        open_design(tab, address, Design(pins={("dark", "link"): "#000000"}, surfaces=tower("card", 2)))
        push_button(tab, "In dark")  # This opens the inspector.
        for width, height in SIZES:
            tab.resize(width, height)
            for panel in ["Ramps", "Colors", "Pairings"]:
                push_button(tab, panel)
                if hidden := tab.run(HIDDEN_CONTROLS):
                    problems.append(f"{panel} at {width} hides {len(hidden)}, such as {hidden[0]}")

    if problems:
        raise SystemExit("\n".join(problems))
    print("The focused control was always in sight.")


main()
