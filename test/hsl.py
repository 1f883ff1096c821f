#!/usr/bin/env python3
"""Puts the CSS that's exported in HSL in an empty page, and expects the JSON's very colors."""

import itertools
import json
import random

from support.chromium import launch
from support.theme_maker import (
    Design, colors_of, download, download_report, open_design, push_button, serve_site, tower, use_stylesheet,
)

SURFACES = tower("card")
MODES = ["light", "dark"]

# Whole numbers would put a channel of these at or near halfway between two values.
HALFWAY = ["#1a1a1a", "#4d4d4d", "#b3b3b3", "#e6e6e6", "#ff2a00", "#ff2b00", "#cc4d33", "#be6c09"]
ROUND = [f"#{''.join(digits)}" for digits in itertools.product(["00", "40", "80", "bf", "ff"], repeat=3)]
EXTREME = ["#ff0001", "#fffffe", "#feffff", "#010000", "#040302", "#767676", "#777777"]

# Each name's color, as the browser works it out and as it paints it.
COLORS = """names => {
    const brush = document.createElement('canvas').getContext('2d', {willReadFrequently: true})
    const hex = levels => '#' + [...levels].map(level => (+level).toString(16).padStart(2, 0)).join('')
    return names.map(name => {
        document.body.style.color = `var(--${name})`
        const style = getComputedStyle(document.body)
        brush.fillStyle = style.getPropertyValue(`--${name}`)
        brush.fillRect(0, 0, 1, 1)
        return [hex(style.color.match(/[\\d.]+/g)), hex(brush.getImageData(0, 0, 1, 1).data.slice(0, 3))]
    })
}"""


def check_design(browser, address, design):
    """Returns the names that it exports."""
    with browser.new_tab() as tab:
        open_design(tab, address, design)
        report = download_report(tab)
        for label in ["Export", "CSS", "HSL", "Close export"]:
            push_button(tab, label)
        tab.wait_for("!document.querySelector('dialog[open]')")
        css = download(tab, "CSS")

    names = list(colors_of(report["light"]))
    assert css.count(": hsl(") == 3 * len(names)
    with browser.new_tab() as tab:
        for device, attribute, mode in [("light", "", "light"), ("light", "dark", "dark"), ("dark", "", "dark")]:
            use_stylesheet(tab, css, device, attribute)
            for name, found in zip(names, tab.run(f"({COLORS})({json.dumps(names)})"), strict=True):
                color = design.pins.get((mode, name), colors_of(report[mode])[name])
                assert found == [color, color], f"{name} in {mode} is {found}, and not {color}"
    return names


def main():
    rng = random.Random(1)
    with serve_site() as address, launch() as browser:
        names = check_design(browser, address, Design(surfaces=SURFACES))
        roles = list(itertools.product(MODES, names))
        others = [f"#{rng.randrange(1 << 24):06x}" for _ in roles]
        for colors in [HALFWAY + ROUND + EXTREME + others, others]:
            check_design(browser, address, Design(pins=dict(zip(roles, colors)), surfaces=SURFACES))

    print("Every color in HSL was exactly its hex color.")


main()
