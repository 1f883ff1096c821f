#!/usr/bin/env python3
"""Puts the downloaded CSS in an empty page, and asks the browser which theme is in force."""

from support.chromium import launch
from support.theme_maker import (
    Design, colors_of, download, download_report, open_design, serve_site, use_stylesheet,
)

PAGES = {"light": "#fffff0", "dark": "#000080"}

# The device's preference, the data-theme on <html>, and the theme that has to be in force.
CASES = [
    ("light", None, "light"),
    ("light", "light", "light"),
    ("light", "dark", "dark"),
    ("light", "auto", "light"),
    ("dark", None, "dark"),
    ("dark", "light", "light"),
    ("dark", "dark", "dark"),
    ("dark", "auto", "dark"),
]

VARIABLES = """Object.fromEntries([...document.body.computedStyleMap()]
    .filter(([name]) => name.startsWith('--'))
    .map(([name, value]) => [name.slice(2), String(value).trim()]))"""


def check_case(tab, css, report, device, attribute, mode):
    use_stylesheet(tab, css, device, attribute)

    problem = f"on a {device} device, a data-theme of {attribute} doesn't get the {mode} theme's"
    variables = tab.run(VARIABLES)
    assert variables.get("page") == PAGES[mode], f"{problem} pinned page"
    assert variables == colors_of(report[mode]), f"{problem} colors"
    assert tab.run("getComputedStyle(document.body).colorScheme") == mode, f"{problem} color-scheme"


def main():
    design = Design(pins={(mode, "page"): color for mode, color in PAGES.items()})
    with serve_site() as address, launch() as browser:
        with browser.new_tab() as tab:
            open_design(tab, address, design)
            css = download(tab, "CSS")
            report = download_report(tab)

        with browser.new_tab() as tab:
            for case in CASES:
                check_case(tab, css, report, *case)

    print(f"The right theme was in force in all {len(CASES)} cases.")


main()
