#!/usr/bin/env python3
"""A device that forces its own colors, for high contrast, mustn't replace the design's."""

from support.chromium import launch
from support.theme_maker import Design, open_design, serve_site


def main():
    with serve_site() as address, launch() as browser, browser.new_tab() as tab:
        tab.set_media({"forced-colors": "active"})
        open_design(tab, address, Design())
        pine = tab.run("getComputedStyle(document.querySelector('[aria-label=Pine]')).backgroundColor")
        assert pine == "rgb(15, 118, 110)", f"Pine is drawn as {pine}"


main()
