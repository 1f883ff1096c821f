#!/usr/bin/env python3
"""A device that forces its own colors, for high contrast, mustn't replace the design's."""

from support.chromium import launch
from support.theme_maker import Design, open_design, push_button, serve_site

# Every color that comes from a design is in a style attribute.
REPLACED = """[...document.querySelectorAll('[style]')].flatMap(element =>
    ['color', 'backgroundColor']
        .filter(name => element.style[name] && element.style[name] != getComputedStyle(element)[name])
        .map(name => element.style[name]))"""

# A bit of each slider's track, well to the right of its thumb.
TRACKS = """[...document.querySelectorAll('[type=range]')]
    .map(slider => slider.getBoundingClientRect())
    .map(box => ({ x: box.right - 12, y: box.y + box.height / 2, width: 2, height: 2, scale: 1 }))"""


def track_pictures(tab):
    return [tab.call("Page.captureScreenshot", clip=clip)["data"] for clip in tab.run(TRACKS)]


def main():
    problems = []
    with serve_site() as address, launch() as browser:
        with browser.new_tab() as tab:
            open_design(tab, address, Design())
            usual_tracks = track_pictures(tab)

        with browser.new_tab() as tab:
            tab.set_media({"forced-colors": "active"})
            open_design(tab, address, Design())
            if track_pictures(tab) != usual_tracks:
                problems.append("a slider's track is replaced")
            for panel in ["Ramps", "Colors", "Pairings"]:
                push_button(tab, panel)
                if replaced := tab.run(REPLACED):
                    problems.append(f"with {panel} showing, {len(replaced)} colors are replaced")

    if problems:
        raise SystemExit("\n".join(problems))
    print("Forced colors left every swatch and slider as it was.")


main()
