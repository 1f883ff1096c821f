#!/usr/bin/env python3
"""Checks the previews by the pixels that Chromium draws.

Each text and mark has to be in its exported color, on its surface's, with nothing over it. It has
to have a flag that can be read if those pixels are below the target, and no flag otherwise.
"""

import math
import random
from dataclasses import dataclass, field
from pathlib import Path

from support.chromium import launch
from support.theme_maker import (
    Design, colors_of, download_report, exported_names, open_design, own_names, serve_site, tower,
)

LOOK = (Path(__file__).parent / "support/look.js").read_text()
MODES = ["light", "dark"]

# At this many pixels to one, a letter's strokes have more solid pixels than any one blend has.
PIXEL_RATIO = 3


@dataclass
class Scene:
    title: str
    design: Design
    width: int = 1280
    media: dict = field(default_factory=dict)
    pressed: str = ""  # A selector for a part that's clicked, and then held down.


def channels(color):
    return bytes.fromhex(color[1:])


def luminance(color):
    parts = [value / 255 for value in channels(color)]
    red, green, blue = [
        part / 12.92 if part <= 0.04045 else ((part + 0.055) / 1.055) ** 2.4 for part in parts
    ]
    return 0.2126 * red + 0.7152 * green + 0.0722 * blue


def contrast(a, b):
    """WCAG's ratio in hundredths, rounded down. The slack keeps black on white from being 20.99."""
    darker, lighter = sorted([luminance(a), luminance(b)])
    return math.floor(100 * (lighter + 0.05) / (darker + 0.05) + 1e-9)


def is_blend(color, ink, paper):
    """Whether a letter's smoothed edge could have this color.

    Chromium's blending can round a channel off by two, and this judges one channel by another.
    """
    moves = [
        (end - start, value - start)
        for value, end, start in zip(channels(color), channels(ink), channels(paper))
    ]
    whole, moved = max(moves, key=lambda move: abs(move[0]))
    share = min(max(moved / whole, 0), 1) if whole else 0
    return all(abs(share * whole - moved) <= 4 for whole, moved in moves)


def writing_problems(writing, ink, paper):
    """`writing` has a list of colors for each line or icon, with the commonest first."""
    if not writing:
        yield "isn't drawn"
    for colors in writing:
        if set(colors[:2]) != {paper, ink}:
            yield f"is drawn in {colors[:2]}, and not in {ink} on {paper}"
        elif strays := [color for color in colors if not is_blend(color, ink, paper)]:
            yield f"has {strays[0]} among its {ink} on {paper}"


def part_problems(part, colors, target):
    ink, paper = colors[part["ink"]], colors[part["over"]]
    ratio, needed = contrast(ink, paper), target
    if "writing" in part:
        yield from writing_problems(part["writing"], ink, paper)
    else:
        expected, needed = {"line": ink, "outside": paper}, 300
        if part.get("inside"):
            expected["inside"] = colors[part["inside"]]
            ratio = min(ratio, contrast(ink, expected["inside"]))
        if not expected.items() <= part["mark"].items():
            yield f"is drawn as {part['mark']}, and not as {expected}"

    flag = part["flag"]
    if bool(flag) != (ratio < needed):
        yield f"has {ratio / 100} and needs {needed / 100}, but has {'a' if flag else 'no'} flag"
    elif flag:
        if flag["text"] != f"{ratio / 100:.2f}":
            yield f"has {ratio / 100}, but its flag says {flag['text']}"
        for problem in writing_problems(flag["writing"], "#ffffff", "#000000"):
            yield f"has a flag that {problem}"


def theme_problems(mode, design, theme, parts):
    colors = colors_of(theme)
    pinned = {color["name"]: color["hex"] for color in theme["colors"] if color["pinned"]}
    if pinned != {name: color for (its_mode, name), color in design.pins.items() if its_mode == mode}:
        yield "the exported pins aren't the design's"

    drawn = {(part["ink"], part[side]) for part in parts for side in ["over", "inside"] if part.get(side)}
    for ink, paper in drawn ^ {(row["color"], row["background"]) for row in theme["pairings"]}:
        yield f"{ink} on {paper} is in just one of the preview and the export"

    for part in parts:
        for problem in part_problems(part, colors, design.target):
            yield f"{part['ink']} on {part['over']} {problem}"


def click_and_hold(tab, selector):
    x, y = tab.middle(selector)
    for action in ["Moved", "Pressed", "Released", "Pressed"]:
        tab.mouse(action, x, y, button="left", clickCount=1)
    tab.wait_for(f"document.querySelector({selector!r}).matches('.selected:hover:active')")


def look_at(browser, address, scene):
    """Returns a scene's exported JSON, and what its previews' parts look like."""
    with browser.new_tab() as tab:
        tab.resize(scene.width, 800)
        tab.set_media(scene.media)
        open_design(tab, address, scene.design)
        report = download_report(tab)

        bottom = tab.box(".previews")["bottom"]
        tab.resize(scene.width, math.ceil(bottom), PIXEL_RATIO)
        if scene.pressed:
            click_and_hold(tab, scene.pressed)
        png = tab.call("Page.captureScreenshot", optimizeForSpeed=True)["data"]
        return report, tab.run(f"{LOOK} look('{png}')")


def scenes(names):
    rng = random.Random(1)

    def any_color():
        return f"#{rng.randrange(1 << 24):06x}"

    def random_design(target, pin_count):
        pins = {(mode, name): any_color() for mode in MODES for name in rng.sample(names, pin_count)}
        return Design(any_color(), rng.randint(-100, 100), target, pins)

    def all_pinned(target):
        return random_design(target, len(names))

    def failing_with(surfaces):
        pins = {(mode, name): any_color() for mode in MODES for name in own_names(surfaces)}
        return Design(target=2100, pins=pins, surfaces=surfaces)

    mixed = [
        ("banner", "page", "brand", "soft"),
        ("quote", "note", "gray", "soft"),
        ("note", "card", "amber", "soft"),
        ("tooltip", "card", "gray", "solid"),
        ("seasonal-offer", "sidebar", "green", "solid"),
    ]

    edges = ["button-edge", "field-edge", "focus-ring", "chart"]
    lost = {"light": "#eeeeee", "dark": "#222222"}
    lost_edges = Design(pins={(mode, name): lost[mode] for mode in MODES for name in edges})

    # On white, these grays have 4.54 and 4.47, and then 3.03 and 2.99.
    grays = {"text": "#767676", "muted-text": "#777777", "chart": "#949494", "field-edge": "#959595"}
    whites = dict.fromkeys(["page", "card", "field"], "#ffffff")
    borderline = Design(target=454, pins={("light", name): color for name, color in (grays | whites).items()})

    return [
        Scene("the first screen", Design()),
        Scene("a part under the pointer", Design(), pressed="[data-ink=pressed_button_text]"),
        Scene("on each side of the target", borderline),
        Scene("edges that fail round labels that pass", lost_edges),
        Scene("a few pins on a dark device", random_design(700, 5), media={"prefers-color-scheme": "dark"}),
        Scene("a few pins with forced colors", random_design(450, 5), 1680, {"forced-colors": "active"}),
        Scene("a different color for every role", all_pinned(300), 1024),
        Scene("everything failing on a tablet", all_pinned(2100), 768),
        Scene("everything failing on a phone", all_pinned(2100), 360),
        Scene("everything failing on a laptop", all_pinned(2100)),
        Scene("a surface on each kind of base", Design(surfaces=mixed)),
        Scene("two failing surfaces in the sidebar", failing_with(tower("sidebar", 2))),
        Scene("twelve failing surfaces in the sidebar", failing_with(tower("sidebar"))),
        Scene("twelve failing surfaces on a phone", failing_with(tower("card")), 360),
    ]


def main():
    problems, part_count, flag_count = [], 0, 0
    with serve_site() as address, launch() as browser:
        for scene in scenes(exported_names(browser, address, Design())):
            report, parts = look_at(browser, address, scene)
            part_count += len(parts)
            flag_count += sum(bool(part["flag"]) for part in parts)
            for mode in MODES:
                own = [part for part in parts if part["mode"] == mode]
                found = theme_problems(mode, scene.design, report[mode], own)
                problems += [f"{scene.title}, in {mode}: {problem}" for problem in found]

    if problems:
        raise SystemExit("\n".join(problems))
    print(f"All {part_count} texts and marks were drawn as exported, and {flag_count} were flagged.")


if __name__ == "__main__":
    main()
