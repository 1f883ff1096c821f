#!/usr/bin/env python3
"""Clicks round the largest designs, and expects no click to cost the page a second."""

import random

from support.chromium import launch
from support.theme_maker import Design, exported_names, open_design, push_button, serve_site, tower

SURFACES = tower("card")
TOP = SURFACES[-1][0]
PARTS = ["[data-surface=card]", "[data-ink=link]", f"[data-surface={TOP}]", f"[data-ink={TOP}_text]"]
BUTTONS = ["Sky", "Colors", "Pairings", f"Remove {SURFACES[0][0]}", "Undo", "Export", "HSL", "Markdown"]


def seconds_worked(tab):
    """This is the processor's time, so other work on the machine doesn't add to it."""
    metrics = tab.call("Performance.getMetrics")["metrics"]
    return next(metric["value"] for metric in metrics if metric["name"] == "TaskDuration")


def costs(tab):
    """Each click's cost, with that of any search for a better pin that it starts."""
    tab.call("Performance.enable", timeDomain="threadTicks")
    for target in PARTS + BUTTONS:
        start = seconds_worked(tab)
        if target in PARTS:
            tab.script_click(target)
        else:
            push_button(tab, target)
        tab.run("new Promise(done => setTimeout(done, 400))")
        tab.wait_for("!document.querySelector('.advice button:disabled')")
        yield seconds_worked(tab) - start, target


def main():
    rng, found = random.Random(1), []
    with serve_site() as address, launch() as browser:
        names = exported_names(browser, address, Design(surfaces=SURFACES))
        assert len(names) == 88

        # Roles that are free have to be fitted again for each pin that's tried.
        for target, pinned in [(700, names), (2100, names), (2100, ["card", "link", TOP])]:
            pins = {(mode, name): f"#{rng.randrange(1 << 24):06x}" for mode in ["light", "dark"] for name in pinned}
            with browser.new_tab() as tab:
                tab.resize(1280, 800)
                open_design(tab, address, Design(target=target, pins=pins, surfaces=SURFACES))
                found += costs(tab)

        # Colors that are nearly white have the most ways to be written in HSL.
        pins = {(mode, name): "#fffffe" for mode in ["light", "dark"] for name in names}
        with browser.new_tab() as tab:
            tab.resize(1280, 800)
            open_design(tab, address, Design(pins=pins, surfaces=SURFACES))
            found += costs(tab)

    seconds, target = max(found)
    verdict = f"The slowest click, on {target}, took {seconds:.2f} s."
    if seconds > 1:
        raise SystemExit(verdict)
    print(verdict)


main()
