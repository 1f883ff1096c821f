#!/usr/bin/env python3
"""Opens a link first thing after a crash, and expects to be asked before it replaces the work."""

import shutil
import tempfile

from support.chromium import launch, wait_until
from support.crashes import ending_in_a_crash, wait_for_recovery
from support.theme_maker import Design, link_of, open_design, push_button, reload, serve_site, type_in

SHARED = Design(brand="#c2256b", warmth=-50, target=700, pins={("dark", "card"): "#203040"})


def new_window(browser):
    tab = browser.open_tab()
    tab.resize(1400, 900)
    return tab


def work_and_crash(address, profile):
    """Returns a link to the work. Only the default design has reached localStorage's own file."""
    with launch(profile) as browser:
        tab = new_window(browser)
        tab.call("Page.navigate", url=address)
        for label in ["Sky", "Start over"]:
            push_button(tab, label)

        with ending_in_a_crash(tab):
            push_button(tab, "Pine")
            type_in(tab, "#inspector .code", "#003366")
            type_in(tab, "form input", "banner")
            work = link_of(tab)
            assert all(part in work for part in ["brand=0f766e", "light.sidebar=003366", "=banner."]), work
    return work


def opens_over_no_work(address, profile):
    """The crash leaves the link's own design in place, and then the default comes back."""
    with launch(profile) as browser:
        tab = new_window(browser)
        open_design(tab, address, SHARED)
        with ending_in_a_crash(tab, idle_seconds=3):
            push_button(tab, "Start over")

    with launch(profile) as browser:
        tab = new_window(browser)
        open_design(tab, address, SHARED)
        wait_for_recovery()
        wait_until(lambda: link_of(tab) == SHARED.link(), "the link's design")


def main():
    with serve_site() as address, tempfile.TemporaryDirectory(ignore_cleanup_errors=True) as folder:
        opens_over_no_work(address, f"{folder}/emptied")
        work = work_and_crash(address, f"{folder}/crashed")
        for answer, expected in [("Keep mine", work), ("Open it", SHARED.link())]:
            profile = shutil.copytree(f"{folder}/crashed", f"{folder}/{answer}", symlinks=True)
            with launch(profile) as browser:
                tab = new_window(browser)
                tab.call("Page.navigate", url=address + SHARED.link())
                tab.wait_for("document.querySelector('dialog[open]')?.textContent.includes('Open the shared design?')")
                push_button(tab, answer)
                tab.wait_for("!location.hash")
                assert link_of(tab) == expected, f"{answer} gave {link_of(tab)}"
                reload(tab)
                assert link_of(tab) == expected, f"{answer} and a reload gave {link_of(tab)}"

    print("After a crash, a link asked before it replaced the work.")


main()
