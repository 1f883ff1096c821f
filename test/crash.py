#!/usr/bin/env python3
"""Kills Chromium while someone is designing, and expects all of their work when it's reopened."""

import tempfile

from support.chromium import launch
from support.crashes import ending_in_a_crash
from support.theme_maker import Design, download, open_design, push_button, serve_site


def main():
    with serve_site() as address, tempfile.TemporaryDirectory(ignore_cleanup_errors=True) as profile:
        with launch(profile) as browser:
            tab = browser.open_tab()
            open_design(tab, address, Design(warmth=-50))
            with ending_in_a_crash(tab):
                for label in ["Pine", "AAA", "Pin to gray 900", "In dark", "Pin to brand 200"]:
                    push_button(tab, label)
                exported = download(tab, "JSON")

        with launch(profile) as browser:
            tab = browser.open_tab()
            tab.call("Page.navigate", url=address)
            tab.wait_for("document.body?.textContent.includes('Clear pins (2)')")
            assert download(tab, "JSON") == exported, "the design came back changed"

    print("The whole design outlasted a crash.")


main()
