#!/usr/bin/env python3
"""Copies a link in a browser that refuses the clipboard, and expects the page to show the link."""

import time

from support.chromium import launch
from support.theme_maker import Design, open_design, push_button, serve_site

REFUSE = "navigator.clipboard.writeText = async () => { throw new DOMException('', 'NotAllowedError') }"

# Other messages have gone by then.
READING_SECONDS = 12


def main():
    with serve_site() as address, launch() as browser, browser.new_tab() as tab:
        open_design(tab, address, Design())
        tab.run(REFUSE)
        for label in ["Pine", "Copy link"]:
            push_button(tab, label)

        message = f"This browser wouldn't copy the link, which is {address}#warmth=20&target=450&brand=0f766e"
        is_shown = f"document.body.innerText.includes({message!r})"
        tab.wait_for(is_shown)
        time.sleep(READING_SECONDS)
        assert tab.run(is_shown), "the link went away by itself"

    print("A link that couldn't be copied was shown, and stayed.")


main()
