#!/usr/bin/env python3
"""Uses Chromium's own color picker, and expects the design to change only if a color is chosen."""

from support.chromium import launch, wait_until
from support.theme_maker import Design, click, open_design, serve_site

ROLE_PICKER = "#inspector [type=color]"


class Picker:
    """Opens a picker."""

    def __init__(self, tab, selector=ROLE_PICKER):
        self.tab, self.input = tab, f"document.querySelector({selector!r})"
        self.first_color = self.color()
        tab.click(selector)
        wait_until(self.is_open, "the picker to open")

    def color(self):
        return self.tab.run(f"{self.input}.value")

    def is_open(self):
        return self.tab.run(f"{self.input}.matches(':open')")

    def press_until(self, key, condition):
        """A picker misses the keys that come while it's opening, and a step may be too small to count."""
        wait_until(lambda: condition() or self.tab.press(key), f"{key} to take effect")

    def move(self, key):
        before = self.color()
        self.press_until(key, lambda: self.color() != before)

    def close(self, key):
        """The first Escape goes back to the first color, and the second closes the picker."""
        self.press_until(key, lambda: not self.is_open())


def select(tab, slug):
    tab.run(f"document.querySelector('[data-mode=light] [data-ink={slug}]').click()")
    tab.wait_for(f"document.querySelector('#inspector select').value == {slug!r}")


def shown(tab):
    """The selected role's color, whether it's pinned, and whether there's a step to undo."""
    return tab.run("""new Promise(requestAnimationFrame).then(() => [
        document.querySelector('#inspector .code').value,
        document.querySelector('[aria-label=Pinning] [aria-pressed=true]').textContent,
        !document.querySelector('[aria-label=Undo]').disabled,
    ])""")


def expect_shown(tab, color, pinning, can_undo):
    assert shown(tab) == [color, pinning, can_undo], f"{shown(tab)} isn't {[color, pinning, can_undo]}"


def darken_button_text(tab, closing_key):
    select(tab, "button_text")
    picker = Picker(tab)
    picker.move("ArrowDown")
    picker.move("ArrowDown")
    picker.close(closing_key)


def escape_leaves_a_role_free(tab):
    darken_button_text(tab, "Escape")
    expect_shown(tab, "#ffffff", "Auto", can_undo=False)
    tab.run("navigator.clipboard.writeText = async text => { window.link = text }")
    click(tab, "Copy link")
    tab.wait_for("window.link")
    assert tab.run("link").endswith("/" + Design().link())

    tab.call("Page.reload")
    tab.wait_for("!window.link && document.querySelector('.preview')")
    select(tab, "button_text")
    click(tab, "Sunflower")
    expect_shown(tab, "#160d00", "Auto", can_undo=True)
    assert tab.run("document.body.textContent").count("All 29 pairings pass") == 2


def enter_pins_a_role(tab):
    darken_button_text(tab, "Enter")
    expect_shown(tab, "#fafafa", "Pin", can_undo=True)
    click(tab, "Undo")
    expect_shown(tab, "#ffffff", "Auto", can_undo=False)


def escape_leaves_a_pin(tab):
    select(tab, "link")
    automatic, *_ = shown(tab)
    tab.run("{ const field = document.querySelector('#inspector .code'); field.focus(); field.select() }")
    tab.call("Input.insertText", text="#0645ad")
    tab.press("Enter")
    picker = Picker(tab)
    picker.move("ArrowDown")
    picker.close("Escape")
    expect_shown(tab, "#0645ad", "Pin", can_undo=True)
    click(tab, "Undo")
    expect_shown(tab, automatic, "Auto", can_undo=False)


def main():
    with serve_site() as address, launch() as browser:
        for check in [enter_pins_a_role, escape_leaves_a_pin, escape_leaves_a_role_free]:
            with browser.new_tab() as tab:
                tab.resize(1400, 900)
                open_design(tab, address, Design())
                check(tab)

    print("A picker changed the design only when a color was chosen.")


main()
