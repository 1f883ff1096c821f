#!/usr/bin/env python3
"""Uses Chromium's own color picker, and expects the design to change only if a color is chosen."""

import itertools
import random
from dataclasses import replace

from support.chromium import launch, wait_until
from support.theme_maker import Design, link_of, open_design, push_button, reload, serve_site, type_in

ROLE_PICKER, BRAND_PICKER = "#inspector [type=color]", ".choices [type=color]"
ARROWS = ["ArrowDown", "ArrowUp", "ArrowLeft", "ArrowRight"]

# Enter, Escape, or a click on a heading or on another part of a preview.
ENDINGS = ["Enter", "Escape", "h1", "[data-mode=dark] [data-ink=link]"]

# A page doesn't hear of its own writes, so this stands for another tab's save that it missed.
SAVE_UNHEARD = """changes => {
    const key = Object.keys(localStorage).find(key => key.endsWith('/design'))
    localStorage[key] = JSON.stringify({...JSON.parse(localStorage[key]), ...changes})
}"""


class Picker:
    """Opens a picker."""

    def __init__(self, tab, selector=ROLE_PICKER):
        self.tab, self.input = tab, f"document.querySelector({selector!r})"
        self.first_color = self.color()
        tab.run(f"{self.input}.addEventListener('input', event => {{ window.picked = event.target.value }}, true)")
        tab.mouse_click(selector)
        wait_until(self.is_open, "the picker to open")

    def color(self):
        return self.tab.run(f"{self.input}.value")

    def is_open(self):
        return self.tab.run(f"{self.input}.matches(':open')")

    def press_until(self, key, condition):
        """A picker misses the keys that come while it's opening, and a step may be too small to count."""
        wait_until(lambda: condition() or self.tab.press(key), f"{key} to take effect")

    def move(self, key):
        before = self.color()
        self.press_until(key, lambda: self.color() != before)

    def go_back(self):
        self.press_until("Escape", lambda: self.tab.run("picked") == self.first_color)

    def close(self, ending):
        """The first Escape goes back to the first color, and the second closes the picker."""
        if ending in ["Enter", "Escape"]:
            self.press_until(ending, lambda: not self.is_open())
        else:
            self.tab.mouse_click(ending)


def select(tab, slug):
    tab.script_click(f"[data-mode=light] [data-ink={slug}]")
    tab.wait_for(f"document.querySelector('#inspector select').value == {slug!r}")


def shown(tab):
    """The selected role's color, whether it's pinned, and whether there's a step to undo."""
    return tab.run("""new Promise(requestAnimationFrame).then(() => [
        document.querySelector('#inspector .code').value,
        document.querySelector('[aria-label=Pinning] [aria-pressed=true]').textContent,
        !document.querySelector('[aria-label=Undo]').disabled,
    ])""")


def expect_shown(tab, color, pinning, can_undo):
    assert shown(tab) == [color, pinning, can_undo], f"{shown(tab)} isn't {[color, pinning, can_undo]}"


def darken_button_text(tab, closing_key):
    select(tab, "button_text")
    picker = Picker(tab)
    picker.move("ArrowDown")
    picker.move("ArrowDown")
    picker.close(closing_key)


def escape_leaves_a_role_free(tab):
    darken_button_text(tab, "Escape")
    expect_shown(tab, "#ffffff", "Auto", can_undo=False)
    assert link_of(tab) == Design().link()

    reload(tab)
    select(tab, "button_text")
    push_button(tab, "Sunflower")
    expect_shown(tab, "#160d00", "Auto", can_undo=True)
    assert tab.run("document.body.textContent").count("All 29 pairings pass") == 2


def enter_pins_a_role(tab):
    darken_button_text(tab, "Enter")
    expect_shown(tab, "#fafafa", "Pin", can_undo=True)
    push_button(tab, "Undo")
    expect_shown(tab, "#ffffff", "Auto", can_undo=False)


def escape_leaves_a_pin(tab):
    select(tab, "link")
    automatic, *_ = shown(tab)
    type_in(tab, "#inspector .code", "#0645ad")
    picker = Picker(tab)
    picker.move("ArrowDown")
    picker.close("Escape")
    expect_shown(tab, "#0645ad", "Pin", can_undo=True)
    push_button(tab, "Undo")
    expect_shown(tab, automatic, "Auto", can_undo=False)


def escape_leaves_a_pin_that_was_missed(tab):
    push_button(tab, "Pine")
    select(tab, "link")
    tab.run(f"({SAVE_UNHEARD})({{pins: [[['light', 'link'], {{red: 6, green: 69, blue: 173}}]]}})")
    picker = Picker(tab)
    picker.move("ArrowDown")
    picker.close("Escape")
    expect_shown(tab, "#0645ad", "Pin", can_undo=False)


def wander(tab, design, selector, ending, goes_back, misses_a_save, rng):
    """A picker makes one step if it closes on a new color, and otherwise does nothing at all.

    This undoes any such step, and keeps `design` the same as the page's.
    """
    select(tab, "muted_text")
    if misses_a_save:
        design.warmth = -design.warmth
        tab.run(f"({SAVE_UNHEARD})({{warmth: {design.warmth}}})")
    else:
        # This leaves a step to redo, and none to undo.
        push_button(tab, "AAA")
        push_button(tab, "Undo")

    picker = Picker(tab, selector)
    for round_number in range(rng.randint(1, 2)):
        if round_number > 0:
            picker.go_back()
        picker.move("ArrowDown")
        for key in rng.choices(ARROWS, k=rng.randrange(4)):
            tab.press(key)
    if goes_back:
        picker.go_back()
    picker.close(ending)

    color = tab.run("picked")
    if color != picker.first_color:
        change = {"brand": color} if selector == BRAND_PICKER else {"pins": {("light", "muted-text"): color}}
        assert link_of(tab) == replace(design, **change).link(), "the color wasn't taken"
        push_button(tab, "Undo")
    assert link_of(tab) == design.link(), f"{link_of(tab)} isn't {design.link()}"
    assert tab.run("document.querySelector('[aria-label=Undo]').disabled"), "there's a step to undo"
    if not misses_a_save:
        assert not tab.run("document.querySelector('[aria-label=Redo]').disabled"), "Redo was lost"


def main():
    rng = random.Random(1)
    pinned = {("light", "muted-text"): "#6a5040"}
    with serve_site() as address, launch() as browser:
        for check in [
            enter_pins_a_role,
            escape_leaves_a_pin,
            escape_leaves_a_role_free,
            escape_leaves_a_pin_that_was_missed,
        ]:
            with browser.new_tab() as tab:
                tab.resize(1400, 900)
                open_design(tab, address, Design())
                check(tab)

        for pins, selector in [({}, ROLE_PICKER), (pinned, ROLE_PICKER), (pinned, BRAND_PICKER)]:
            with browser.new_tab() as tab:
                design = Design(warmth=50, pins=pins)
                tab.resize(1400, 900)
                open_design(tab, address, design)
                # Opening the link was a step.
                reload(tab)
                for way in itertools.product(ENDINGS, [False, True], [False, True]):
                    wander(tab, design, selector, *way, rng)

    print("A picker changed the design only when a color was chosen.")


main()
