"""Serves the built site, and uses it as a designer would."""

import http.server
import json
import os
import tempfile
import threading
from contextlib import contextmanager
from dataclasses import dataclass, field
from pathlib import Path

from .chromium import wait_until

FILE_NAMES = {"CSS": "theme.css", "JSON": "theme.json", "Markdown": "theme.md"}


@dataclass
class Design:
    """Colors are written as "#rrggbb", and a pin's key is like ("dark", "card-text").

    A surface is like ("tooltip", "card", "gray", "solid"), and may sit on another by its name.
    """

    brand: str = "#5b4bd6"
    warmth: int = 20
    target: int = 450
    pins: dict = field(default_factory=dict)
    surfaces: list = field(default_factory=list)

    def link(self):
        ids = {surface[0]: at for at, surface in enumerate(self.surfaces)}
        own = [
            f"own.{ids[name]}={name}.{ids.get(base, base)}.{tint}.{fill}&"
            for name, base, tint, fill in self.surfaces
        ]
        pins = [
            f"{mode}.{name.replace('-', '_')}={color[1:]}&"
            for (mode, name), color in self.pins.items()
        ]
        return f"#{''.join(own + pins)}warmth={self.warmth}&target={self.target}&brand={self.brand[1:]}"


def tower(ground, height=12):
    """Solid red surfaces with the longest and widest names, each on the one before."""
    names = ["m" * 23 + letter for letter in "abcdefghijkl"[:height]]
    return [(name, base, "red", "solid") for name, base in zip(names, [ground] + names)]


def own_names(surfaces):
    return [name + suffix for name, *_ in surfaces for suffix in ["", "-text", "-muted-text", "-link"]]


class SiteHandler(http.server.SimpleHTTPRequestHandler):
    def __init__(self, *args):
        super().__init__(*args, directory=os.environ["SITE"])

    def log_message(self, *_):
        pass


@contextmanager
def serve_site():
    with http.server.ThreadingHTTPServer(("127.0.0.1", 0), SiteHandler) as server:
        threading.Thread(target=server.serve_forever, daemon=True).start()
        try:
            yield f"http://127.0.0.1:{server.server_port}/"
        finally:
            server.shutdown()


def open_design(tab, address, design):
    tab.call("Page.navigate", url=address + design.link())
    # The page drops the link from its address once it has opened it.
    tab.wait_for("document.querySelector('.preview') && !location.hash")


def reload(tab):
    """Page.reload won't do, since it returns while the old page is still there."""
    tab.call("Page.navigate", url=tab.run("location.href"))
    tab.wait_for("document.querySelector('.preview')")


def push_button(tab, label):
    """Waits for the button with this label, and clicks it by a script, without the mouse."""
    button = f"""[...document.querySelectorAll('button')]
        .find(button => (button.ariaLabel ?? button.textContent.trim()) == {label!r})"""
    tab.wait_for(button)
    tab.run(f"{button}.click()")


def type_in(tab, selector, text):
    """Replaces what's in a field, and presses Enter."""
    tab.run(f"{{ const field = document.querySelector({selector!r}); field.focus(); field.select() }}")
    tab.call("Input.insertText", text=text)
    tab.press("Enter")


def link_of(tab):
    tab.run("window.link = null; navigator.clipboard.writeText = async text => { window.link = text }")
    push_button(tab, "Copy link")
    tab.wait_for("window.link")
    return tab.run("new URL(link).hash")


def download(tab, format_title):
    file_name = FILE_NAMES[format_title]
    with tempfile.TemporaryDirectory() as folder:
        tab.download_to(folder)
        for label in ["Export", format_title, "Download"]:
            push_button(tab, label)
        file = Path(folder, file_name)
        wait_until(lambda: file.exists() and file.stat().st_size > 0, file_name)
        push_button(tab, "Close export")
        tab.wait_for("!document.querySelector('dialog[open]')")
        return file.read_text()


def download_report(tab):
    """The exported JSON, parsed."""
    return json.loads(download(tab, "JSON"))


def exported_names(browser, address, design):
    with browser.new_tab() as tab:
        open_design(tab, address, design)
        return list(colors_of(download_report(tab)["light"]))


def colors_of(theme):
    """The colors in one theme of the exported JSON, by name."""
    return {color["name"]: color["hex"] for color in theme["colors"]}


def use_stylesheet(tab, css, device, data_theme):
    """Puts exported CSS in an empty page, on a light or dark device. `data_theme` may be None."""
    root = "<html>" if data_theme is None else f'<html data-theme="{data_theme}">'
    html = f"<!doctype html>{root}<style>{css}</style><body>"
    tab.set_media({"prefers-color-scheme": device})
    tab.run(f"document.write({json.dumps(html)}); document.close()")
