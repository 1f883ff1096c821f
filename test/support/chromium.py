"""Drives Chromium over its DevTools pipe.

Stet's page tests can't read a computed style or the pixels of an element, and these scripts can.
"""

import fcntl
import json
import os
import shutil
import signal
import subprocess
import tempfile
import time
from contextlib import contextmanager, suppress

NAMES = ["chrome-headless-shell", "chromium", "chromium-browser", "google-chrome"]
KEY_CODES = {"Enter": 13, "Escape": 27, "ArrowLeft": 37, "ArrowUp": 38, "ArrowRight": 39, "ArrowDown": 40}


def wait_until(condition, description):
    deadline = time.monotonic() + 120
    while not condition():
        assert time.monotonic() < deadline, f"gave up waiting for {description}"
        time.sleep(0.02)


class Browser:
    def __init__(self, requests, replies):
        self.requests, self.replies, self.last_id = requests, replies, 0

    def call(self, method, session=None, **params):
        self.last_id += 1
        request = {"id": self.last_id, "method": method, "params": params}
        if session:
            request["sessionId"] = session
        self.requests.write(json.dumps(request).encode() + b"\0")
        self.requests.flush()

        reply = next(message for message in self.replies if message.get("id") == self.last_id)
        assert "error" not in reply, f"{method}: {reply['error']}"
        return reply["result"]

    def kill(self):
        """Ends this browser's processes at once, so that none can finish saving."""
        for process in self.call("SystemInfo.getProcessInfo")["processInfo"]:
            with suppress(ProcessLookupError):
                os.kill(process["id"], signal.SIGKILL)

    def open_tab(self, **context):
        """A blank tab, which uses the profile's storage unless it's given a context."""
        target = self.call("Target.createTarget", url="about:blank", **context)
        session = self.call("Target.attachToTarget", flatten=True, **target)["sessionId"]
        return Tab(self, session, context)

    @contextmanager
    def new_tab(self):
        """A blank tab that shares no storage with any other."""
        context = self.call("Target.createBrowserContext")
        yield self.open_tab(**context)
        self.call("Target.disposeBrowserContext", **context)


class Tab:
    def __init__(self, browser, session, context):
        self.browser, self.session, self.context = browser, session, context

    def call(self, method, **params):
        return self.browser.call(method, self.session, **params)

    def run(self, script):
        reply = self.call("Runtime.evaluate", expression=script, returnByValue=True, awaitPromise=True)
        assert "exceptionDetails" not in reply, reply["result"].get("description")
        return reply["result"].get("value")

    def wait_for(self, script):
        wait_until(lambda: self.run(f"Boolean({script})"), script)

    def press(self, key):
        named = {"key": key, "windowsVirtualKeyCode": KEY_CODES[key]}
        self.call("Input.dispatchKeyEvent", type="keyDown", text="\r" if key == "Enter" else "", **named)
        self.call("Input.dispatchKeyEvent", type="keyUp", **named)

    def press_with_ctrl(self, letter):
        named = {"key": letter, "windowsVirtualKeyCode": ord(letter.upper()), "modifiers": 2}
        for kind in ["keyDown", "keyUp"]:
            self.call("Input.dispatchKeyEvent", type=kind, **named)

    def box(self, selector):
        return self.run(f"document.querySelector({selector!r}).getBoundingClientRect().toJSON()")

    def mouse(self, action, x, y, **details):
        self.call("Input.dispatchMouseEvent", type=f"mouse{action}", x=x, y=y, **details)

    def middle(self, selector):
        box = self.box(selector)
        return box["x"] + box["width"] / 2, box["y"] + box["height"] / 2

    def mouse_click(self, selector):
        """A script's click can't stand in for this in a picker."""
        x, y = self.middle(selector)
        for action in ["Pressed", "Released"]:
            self.mouse(action, x, y, button="left", clickCount=1)

    def script_click(self, selector):
        """This moves neither the mouse nor the focus, and reaches an element that's out of view."""
        self.run(f"document.querySelector({selector!r}).click()")

    def resize(self, width, height, pixel_ratio=1):
        size = {"width": width, "height": height, "deviceScaleFactor": pixel_ratio}
        self.call("Emulation.setDeviceMetricsOverride", mobile=False, **size)

    def set_media(self, features):
        listed = [{"name": name, "value": value} for name, value in features.items()]
        self.call("Emulation.setEmulatedMedia", features=listed)

    def download_to(self, folder):
        self.browser.call(
            "Browser.setDownloadBehavior", behavior="allow", downloadPath=folder, **self.context
        )


def messages_from(pipe):
    pending = b""
    while chunk := os.read(pipe, 1 << 20):
        *whole, pending = (pending + chunk).split(b"\0")
        yield from map(json.loads, whole)
    raise RuntimeError("Chromium has stopped")


def command(profile):
    chosen = [os.environ.get("CHROME"), os.environ.get("CHROME_PATH")]
    program = next(filter(None, chosen + [shutil.which(name) for name in NAMES]), None)
    assert program, "Chromium isn't on PATH"
    flags = [
        "--headless",
        "--remote-debugging-pipe",
        "--disable-background-networking",
        "--disable-lcd-text",
        "--force-color-profile=srgb",
        "--hide-scrollbars",
        f"--user-data-dir={profile}",
    ]
    # This is the setting by which Stet's own page tests go without the sandbox.
    if os.environ.get("STET_NO_BROWSER_SANDBOX") == "1":
        flags.append("--no-sandbox")
    return [program, *flags, "about:blank"]


@contextmanager
def launch(profile=None):
    """Starts Chromium with the profile in this folder, or else with a new one."""
    (their_input, requests), (replies, their_output) = os.pipe(), os.pipe()

    def connect_pipes():
        # Chromium wants them as 3 and 4. They're moved clear first, since either may be there now.
        moved = [fcntl.fcntl(end, fcntl.F_DUPFD_CLOEXEC, 5) for end in (their_input, their_output)]
        os.dup2(moved[0], 3)
        os.dup2(moved[1], 4)

    with tempfile.TemporaryDirectory(ignore_cleanup_errors=True) as scratch:
        process = subprocess.Popen(
            command(profile or scratch),
            preexec_fn=connect_pipes,
            close_fds=False,
            stdout=subprocess.DEVNULL,
            stderr=subprocess.DEVNULL,
        )
        os.close(their_input)
        os.close(their_output)

        # Chromium quits when its input is closed.
        with process, open(requests, "wb") as writer:
            yield Browser(writer, messages_from(replies))
