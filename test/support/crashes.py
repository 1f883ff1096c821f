"""Stages a crash of the browser that takes some work out of localStorage.

A page can't see when these things happen, so the scripts wait for a fixed time.
"""

import time
from contextlib import contextmanager

# Chromium puts localStorage on disk after five seconds, and then only once a minute.
FIRST_WRITE_SECONDS = 7

# The page puts back what a crash took a moment after it opens.
RECOVERY_SECONDS = 3


@contextmanager
def ending_in_a_crash(tab, idle_seconds=10):
    """Kills the browser once it has sat idle after the block.

    Work from before the block has then reached localStorage's own file, and the block's hasn't.
    """
    time.sleep(FIRST_WRITE_SECONDS)
    yield
    time.sleep(idle_seconds)
    tab.browser.kill()


def wait_for_recovery():
    time.sleep(RECOVERY_SECONDS)
