"""Runs a script's cases on the built site, each in a fresh page, and reports the ones that fail."""
import os
import sys
from concurrent.futures import ThreadPoolExecutor

from chromium import browser_for
from reader import DESKTOP, new_reader

# A visit spends most of its time waiting for frames, so several go on at once.
BROWSERS = 4


def expect_equal(found, wanted):
    assert found == wanted, f"found {found}, and not {wanted}"


class Visit:
    """Calls `case` with a new reader, and then any `details`."""

    def __init__(self, case, *details, size=DESKTOP, has_anchoring=True):
        self.case, self.details, self.size, self.has_anchoring = case, details, size, has_anchoring

    def __str__(self):
        names = [getattr(it, "__name__", str(it)) for it in (self.case, *self.details)]
        anchoring = "on" if self.has_anchoring else "off"
        return f"{', '.join(names)}, {self.size[0]} px, anchoring {anchoring}"


def failures_among(visits):
    failures = []
    with browser_for(os.environ["SITE"]) as browser:
        for visit in visits:
            try:
                with new_reader(browser, visit.size, visit.has_anchoring) as reader:
                    visit.case(reader, *visit.details)
            except AssertionError as error:
                failures.append(f"{visit}: {error}")
    return failures


def run_and_exit(visits):
    shares = [visits[first::BROWSERS] for first in range(min(BROWSERS, len(visits)))]
    with ThreadPoolExecutor(BROWSERS) as pool:
        failures = sum(pool.map(failures_among, shares), [])

    print(*failures, f"{len(visits) - len(failures)} of {len(visits)} visits passed.", sep="\n")
    sys.exit(1 if failures else 0)
