#!/usr/bin/env python3
"""Checks that a press in the score never undoes the reader's scrolling, where its controls stick."""
import itertools
import os
import sys

sys.dont_write_bytecode = True

from chromium import browser_for
from reader import DESKTOP, new_reader

HEAR = "Hear all four parts"

# The controls stick this many pixels from the top of the window.
STUCK = 16


def scroll_y(reader):
    return reader.ask("() => scrollY")


def put_controls_at(reader, top):
    """The page scrolls by whole pixels, so any fraction is made up with padding above the essay."""
    reader.ask("""async top => {
      document.body.style.paddingTop = 0
      const distance = box("#score .staves").top - top
      document.body.style.paddingTop = `${Math.ceil(distance) - distance}px`
      scrollBy(0, Math.round(box("#score .staves").top - top))
      await frames(1)
    }""", top)


def press_wheel_and_press_again(reader, presses, offset):
    put_controls_at(reader, 100)
    for control in presses:
        reader.click(control)
        reader.ask("frames", 2)
    put_controls_at(reader, STUCK + 0.55 - offset)

    reader.click(HEAR)
    wanted = scroll_y(reader) + 200
    reader.mouse("mouseWheel", 600, 400, deltaX=0, deltaY=200)
    reader.ask("scrolledTo", wanted)
    reader.click(HEAR)
    reader.ask("frames", 3)
    if scroll_y(reader) != wanted:
        yield f"{presses}, {offset} px on: the page jumped {scroll_y(reader) - wanted} px"


def main():
    complaints = []
    starts = [(DESKTOP, ["Octave down", "Semitone down"]), ((1024, 768), ["Octave down"])]
    with browser_for(os.environ["SITE"]) as browser:
        for (size, presses), offset, has_anchoring in itertools.product(starts, [-1, 0, 1], [True, False]):
            with new_reader(browser, size, has_anchoring) as reader:
                complaints += press_wheel_and_press_again(reader, presses, offset)

    print(*complaints, f"The page jumped {len(complaints)} times.", sep="\n")
    return 1 if complaints else 0


sys.exit(main())
