#!/usr/bin/env python3
"""Checks that a press in the score never undoes the reader's scrolling, where its controls stick."""
import itertools
import os
import sys
from concurrent.futures import ThreadPoolExecutor

sys.dont_write_bytecode = True

from chromium import browser_for
from reader import DESKTOP, new_reader

HEAR, CONTROLS, STAVES = "Hear all four parts", "#score .controls", "#score .staves"

# The controls stick this many pixels from the top of the window.
STUCK = 16


def scroll_y(reader):
    return reader.ask("() => scrollY")


def edge(reader, target, side):
    return reader.ask("(it, side) => box(it)[side]", target, side)


def put(reader, target, side, y):
    """The page scrolls by whole pixels, so any fraction is made up with padding above the essay."""
    reader.ask("""async (target, side, y) => {
      document.body.style.paddingTop = 0
      const distance = box(target)[side] - y
      document.body.style.paddingTop = `${Math.ceil(distance) - distance}px`
      scrollBy(0, Math.round(box(target)[side] - y))
      await frames(1)
    }""", target, side, y)


def wheel(reader, pixels):
    wanted = scroll_y(reader) + pixels
    reader.mouse("mouseWheel", 600, 400, deltaX=0, deltaY=pixels)
    reader.ask("scrolledTo", wanted)
    expect_equal(scroll_y(reader), wanted)


def expect_equal(found, wanted):
    assert found == wanted, f"the page is at {found}, and not {wanted}"


def press(reader, control):
    reader.click(control)
    reader.ask("frames", 2)


def press_wheel_and_press_again(reader, presses, offset):
    put(reader, STAVES, "top", 100)
    for control in presses:
        press(reader, control)
    put(reader, STAVES, "top", STUCK + 0.55 - offset)
    press(reader, HEAR)
    wheel(reader, 200)
    before = scroll_y(reader)
    press(reader, HEAR)
    expect_equal(scroll_y(reader), before)


def room_below_the_controls(reader):
    return edge(reader, STAVES, "bottom") - edge(reader, CONTROLS, "bottom")


# Each of these uses something that's this far from where the controls stick, and ends with them
# stuck to the window.
def come_down_from_the_top(reader, distance):
    put(reader, STAVES, "top", STUCK + distance)
    press(reader, HEAR)
    wheel(reader, int(room_below_the_controls(reader)) - 20)


def come_up_from_the_foot(reader, distance):
    put(reader, STAVES, "bottom", STUCK + edge(reader, CONTROLS, "height") + distance)
    press(reader, HEAR)
    wheel(reader, -100)


def come_from_a_staff(reader, distance):
    put(reader, "#line-concert .lines line:nth-child(3)", "top", STUCK + distance)
    press(reader, "#concert-4")


def press_a_stuck_control(reader, arrive, distance, control):
    """The staves stay still too, unless the score got so short that its foot came up to the controls."""
    put(reader, STAVES, "top", 100)
    press(reader, HEAR)
    arrive(reader, distance)
    before = edge(reader, STAVES, "top")
    press(reader, control)
    moved = edge(reader, STAVES, "top") - before
    assert abs(edge(reader, CONTROLS, "top") - STUCK) <= 2, "the controls moved"
    if control == HEAR:
        assert moved == 0, f"the staves moved {moved:.0f} px, though nothing changed"
    elif room_below_the_controls(reader) > 2:
        assert abs(moved) <= 1, f"the staves moved {moved:.0f} px"


def complaints_for(has_anchoring):
    complaints = []

    def attempt(case, reader, *details):
        try:
            case(reader, *details)
        except AssertionError as error:
            words = [getattr(it, "__name__", it) for it in details]
            complaints.append(f"{words}, anchoring {'on' if has_anchoring else 'off'}: {error}")

    with browser_for(os.environ["SITE"]) as browser:
        for size, presses in (DESKTOP, ["Octave down", "Semitone down"]), ((1024, 768), ["Octave down"]):
            for offset in -1, 0, 1:
                with new_reader(browser, size, has_anchoring) as reader:
                    attempt(press_wheel_and_press_again, reader, presses, offset)

        # Undo and Redo take away the flute's warnings, in three chapters, and bring them back.
        with new_reader(browser, DESKTOP, has_anchoring) as reader:
            reader.scroll_to("Octave down")
            press(reader, "Octave down")
            for details in itertools.product(
                [come_down_from_the_top, come_up_from_the_foot, come_from_a_staff],
                [-1.25, -0.875, -0.625, -0.25, 0.25, 0.625, 0.875, 1.25],
                [HEAR, "Undo", "Redo"],
            ):
                attempt(press_a_stuck_control, reader, *details)
    return complaints


def main():
    with ThreadPoolExecutor() as pool:
        complaints = sum(pool.map(complaints_for, [True, False]), [])

    print(*complaints, f"The page jumped {len(complaints)} times.", sep="\n")
    return 1 if complaints else 0


sys.exit(main())
