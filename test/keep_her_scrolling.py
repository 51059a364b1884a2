#!/usr/bin/env python3
"""Checks that a press in the score never undoes the reader's scrolling, where its controls stick."""
import sys

sys.dont_write_bytecode = True

from reader import DESKTOP
from visits import Visit, expect_equal, run_and_exit

HEAR, CONTROLS, STAVES = "Hear all four parts", "#score .controls", "#score .staves"

# The controls stick this many pixels from the top of the window.
STUCK = 16


def scroll_y(reader):
    return reader.ask("() => scrollY")


def edge(reader, target, side):
    return reader.ask("(it, side) => box(it)[side]", target, side)


def put(reader, target, side, y):
    """The page scrolls by whole pixels, so any fraction is made up with padding above the essay."""
    reader.ask("""async (target, side, y) => {
      document.body.style.paddingTop = 0
      const distance = box(target)[side] - y
      document.body.style.paddingTop = `${Math.ceil(distance) - distance}px`
      scrollBy(0, Math.round(box(target)[side] - y))
      await frames(1)
    }""", target, side, y)


def wheel(reader, pixels):
    wanted = scroll_y(reader) + pixels
    reader.mouse("mouseWheel", 600, 400, deltaX=0, deltaY=pixels)
    reader.ask("scrolledTo", wanted)
    expect_equal(scroll_y(reader), wanted)


def press(reader, control):
    reader.click(control)
    reader.ask("frames", 2)


def press_wheel_and_press_again(reader, presses, offset):
    put(reader, STAVES, "top", 100)
    for control in presses:
        press(reader, control)
    put(reader, STAVES, "top", STUCK + 0.55 - offset)
    press(reader, HEAR)
    wheel(reader, 200)
    before = scroll_y(reader)
    press(reader, HEAR)
    expect_equal(scroll_y(reader), before)


def room_below_the_controls(reader):
    return edge(reader, STAVES, "bottom") - edge(reader, CONTROLS, "bottom")


# Each of these uses something that's this far from where the controls stick, and ends with them
# stuck to the window.
def come_down_from_the_top(reader, distance):
    put(reader, STAVES, "top", STUCK + distance)
    press(reader, HEAR)
    wheel(reader, int(room_below_the_controls(reader)) - 20)


def come_up_from_the_foot(reader, distance):
    put(reader, STAVES, "bottom", STUCK + edge(reader, CONTROLS, "height") + distance)
    press(reader, HEAR)
    wheel(reader, -100)


def come_from_a_staff(reader, distance):
    put(reader, "#line-concert .lines line:nth-child(3)", "top", STUCK + distance)
    press(reader, "#concert-4")


def press_a_stuck_control(reader, arrive, distance, control):
    """The staves stay still too, unless the score got so short that its foot came up to the controls."""
    put(reader, STAVES, "top", 100)
    press(reader, HEAR)
    arrive(reader, distance)
    before = edge(reader, STAVES, "top")
    press(reader, control)
    moved = edge(reader, STAVES, "top") - before
    when = f"for {control}, from {distance} px"
    assert abs(edge(reader, CONTROLS, "top") - STUCK) <= 2, f"the controls moved {when}"
    if control == HEAR:
        assert moved == 0, f"the staves moved {moved:.0f} px {when}, though nothing changed"
    elif room_below_the_controls(reader) > 2:
        assert abs(moved) <= 1, f"the staves moved {moved:.0f} px {when}"


def press_stuck_controls(reader, arrive):
    # Undo and Redo take away the flute's warnings, in three chapters, and bring them back.
    reader.scroll_to("Octave down")
    press(reader, "Octave down")
    for distance in -1.25, -0.875, -0.625, -0.25, 0.25, 0.625, 0.875, 1.25:
        for control in HEAR, "Undo", "Redo":
            press_a_stuck_control(reader, arrive, distance, control)


def visits_for(has_anchoring):
    for size, presses in (DESKTOP, ["Octave down", "Semitone down"]), ((1024, 768), ["Octave down"]):
        for offset in -1, 0, 1:
            yield Visit(press_wheel_and_press_again, presses, offset, size=size, has_anchoring=has_anchoring)
    for arrive in come_down_from_the_top, come_up_from_the_foot, come_from_a_staff:
        yield Visit(press_stuck_controls, arrive, has_anchoring=has_anchoring)


run_and_exit([*visits_for(has_anchoring=True), *visits_for(has_anchoring=False)])
