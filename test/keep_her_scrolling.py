#!/usr/bin/env python3
"""Checks that a click in the score never undoes the reader's scrolling, even where its controls stick."""
import sys
import time

sys.dont_write_bytecode = True

from reader import DESKTOP, PHONE
from visits import Visit, expect_equal, run_and_exit

HEAR, CONTROLS, STAVES = "Hear all four parts", "#score .controls", "#score .staves"

# The controls stick this many pixels from the top of the window.
STUCK = 16


def wheel(reader, pixels):
    wanted = reader.scroll_y() + pixels
    reader.mouse("mouseWheel", reader.size[0] / 2, 400, deltaX=0, deltaY=pixels)
    reader.ask("scrolledTo", wanted)
    expect_equal(reader.scroll_y(), wanted)


def click_and_wheel_away(reader):
    reader.find_and_click("G♯ minor")
    before = reader.scroll_y()
    wheel(reader, 300)
    time.sleep(1)
    expect_equal(reader.scroll_y(), before + 300)


def click_wheel_and_click_again(reader, controls, offset):
    reader.scroll_to(STAVES, 100, "top")
    for control in controls:
        reader.click(control)
    reader.scroll_to(STAVES, STUCK + 0.55 - offset, "top")
    reader.click(HEAR)
    wheel(reader, 200)
    before = reader.scroll_y()
    reader.click(HEAR)
    expect_equal(reader.scroll_y(), before)


def room_below_the_controls(reader):
    return reader.edge(STAVES, "bottom") - reader.edge(CONTROLS, "bottom")


# Each of these uses something that's this far from where the controls stick, and ends with them
# stuck to the window.
def come_down_from_the_top(reader, distance):
    reader.scroll_to(STAVES, STUCK + distance, "top")
    reader.click(HEAR)
    wheel(reader, int(room_below_the_controls(reader)) - 20)


def come_up_from_the_foot(reader, distance):
    reader.scroll_to(STAVES, STUCK + reader.edge(CONTROLS, "height") + distance, "bottom")
    reader.click(HEAR)
    wheel(reader, -100)


def come_from_a_staff(reader, distance):
    reader.scroll_to("#line-concert .lines line:nth-child(3)", STUCK + distance, "top")
    reader.click("#concert-4")


def click_a_stuck_control(reader, arrive, distance, control):
    """The staves stay still too, unless the score got so short that its foot came up to the controls."""
    reader.scroll_to(STAVES, 100, "top")
    reader.click(HEAR)
    arrive(reader, distance)
    before = reader.edge(STAVES, "top")
    reader.click(control)
    moved = reader.edge(STAVES, "top") - before
    when = f"for {control}, from {distance} px"
    assert abs(reader.edge(CONTROLS, "top") - STUCK) <= 2, f"the controls moved {when}"
    if control == HEAR:
        assert moved == 0, f"the staves moved {moved:.0f} px {when}, though nothing changed"
    elif room_below_the_controls(reader) > 2:
        assert abs(moved) <= 1, f"the staves moved {moved:.0f} px {when}"


def click_stuck_controls(reader, arrive):
    # Undo and Redo take away the flute's warnings, in three chapters, and bring them back.
    reader.find_and_click("Octave down")
    for distance in -1.25, -0.875, -0.625, -0.25, 0.25, 0.625, 0.875, 1.25:
        for control in HEAR, "Undo", "Redo":
            click_a_stuck_control(reader, arrive, distance, control)


def visits_for(has_anchoring):
    for size in PHONE, DESKTOP:
        yield Visit(click_and_wheel_away, size=size, has_anchoring=has_anchoring)
    for size, controls in (DESKTOP, ["Octave down", "Semitone down"]), ((1024, 768), ["Octave down"]):
        for offset in -1, 0, 1:
            yield Visit(click_wheel_and_click_again, controls, offset, size=size, has_anchoring=has_anchoring)
    for arrive in come_down_from_the_top, come_up_from_the_foot, come_from_a_staff:
        yield Visit(click_stuck_controls, arrive, has_anchoring=has_anchoring)


run_and_exit([*visits_for(has_anchoring=True), *visits_for(has_anchoring=False)])
