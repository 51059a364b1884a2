#!/usr/bin/env python3
"""Uses the built page's score, and checks in every frame that what's being used hasn't moved.

This is a script because a page test can't turn the browser's scroll anchoring off.
"""
import itertools
import os
import sys
import time

sys.dont_write_bytecode = True

from chromium import browser_for
from reader import DESKTOP, PHONE, new_reader

RESPELLING = "Respell a part if it has a simpler key"


def expect_equal(found, wanted):
    assert found == wanted, f"found {found}, and not {wanted}"


def drag_a_note_away_and_back(reader):
    note, lines = "#part-saxophone-4", "#line-saxophone .lines"
    reader.scroll_to(note)
    reader.watch(lines)
    x, f_sharp = reader.ask("middle", note)
    b = f_sharp - 10 * reader.ask("it => box(it).height / 8", lines)
    with reader.dragging(x, f_sharp, b):
        reader.expect_still("during a drag")
    reader.expect_still("when the note was let go")
    expect_equal(reader.warnings(), [
        "Too high for the horn: A6 (note 5). Its highest written note is C6.",
        "Too high for the saxophone: B6 (note 5). Its highest written note is F6.",
    ])

    with reader.dragging(x, b, f_sharp):
        reader.expect_still("during the drag back")
    reader.expect_still("after the drag back")
    expect_equal((reader.pitch(note), reader.warnings()), ("F♯5", []))


def step_a_note_and_undo(reader):
    note = "#part-horn-0"
    reader.scroll_to(note)
    reader.watch("#line-horn .lines")
    reader.click(note)
    reader.press("ArrowDown")
    reader.press("ArrowDown")
    reader.expect_still("after the arrow keys")
    too_low = "Too low for the flute: B♭3 (note 1). Its lowest written note is C4."
    expect_equal((reader.pitch(note), reader.warnings()), ("F4", [too_low]))

    reader.press("Ctrl+z")
    reader.expect_still("after Ctrl+Z")
    expect_equal((reader.pitch(note), reader.warnings()), ("G4", []))


def press_the_controls(reader):
    for control in "G♯ minor", "A♯ minor", "D minor", "Octave down", RESPELLING, "Transposed back":
        reader.scroll_to(control)
        reader.watch(control)
        reader.click(control)
        reader.expect_still("when it was pressed")
    expect_equal(reader.pitch("#part-horn-0"), "D3")


def scroll_after_a_press(reader):
    reader.scroll_to("G♯ minor")
    reader.click("G♯ minor")
    before = reader.ask("() => scrollY")
    reader.mouse("mouseWheel", 100, 400, deltaX=0, deltaY=300)
    reader.ask("scrolledTo", before + 300)
    time.sleep(1)
    expect_equal(reader.ask("() => scrollY") - before, 300)


CASES = [drag_a_note_away_and_back, step_a_note_and_undo, press_the_controls, scroll_after_a_press]


def main():
    runs = list(itertools.product(CASES, [PHONE, DESKTOP], [True, False]))
    failed = 0
    with browser_for(os.environ["SITE"]) as browser:
        for case, size, has_anchoring in runs:
            try:
                with new_reader(browser, size, has_anchoring) as reader:
                    case(reader)
            except AssertionError as complaint:
                failed += 1
                anchoring = "on" if has_anchoring else "off"
                print(f"{case.__name__}, {size[0]} px wide, anchoring {anchoring}: {complaint}")

    print(f"{len(runs) - failed} of {len(runs)} visits to the score held still.")
    return 1 if failed else 0


sys.exit(main())
