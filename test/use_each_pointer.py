#!/usr/bin/env python3
"""Checks that the built page follows a finger that swipes from one of the score's notes.

This is a script because a page test can't stop Chromium from resampling a finger's moves. What a
swipe leaves alone is in site/src/swiping.tests.
"""
import sys

sys.dont_write_bytecode = True

from reader import PHONE
from visits import Visit, run_and_exit

LINES = ["concert", "flute", "clarinet", "horn", "saxophone"]

# How far up and how far right.
SWIPES = [(120, 0), (-120, 0), (40, 20), (0, -40), (-40, 0)]


def note_on(line, number):
    return f"#line-{line} .handle:nth-of-type({number})"


def expect_to_follow(reader, line, number, up, right=0):
    reader.scroll_to(note_on(line, number))
    before = reader.edge(f"#line-{line} .lines", "top")
    reader.swipe(note_on(line, number), up, right)
    scrolled = before - reader.edge(f"#line-{line} .lines", "top")

    # The browser lets a finger go a little way before the page follows it.
    assert abs(scrolled - up) <= 20, f"a swipe of {up} px from note {number} scrolled {scrolled:.0f}"


def swipe_from_the_clarinets_note_8(reader):
    reader.use_a_touch_screen(True)
    expect_to_follow(reader, "clarinet", 8, 200)


def swipe_from_every_note_but_the_selected_one(reader, line):
    seat = LINES.index(line)
    selected = 3 * seat + 1
    reader.use_a_touch_screen(True)
    for target in note_on(line, selected), "Hear all four parts":
        reader.scroll_to(target)
        reader.tap(target)
    for number in range(1, 14):
        if number != selected:
            expect_to_follow(reader, line, number, *SWIPES[(number + seat) % len(SWIPES)])


run_and_exit([
    *(Visit(swipe_from_every_note_but_the_selected_one, line, size=PHONE) for line in LINES),
    Visit(swipe_from_the_clarinets_note_8, size=PHONE),
])
