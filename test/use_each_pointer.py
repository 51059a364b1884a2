#!/usr/bin/env python3
"""Uses the built score's notes with a pen, the mouse's right button and a finger that swipes.

This is a script because a page test can't drag with the first two, or stop Chromium from resampling
a finger's moves. What a swipe leaves alone is in site/src/swiping.tests.
"""
import sys

sys.dont_write_bytecode = True

from reader import PHONE
from visits import Visit, expect_equal, run_and_exit

LINES = ["concert", "flute", "clarinet", "horn", "saxophone"]

# How far up and how far right.
SWIPES = [(120, 0), (-120, 0), (40, 20), (0, -40), (-40, 0)]

# Notes down each tone's MIDI number. An oscillator that's too slow to hear is a vibrato.
LISTEN = """() => {
  window.tones = []
  OscillatorNode.prototype.stop = () => {}
  OscillatorNode.prototype.start = function () {
    const hertz = this.frequency.value
    if (hertz > 20) tones.push(Math.round(69 + 12 * Math.log2(hertz / 440)))
  }
}"""


def note_on(line, number):
    return f"#line-{line} .handle:nth-of-type({number})"


def drag_the_horns_note_8_up_two_steps(reader, **how):
    """Returns the tones that were started, the selected note and the tune's note 8."""
    reader.ask(LISTEN)
    reader.scroll_to(note_on("horn", 8))
    x, y = reader.ask("middle", note_on("horn", 8))
    with reader.dragging(x, y, y - 2 * reader.edge("#line-horn .lines", "height") / 8, **how):
        reader.ask("frames", 2)
    reader.ask("frames", 2)
    selected = reader.ask("() => find('#editor .selected').ariaLabel")
    return reader.ask("() => tones"), selected, reader.pitch("#tune-7")


def drag_with_the_right_button(reader):
    outcome = drag_the_horns_note_8_up_two_steps(reader, button="right")
    expect_equal(outcome, ([], "Your tune, note 1", "G♯4"))


def drag_with_a_pen_and_no_tap(reader):
    outcome = drag_the_horns_note_8_up_two_steps(reader, pointer="pen")
    expect_equal(outcome, ([68, 70], "Your tune, note 8", "B♭4"))


def expect_to_follow(reader, line, number, up, right=0):
    reader.scroll_to(note_on(line, number))
    before = reader.edge(f"#line-{line} .lines", "top")
    reader.swipe(note_on(line, number), up, right)
    scrolled = before - reader.edge(f"#line-{line} .lines", "top")

    # The browser lets a finger go a little way before the page follows it.
    assert abs(scrolled - up) <= 20, f"a swipe of {up} px from note {number} scrolled {scrolled:.0f}"


def swipe_from_the_clarinets_note_8(reader):
    reader.use_a_touch_screen(True)
    expect_to_follow(reader, "clarinet", 8, 200)


def swipe_from_every_note_but_the_selected_one(reader, line):
    seat = LINES.index(line)
    selected = 3 * seat + 1
    reader.use_a_touch_screen(True)
    for target in note_on(line, selected), "Hear all four parts":
        reader.scroll_to(target)
        reader.tap(target)
    for number in range(1, 14):
        if number != selected:
            expect_to_follow(reader, line, number, *SWIPES[(number + seat) % len(SWIPES)])


run_and_exit([
    *(Visit(swipe_from_every_note_but_the_selected_one, line, size=PHONE) for line in LINES),
    Visit(swipe_from_the_clarinets_note_8, size=PHONE),
    Visit(drag_with_the_right_button),
    Visit(drag_with_a_pen_and_no_tap),
])
