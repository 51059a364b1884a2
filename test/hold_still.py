#!/usr/bin/env python3
"""Uses the built page's score, and checks in every frame that what's being used hasn't moved.

This is a script because a page test can't turn the browser's scroll anchoring off.
"""
import random
import sys

sys.dont_write_bytecode = True

from reader import DESKTOP, PHONE
from visits import Visit, expect_equal, run_and_exit

RESPELLING = "Respell a part if it has a simpler key"


def click_in_place(reader, control, times=1):
    """Expects the control to stay still, and returns the tune's first note after each click."""
    if not 10 < reader.ask("middle", control)[1] < 790:
        reader.scroll_to(control)
    reader.watch(control)
    first_notes = []
    for count in range(1, times + 1):
        reader.click(control)
        reader.expect_still(f"at click {count}")
        first_notes.append(reader.pitch("#concert-0"))
    return first_notes


def drag_a_note_away_and_back(reader):
    note, lines = "#part-saxophone-4", "#line-saxophone .lines"
    reader.scroll_to(note)
    reader.watch(lines)
    x, f_sharp = reader.ask("middle", note)
    b = f_sharp - 10 * reader.ask("it => box(it).height / 8", lines)
    with reader.dragging(x, f_sharp, b):
        reader.expect_still("during a drag")
    reader.expect_still("when the note was let go")
    expect_equal(reader.warnings(), [
        "Too high for the horn: A6 (note 5). Its highest written note is C6.",
        "Too high for the saxophone: B6 (note 5). Its highest written note is F6.",
    ])

    with reader.dragging(x, b, f_sharp):
        reader.expect_still("during the drag back")
    reader.expect_still("after the drag back")
    expect_equal((reader.pitch(note), reader.warnings()), ("F♯5", []))


def step_a_note_and_undo(reader):
    note = "#part-horn-0"
    reader.scroll_to(note)
    reader.watch("#line-horn .lines")
    reader.click(note)
    reader.press("ArrowDown")
    reader.press("ArrowDown")
    reader.expect_still("after the arrow keys")
    too_low = "Too low for the flute: B♭3 (note 1). Its lowest written note is C4."
    expect_equal((reader.pitch(note), reader.warnings()), ("F4", [too_low]))

    reader.press("Ctrl+z")
    reader.expect_still("after Ctrl+Z")
    expect_equal((reader.pitch(note), reader.warnings()), ("G4", []))


def click_the_controls(reader):
    for control in "G♯ minor", "A♯ minor", "D minor", "Octave down", RESPELLING, "Transposed back":
        reader.scroll_to(control)
        click_in_place(reader, control)
    expect_equal(reader.pitch("#part-horn-0"), "D3")


def step_down_by_semitones(reader):
    first_notes = click_in_place(reader, "Semitone down", times=6)
    expect_equal(first_notes, ["C♯4", "C4", "B3", "B♭3", "A3", "G♯3"])


def undo_and_redo_by_button(reader):
    # One of the steps is another song, which on a phone takes a line out of the second chapter.
    reader.ask("choose", "Start from", "Twinkle, Twinkle, Little Star")
    reader.find_and_click("C♯ major", "Octave down")
    for control, first_notes in ("Undo", ["C♯4", "C4", "D4"]), ("Redo", ["C4", "C♯4", "C♯3"]):
        reader.scroll_to(control)
        expect_equal(click_in_place(reader, control, times=3), first_notes)


def click_at_the_foot_of_the_score(reader):
    # On a desktop the controls stick to the window, until the score's foot pushes them off it.
    for control in "G♯ minor", "Transposed back", "As written", "A♯ minor", "D minor":
        reader.scroll_to("#line-saxophone .lines", 440)
        click_in_place(reader, control)
    expect_equal(reader.pitch("#concert-0"), "D4")


def click_what_the_window_cuts_off(reader):
    """Only a sliver of each thing shows, and a browser may want to bring the rest into view."""
    reader.ask("choose", "Start from", "Für Elise")  # Undo is then enabled too.
    for target in reader.ask("enabledIn", "#score :is(.controls, #line-horn)"):
        for side, edge, y in ("bottom", 8, 4), ("top", 792, 796):
            # The controls come unstuck once the score itself is cut off on that side.
            reader.scroll_to("#score", edge, side)
            reader.scroll_to(target, edge, side)
            expect_equal(round(reader.edge(target, side)), edge)
            reader.watch(target)
            reader.click_at(reader.ask("middle", target)[0], y)
            reader.expect_still(f"when its {side} edge was clicked")


def undo_with_nothing_focused(reader):
    # A button loses the focus when its press disables it, and some browsers never give it any.
    click_in_place(reader, "Octave down")
    reader.ask("() => document.activeElement.blur()")
    reader.press("Ctrl+z")
    reader.expect_still("after Ctrl+Z")
    expect_equal(reader.pitch("#concert-0"), "D4")


def undo_from_another_chapter(reader):
    for chapter, is_clicked in ("#one-note", False), ("#rehearsal .slip", True):
        reader.find_and_click("A♯ minor")
        reader.scroll_to(chapter, 80)
        if is_clicked:
            reader.click(chapter)
        before = reader.scroll_y()
        reader.press("Ctrl+z")
        expect_equal(reader.pitch("#concert-0"), "D4")
        if not reader.has_anchoring:
            expect_equal(reader.scroll_y(), before)


def change_the_octave_above_the_tallest_staves(reader):
    reader.ask("choose", "I play", "Piccolo")
    reader.ask("choose", "The part says", "Baritone Saxophone in E♭")
    for control in "Octave up", "Octave down", "Octave down":
        reader.scroll_to(control, 80)
        click_in_place(reader, control)
    assert ": D2 " in reader.ask("it => find(it).ariaLabel", "#part-needed .staff")


def use_anything_anywhere(reader):
    """Each step scrolls somewhere new, uses a note or a control, and then undoes and redoes."""
    choose = random.Random(f"{reader.size} {reader.has_anchoring}")
    for _ in range(16):
        line = "#line-" + choose.choice(["concert", "flute", "clarinet", "horn", "saxophone"])
        reader.scroll_to(f"{line} .lines", choose.uniform(200, 600))
        if choose.random() < 0.5:
            note = f"{line} .handle:nth-of-type({choose.randint(1, 13)})"
            reader.watch(f"{line} .lines")
            x, y = reader.ask("middle", note)
            to_y = y + choose.randint(-70, 70)
            pointer = "finger" if choose.random() < 0.5 else "mouse"
            if pointer == "finger":
                reader.tap(note)
            with reader.dragging(x, y, to_y, pointer):
                reader.expect_still(f"while {note} was dragged")
            reader.expect_still(f"when {note} was let go")
        else:
            click_in_place(reader, choose.choice(reader.ask("enabledIn", "#score .controls")))
        for keys in "Ctrl+z", "Ctrl+Shift+z":
            reader.press(keys)
            reader.expect_still(f"after {keys}")


CASES = [
    drag_a_note_away_and_back,
    step_a_note_and_undo,
    click_the_controls,
    step_down_by_semitones,
    undo_and_redo_by_button,
    click_at_the_foot_of_the_score,
    click_what_the_window_cuts_off,
    undo_with_nothing_focused,
    undo_from_another_chapter,
    change_the_octave_above_the_tallest_staves,
    use_anything_anywhere,
]

run_and_exit([
    Visit(case, size=size, has_anchoring=has_anchoring)
    for case in CASES
    for size in (PHONE, DESKTOP)
    for has_anchoring in (True, False)
])
