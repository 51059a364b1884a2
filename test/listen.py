#!/usr/bin/env python3
"""Presses the built page's buttons, records what reaches the loudspeakers, and takes it down by ear.

The page tests stop at the tones that the synthesizer is asked for. This goes on to the sound.
"""
import json
import os
import pathlib
import sys

sys.dont_write_bytecode = True

from chromium import browser_for
from ear import BEAT, Recording

RECORDER = pathlib.Path(__file__).with_name("recorder.js").read_text()

# MIDI numbers, with a word for each beat. Each ends with a rest, to show that the sound stops.
MOUNTAIN_KING = "62 64 65 67 69 65 69 - 68 64 68 - 67 63 67 - ."
TWINKLE = "60 60 67 67 69 69 67 - ."
IN_HAND, NEEDED = "Hear the part in your hand", "Hear the part you need"


def against_piano(semitones, tune=MOUNTAIN_KING):
    """The tune, with a second voice this far above it."""
    def both(word):
        return "+".join(map(str, sorted([int(word), int(word) + semitones])))
    return " ".join(both(word) if word.isdigit() else word for word in tune.split())


# Each case has the buttons to press, and what should be heard. A button that's paired with a number
# is pressed after that many beats, and the others are pressed at the start.
CASES = [
    (["Hear your tune"], MOUNTAIN_KING),
    (["Hear Flute"], MOUNTAIN_KING),
    (["Hear Clarinet in B♭"], MOUNTAIN_KING),
    (["Hear Horn in F"], MOUNTAIN_KING),
    (["Hear Alto Saxophone in E♭"], MOUNTAIN_KING),
    (["Hear all four at once"], TWINKLE),
    # A low part, and a high one that's out of range and still has to be played.
    (["Octave down", "Hear Horn in F"], "50 52 53 55 57 53 57 - 56 52 56 - 55 51 55 - ."),
    (["Octave up", "B minor", "Hear Flute"], "83 85 86 88 90 86 90 - 89 85 89 - 88 84 88 - ."),
    # Each press is a semitone, even from C to B, and it stops what was playing.
    (["Semitone up", "Hear all four parts"], "63 65 66 68 70 66 70 - 69 65 69 - 68 64 68 - ."),
    (["Semitone down"] * 3 + ["Hear Flute", (3, "Semitone up")], "59 61 62 . . ."),
    # Each of the four has a pitch of its own here, so none can go missing from the mix.
    (["Hear them together"], "63+65+70+72 - - ."),
    # The clarinet has the flute's part.
    (
        ["“We copied the flute part for our clarinetist.”"],
        "60+62 62+64 63+65 65+67 67+69 63+65 67+69 - 66+68 62+64 66+68 - 65+67 61+63 65+67 - .",
    ),
    # A note sounds as a finger comes down on it, before a phone allows any sound.
    (["Your tune, note 1"], "62 ."),
    # A second press stops a tune, and another button takes over from it.
    (["Hear Flute", (2, "Hear Flute")], "62 64 . . ."),
    (["Hear Flute", (2, "Move the melody to the horn")], "62 64 " + TWINKLE),
    # The part in her hand is off by the distance that the last chapter states, and her own isn't.
    ([IN_HAND], against_piano(1)),
    ([NEEDED], MOUNTAIN_KING),
    (["I play: Oboe", IN_HAND], against_piano(3)),
    (["I play: Trumpet in B♭", "The part says: Horn in F", IN_HAND], against_piano(5)),
    (["I play: Piccolo", "The part says: Baritone Saxophone in E♭", IN_HAND], against_piano(33)),
    # The piano is hidden by the overtones of a tenor that's an octave low. A new choice stops both.
    (
        [
            "I play: Tenor Saxophone in B♭",
            "The part says: Clarinet in B♭",
            IN_HAND,
            (2, "The part says: Alto Saxophone in E♭"),
        ],
        "50 52 . . .",
    ),
]


def complaints(browser, buttons, wanted):
    presses = [(0, it) if isinstance(it, str) else (it[0] * BEAT, it[1]) for it in buttons]
    seconds = len(wanted.split()) * BEAT + 0.2
    call = f"record({json.dumps(presses)}, {seconds})"
    recording = Recording(**browser.evaluate_in_new_page(RECORDER, call))

    start = recording.first_sound()
    if start is None:
        yield "it's silent"
        return
    if start > 0.1:
        yield f"it starts {start:.2f} s after the press"
    if not all(0.05 < peak < 1 for peak in recording.peaks):
        yield f"one side is too quiet, or clips: the peaks are {recording.peaks}"
    if (heard := recording.dictation(start)) != wanted:
        yield f"heard  {heard}\n  wanted {wanted}"


def main():
    failed = 0
    with browser_for(os.environ["SITE"]) as browser:
        for buttons, wanted in CASES:
            if found := list(complaints(browser, buttons, wanted)):
                failed += 1
                print(buttons, *found, sep="\n  ")
        sounding = browser.evaluate_in_new_page(RECORDER, "tapEachFirst()")

    print(f"{len(CASES) - failed} of {len(CASES)} recordings sound right.")
    silent = [label for label, is_heard in sounding if not is_heard]
    print(f"{len(sounding) - len(silent)} of {len(sounding)} controls are heard at the first tap.")
    for label in silent:
        print(f"  {label} is silent")
    return 1 if failed or silent or not sounding else 0


sys.exit(main())
