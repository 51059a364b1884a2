#!/usr/bin/env python3
"""Checks that a part in the last chapter has the color that its family has in the score.

This is a script because a page test can't ask what color the styles give a note.
"""
import sys

sys.dont_write_bytecode = True

from visits import Visit, expect_equal, run_and_exit


def colors_in(reader, line):
    fills = "it => [...document.querySelectorAll(it)].map(note => getComputedStyle(note).fill)"
    return set(reader.ask(fills, f"{line} .note"))


def play_an_a_clarinet_from_a_tenors_part(reader):
    reader.ask("choose", "I play", "Clarinet in A")
    reader.ask("choose", "The part says", "Tenor Saxophone in B♭")
    saxophone, clarinet = colors_in(reader, "#line-saxophone"), colors_in(reader, "#line-clarinet")
    assert len(saxophone) == len(clarinet) == 1 and saxophone != clarinet, "they share a color"
    expect_equal(colors_in(reader, "#part-in-hand"), saxophone)
    expect_equal(colors_in(reader, "#part-needed"), clarinet)


run_and_exit([Visit(play_an_a_clarinet_from_a_tenors_part)])
