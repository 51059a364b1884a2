#!/usr/bin/env python3
"""Checks that the built page fits its window, and that each figure's buttons and words fit too.

This is a script because a page test can't change the browser's default font.
"""
import sys

sys.dont_write_bytecode = True

from visits import Visit, run_and_exit

# Lists whatever sticks out of the thing that should hold it.
MISFITS = """async () => {
  await frames(2)
  const found = [], page = document.documentElement
  const expectInside = (inner, outer, complaint) => {
    const above = outer.top - inner.top || 0, below = inner.bottom - outer.bottom || 0
    const excess = Math.max(outer.left - inner.left, inner.right - outer.right, above, below)
    if (excess > 0.5) found.push(`${complaint} by ${Math.round(excess)} px`)
  }
  const insideMargins = figure => {
    const { left, right } = figure.getBoundingClientRect()
    const margin = figure.clientLeft + parseFloat(getComputedStyle(figure).paddingLeft)
    return { left: left + margin, right: right - margin }
  }

  expectInside({ left: 0, right: page.scrollWidth }, { left: 0, right: page.clientWidth }, "the page is too wide")
  for (const figure of document.querySelectorAll("figure")) {
    const texts = document.createTreeWalker(figure, NodeFilter.SHOW_TEXT), words = new Range()
    while (texts.nextNode()) {
      words.selectNodeContents(texts.currentNode)
      for (const line of words.getClientRects()) {
        expectInside(line, figure.getBoundingClientRect(), `${words} runs off #${figure.id}`)
      }
    }
  }
  for (const button of document.querySelectorAll("button")) {
    const edges = button.getBoundingClientRect(), label = new Range()
    expectInside(edges, insideMargins(button.closest("figure")), `${labelOf(button)} sticks out`)
    label.selectNodeContents(button)
    expectInside(label.getBoundingClientRect(), edges, `${labelOf(button)} overruns its button`)
  }
  for (const control of document.querySelectorAll("#score .controls > *")) {
    const limits = { left: insideMargins(find("#score")).left, right: box("#line-concert .staff").right }
    expectInside(control.getBoundingClientRect(), limits, "the score's controls pass its staves")
  }
  return [...new Set(found)]
}"""


def solve_guesses(reader, count):
    for tab in range(1, count + 1):
        reader.find_and_click(f"#guess [role=tab]:nth-of-type({tab})", "#guess .ghost")
    assert reader.ask("() => document.querySelectorAll('#guess .tick').length") == count


def leave_it_fresh(_reader):
    pass


def tick_every_tab(reader):
    solve_guesses(reader, 4)


def bring_out_the_longest_words(reader):
    reader.ask("choose", "I play", "Soprano Saxophone in B♭")
    reader.ask("choose", "The part says", "Baritone Saxophone in E♭")
    reader.find_and_click("A♯ minor", "Octave up", "Respell a part if it has a simpler key")
    reader.find_and_click("#tune-1", "#editor .segmented :last-child", "#rehearsal .slip:last-child")

    # That brings out the button "Try the saxophone".
    solve_guesses(reader, 3)


# The narrowest window that each default font has to fit.
NARROWEST = {16: 320, 18: 360, 20: 360}

# Phones get the most tries. The rest are on each side of every change of layout, in any font.
WIDTHS = [*range(320, 500, 10), 560]
WIDTHS += [640, 641, 700, 701, 721, 788, 800, 801, 876, 900, 901, 1024, 1200, 1350, 1500]


def fit_every_width(reader, prepare, pointer):
    prepare(reader)
    reader.use_a_touch_screen(pointer == "touch")
    misfits = []
    for font, narrowest in NARROWEST.items():
        reader.page.call("Page.setFontSizes", fontSizes={"standard": font})
        for width in WIDTHS[WIDTHS.index(narrowest):]:
            reader.resize((width, 800))
            misfits += [f"\n  at {width} px, font {font}: {misfit}" for misfit in reader.ask(MISFITS)]
    assert not misfits, "".join(misfits)


run_and_exit([
    Visit(fit_every_width, prepare, pointer)
    for prepare in (leave_it_fresh, tick_every_tab, bring_out_the_longest_words)
    for pointer in ("touch", "mouse")
])
