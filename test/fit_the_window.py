#!/usr/bin/env python3
"""Checks that the built page fits its window, and that its buttons and their labels fit too.

This is a script because a page test can't change the browser's default font.
"""
import os
import sys

sys.dont_write_bytecode = True

from chromium import browser_for
from reader import new_reader

# Lists whatever sticks out of the thing that should hold it.
MISFITS = """async () => {
  await frames(2)
  const found = [], page = document.documentElement
  const expectInside = (inner, outer, complaint) => {
    const excess = Math.max(outer.left - inner.left, inner.right - outer.right)
    if (excess > 0.5) found.push(`${complaint} by ${Math.round(excess)} px`)
  }
  const insideMargins = figure => {
    const { left, right } = figure.getBoundingClientRect()
    const margin = figure.clientLeft + parseFloat(getComputedStyle(figure).paddingLeft)
    return { left: left + margin, right: right - margin }
  }

  expectInside({ left: 0, right: page.scrollWidth }, { left: 0, right: page.clientWidth }, "the page is too wide")
  for (const button of document.querySelectorAll("button")) {
    const edges = button.getBoundingClientRect(), label = new Range()
    expectInside(edges, insideMargins(button.closest("figure")), `${labelOf(button)} sticks out`)
    label.selectNodeContents(button)
    expectInside(label.getBoundingClientRect(), edges, `${labelOf(button)} overruns its button`)
  }
  for (const control of document.querySelectorAll("#score .controls > *")) {
    const limits = { left: insideMargins(find("#score")).left, right: box("#line-concert .staff").right }
    expectInside(control.getBoundingClientRect(), limits, "the score's controls pass its staves")
  }
  return [...new Set(found)]
}"""


def main():
    complaints = []
    with browser_for(os.environ["SITE"]) as browser:
        for width, font in (320, 16), (360, 16), (360, 20), (390, 20):
            with new_reader(browser, (width, 800), has_anchoring=True) as reader:
                reader.page.call("Emulation.setTouchEmulationEnabled", enabled=True)
                reader.page.call("Emulation.setScrollbarsHidden", hidden=True)
                reader.page.call("Page.setFontSizes", fontSizes={"standard": font})
                complaints += [f"{width} px, font {font}: {it}" for it in reader.ask(MISFITS)]

    print(*complaints, f"{len(complaints)} things don't fit.", sep="\n")
    return 1 if complaints else 0


sys.exit(main())
