#!/usr/bin/env python3
"""Checks that nothing is drawn over a trial's number. A page test can't tell what's on top."""
import studio

# With every element open to the pointer, the one that a point hits is the one that's drawn on top.
COVERS = """
  document.head.insertAdjacentHTML("beforeend", "<style>.chart * { pointer-events: auto !important }</style>");
  document.querySelector(".chart").scrollIntoView();
  const found = new Set();
  function lookForCovers() {
    for (const number of document.querySelectorAll(".chart text")) {
      const { x, y, width, height } = number.getBoundingClientRect();
      for (const across of [0.2, 0.5, 0.8]) for (const down of [0.25, 0.5, 0.75]) {
        const top = document.elementFromPoint(x + across * width, y + down * height);
        if (top != number) found.add(`${top?.closest("[class]").classList} over ${number.textContent}`);
      }
    }
  }
"""

ROW_HOME = """
  press("Row");
  await until(() => document.querySelector(".stamp"));
  press("Pause");
  await Promise.allSettled(document.getAnimations().map(animation => animation.finished));
  lookForCovers();
  return [document.querySelector(".chart text").textContent, ...found];
"""


def main():
    with studio.open_page("#bend/fours/P.../P..d/600", size=(1366, 650)) as run:
        number, *covers = run(COVERS + ROW_HOME)
        assert number == "1" and not covers, covers
    print("The numbers can be seen.")


main()
