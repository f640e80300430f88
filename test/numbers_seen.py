#!/usr/bin/env python3
"""Checks that nothing is drawn over a trial's number. A page test can't tell what's on top."""
import json
import random

import studio

# With every element open to the pointer, the one that a point hits is the one that's drawn on top.
COVERS = """
  document.head.insertAdjacentHTML("beforeend", "<style>.sheet * { pointer-events: auto !important }</style>");
  document.querySelector(".chart").scrollIntoView();
  const found = new Set();
  function lookForCovers(isZoomed) {
    for (const animation of document.getAnimations()) animation.finish();
    for (const number of document.querySelectorAll(".chart text")) {
      const { x, y, width, height } = number.getBoundingClientRect();
      for (const across of [0.2, 0.5, 0.8]) for (const down of [0.25, 0.5, 0.75]) {
        const layers = document.elementsFromPoint(x + across * width, y + down * height), [top] = layers;
        if (isZoomed && !layers.some(layer => layer.matches(".chart *"))) continue;
        if (top?.parentNode != number.parentNode) found.add(`${top?.closest("[class]").classList} over ${number.textContent}`);
      }
    }
  }
"""

ROW_HOME = """
  press("Row");
  await until(() => document.querySelector(".stamp"));
  press("Pause");
  lookForCovers();
  return [document.querySelector(".chart text").textContent, ...found];
"""

# The boat goes over a crowd of numbers, which are then slid under the stamp, the note and the buttons.
ROW_AND_PAN = """
  localStorage.logbook = JSON.stringify(%s);
  dispatchEvent(new StorageEvent("storage", { key: "logbook", storageArea: localStorage }));
  await until(() => document.querySelectorAll(".chart text").length == 7);
  press("Row");
  await until(() => (lookForCovers(), stepsInked() > 24));
  press("Pause");
  press("Swap sides");
  await until(() => document.querySelector(".stamp") && document.querySelector(".strayed"));

  const frame = document.querySelector("[aria-label='The chart']");
  const round = ["ArrowLeft", "ArrowDown", "ArrowRight", "ArrowUp"].flatMap(key => Array(8).fill(key));
  for (const key of ["+", ...round, "+", ...round]) {
    frame.dispatchEvent(new KeyboardEvent("keydown", { key, bubbles: true }));
    await new Promise(requestAnimationFrame);
    lookForCovers(true);
  }
  return [...found];
"""


def close_trials(dice):
    """Seven trials that run aground close to one another, and to the rhythm that's rowed over them."""
    for number in range(7, 14):
        left, right = ["pull"] * 48, dice.choices(["rest", "dip", "dip", "pull"], k=48)
        rowed = [{"left": "pull", "right": stroke} for stroke in right]
        yield {"number": number, "rhythm": {"left": left, "right": right}, "rowed": rowed, "verdict": "open"}


def main():
    with studio.open_page("#bend/fours/P.../P..d/600", size=(1366, 650)) as page:
        number, *covers = page.run(COVERS + ROW_HOME)
        assert number == "1" and not covers, covers

    dice = random.Random(1)
    for size in [(1366, 650), (700, 600), (390, 800)]:
        with studio.open_page("#bend/fours/P/d/480", size=size) as page:
            covers = page.run(COVERS + ROW_AND_PAN % json.dumps({"pages": [["bend", list(close_trials(dice))]]}))
            assert not covers, f"at {size}: {covers}"
    print("The numbers can be seen.")


main()
