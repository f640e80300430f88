#!/usr/bin/env python3
"""Checks the contrast of the words on buttons. A page test can't see colors."""
import json

import studio

# Gives each enabled control's words, with their contrast against all that's painted under them.
CONTRASTS = """
  for (const animation of document.getAnimations()) if (animation.effect.getTiming().iterations < Infinity) animation.finish();
  const pen = new OffscreenCanvas(1, 1).getContext("2d", { willReadFrequently: true });
  function paint(color, opacity) {
    Object.assign(pen, { fillStyle: color, globalAlpha: opacity }).fillRect(0, 0, 1, 1);
    const [r, g, b] = [...pen.getImageData(0, 0, 1, 1).data].map(level => level / 255)
      .map(level => level <= 0.04045 ? level / 12.92 : ((level + 0.055) / 1.055) ** 2.4);
    return 0.2126 * r + 0.7152 * g + 0.0722 * b + 0.05;
  }
  const styles = element => element ? [...styles(element.parentElement), getComputedStyle(element)] : [];
  function contrast(element) {
    let behind = paint("white", 1), opacity = 1;
    for (const style of styles(element)) behind = paint(style.backgroundColor, opacity *= style.opacity);
    const words = paint(getComputedStyle(element).color, opacity);
    return Math.max(words / behind, behind / words);
  }
  const wordsOf = element => [...element.childNodes].filter(node => node instanceof Text).map(node => node.data).join("").trim();
  return [...document.querySelectorAll(%s)]
    .filter(element => wordsOf(element) && element.checkVisibility())
    .map(element => [wordsOf(element), contrast(element)]);
"""

ASK_TO_RUB_OUT = """
  press("Row");
  await until(() => document.querySelector(".stamp"));
  press("Pause");
  press("Rub out");
  await until(() => document.querySelector("dialog[open]"));
"""

FAIL_TO_SAVE = """
  press("Cancel");
  fillStorage(0);
  location.hash = "#lake/fours/PS.d/d.SP/408";
  await until(() => document.querySelector("#notices"));
"""


def check(run, selector, expected):
    found = run(CONTRASTS % json.dumps(selector))
    assert set(expected) <= {words for words, _ in found}, f"{expected} aren't all among {found}"
    faint = [(words, round(contrast, 2)) for words, contrast in found if contrast < 4.5]
    assert not faint, f"these can't be read: {faint}"


def main():
    with studio.open_page("#reach/fours/P/P/600") as run:
        run(ASK_TO_RUB_OUT)
        check(run, "dialog button", ["Cancel", "Rub them out"])
        run(FAIL_TO_SAVE)
        check(run, "#notices button", ["Dismiss"])
    print("The buttons can be read.")


main()
