#!/usr/bin/env python3
"""Checks the contrast of the words on buttons. A page test can't see colors."""
import studio

STATES = [[], ["hover"], ["focus", "focus-visible", "focus-within"], ["hover", "active", "focus", "focus-within"]]

# Gives each enabled button's words, with their contrast against all that's painted under them.
CONTRASTS = """
  for (const animation of document.getAnimations()) if (animation.effect.getTiming().iterations < Infinity) animation.finish();
  const pen = new OffscreenCanvas(1, 1).getContext("2d", { willReadFrequently: true });
  function paint(color, opacity) {
    Object.assign(pen, { fillStyle: color, globalAlpha: opacity }).fillRect(0, 0, 1, 1);
    const [r, g, b] = [...pen.getImageData(0, 0, 1, 1).data].map(level => level / 255)
      .map(level => level <= 0.04045 ? level / 12.92 : ((level + 0.055) / 1.055) ** 2.4);
    return 0.2126 * r + 0.7152 * g + 0.0722 * b + 0.05;
  }
  const styles = element => element ? [...styles(element.parentElement), getComputedStyle(element)] : [];
  function contrast(element) {
    // The words may lie on one of the squared paper's heavy lines.
    const [paper, ...layers] = styles(element);
    paint(paper.backgroundColor, 1);
    let behind = paint(paper.getPropertyValue("--heavy"), 1), opacity = 1;
    for (const style of layers) behind = paint(style.backgroundColor, opacity *= style.opacity);
    const words = paint(getComputedStyle(element).color, opacity);
    return Math.max(words / behind, behind / words);
  }
  const wordsOf = element => [...element.childNodes].filter(node => node instanceof Text).map(node => node.data).join("").trim();
  return [...document.querySelectorAll("button:enabled, button:enabled *")]
    .filter(element => wordsOf(element) && element.checkVisibility())
    .map(element => [wordsOf(element), contrast(element)]);
"""

ASK_TO_RUB_OUT = """
  press("Row");
  await until(() => document.querySelector(".stamp"));
  press("Pause");
  press("Rub out");
  await until(() => document.querySelector("dialog[open]"));
"""

FAIL_TO_SAVE = """
  press("Cancel");
  fillStorage(0);
  location.hash = "#lake/fours/PS.d/d.SP/408";
  await until(() => document.querySelector("#notices"));
"""

SHOW_THE_HELP = """
  document.querySelector("[aria-label=Help]").click();
  await until(() => document.querySelector("dialog[open]"));
"""

SHOW_A_TOAST_IN_RACE = """
  press("Close");
  press("Race");
  press("Long Reach");
  press("Even Keel");

  // On a busy machine the toast would time out before it had been measured.
  const setTimer = setTimeout;
  window.setTimeout = (go, wait) => setTimer(go, wait > 1000 ? 600_000 : wait);
  location.hash = "#cut-short";
  await until(() => document.querySelector(".toast"));
"""

# Each goes on from the one before, and has to show these buttons among the rest.
SCENES = [
    ("", ["Row", "Practice", "In turn", "Swap sides", "Open Lake", "First Light"]),
    (ASK_TO_RUB_OUT, ["Cancel", "Rub them out", "Restart", "Rub out", "Load", "Outcome"]),
    (FAIL_TO_SAVE, ["Dismiss"]),
    (SHOW_THE_HELP, ["Close"]),
    (SHOW_A_TOAST_IN_RACE, ["Take the rival's rhythm", "×"]),
    ('press("Row")', ["Pause"]),
]


def put_in_state(tab, root, state):
    """Gives the state to every button at once, and to the log's rows, which light up round theirs."""
    for node in tab.call("DOM.querySelectorAll", nodeId=root, selector="button:not(.rower), tr")["nodeIds"]:
        tab.call("CSS.forcePseudoState", nodeId=node, forcedPseudoClasses=state)


def faint_words(size, scheme):
    with studio.open_page("#reach/fours/P/P/600", size=size) as page:
        page.tab.call("Emulation.setEmulatedMedia", features=[{"name": "prefers-color-scheme", "value": scheme}])
        page.tab.call("DOM.enable")
        page.tab.call("CSS.enable")
        root = page.tab.call("DOM.getDocument")["root"]["nodeId"]
        for scene, expected in SCENES:
            page.run(scene)
            seen = set()
            for state in STATES:
                put_in_state(page.tab, root, state)
                for words, contrast in page.run(CONTRASTS):
                    seen.add(words)
                    if contrast < 4.5:
                        yield words, " ".join(state), round(contrast, 2)
            assert seen >= set(expected), f"{expected} aren't all among {seen}"


def main():
    for size, scheme in [((1366, 650), "light"), ((390, 844), "dark")]:
        faint = sorted(set(faint_words(size, scheme)))
        assert not faint, f"at {size}, these can't be read: {faint}"
    print("The buttons can be read.")


main()
