#!/usr/bin/env python3
"""Checks that the picture keeps time with the sound. Run `stet build` first.

A busy machine would fail it, since a page that stalls shows its strokes late. So it's kept out of the gate.
"""
import pathlib
import sys

sys.path.append(str(pathlib.Path(__file__).parent.parent / "test"))
import studio

PULSE_AT_THREE_SECONDS = """
  await until(async () => await secondsTaped() >= 3);
  return document.querySelector(".pulse .left").id;
"""

# Restarts while the bow's first splash is still on the water, and counts the splashes that it makes.
RESTART_EARLY = """
  let splashes = 0;
  document.querySelector("#rower-left-1").addEventListener("animationstart", event => {
    if (event.target.matches(".splash")) splashes++;
  });
  press("Row");
  await until(() => document.querySelector(".pulse #rower-left-3"));
  press("Restart");
  await new Promise(go => setTimeout(go, 500));
  return splashes;
"""


def main():
    with studio.open_page() as page:
        assert page.run(RESTART_EARLY) == 2, "a stroke after a restart was heard but not seen"

    # Three seconds is 0.06 seconds into seat 21, and the speakers are about that far behind.
    for script in ("press('Row')", "press('Row'); await editAndFreeze()"):
        with studio.open_page() as page:
            page.run(script)
            pulse = page.run(PULSE_AT_THREE_SECONDS)
        assert pulse in ("rower-left-20", "rower-left-21"), pulse
    print("The picture keeps time with the sound.")


main()
