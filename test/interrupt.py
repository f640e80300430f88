#!/usr/bin/env python3
"""Suspends the real sound in Chromium, as a phone does for a call."""
import studio

CALL_ON_THE_BEND = """
  press("Row");
  await until(() => stepsInked() >= 20);
  await (await tapeNode).context.suspend();
  await until(isPaused);
  press("Row");
  await until(() => document.querySelector(".stamp"));
  return document.querySelector(".log tbody").innerText;
"""


def main():
    with studio.open_page("#bend/fours/P.../P..d/600") as run:
        log = run(CALL_ON_THE_BEND).split()
        assert log == ["1", "home", "best", "121", "Load"], f"a call spoiled the trial: {log}"
    print("The crew waits for the sound.")


main()
