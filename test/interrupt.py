#!/usr/bin/env python3
"""Suspends the real sound in Chromium, as a phone does for a call."""
import itertools
import json
import random

import studio
from dips import LINK, SIDES, sides_inked, strokes_heard

CALL_ON_THE_BEND = """
  press("Row");
  await until(() => stepsInked() >= 20);
  await (await tapeNode).context.suspend();
  await until(isPaused);
  press("Row");
  await until(() => document.querySelector(".stamp"));
  return document.querySelector(".log tbody").innerText;
"""

# Gives the times on the tape between which nobody had asked the crew to row.
ANY_CALL = """
  const [delay, comesBack, isHidden, isFrozen] = %s;
  const inked = stepsInked(), setTimer = setTimeout;
  press("Row");
  await until(() => stepsInked() > inked);

  // A browser holds up the timers of a page that's hidden behind a call.
  if (isHidden) window.setTimeout = (go, wait) => setTimer(go, Math.max(wait, 600));
  await new Promise(go => setTimer(go, delay));
  const { context } = await tapeNode, suspended = context.suspend();
  if (isFrozen) freeze(300);
  await suspended;
  const from = await secondsTaped();
  window.setTimeout = setTimer;
  await until(isPaused);

  if (comesBack) {
    await secondsTaped();
    await context.resume();
    await until(async () => await secondsTaped() > from + 0.5);
  }
  return [from, await secondsTaped()];
"""


def main():
    with studio.open_page("#bend/fours/P.../P..d/600") as page:
        log = page.run(CALL_ON_THE_BEND).split()
        assert log == ["1", "home", "best", "121", "Load"], f"a call spoiled the trial: {log}"

    dice = random.Random(1)
    calls = [[dice.randrange(30, 155), *kind] for kind in itertools.product([False, True], repeat=3) for _ in range(2)]
    with studio.open_page(LINK) as page:
        pauses = [page.run(ANY_CALL % json.dumps(call)) for call in calls]
        (times, heard), inked = strokes_heard(page), sides_inked(page)
    assert heard == inked == (SIDES * 6)[:len(heard)], f"a stroke was skipped or repeated:\nheard {heard}\ninked {inked}"

    # A stroke that had only just begun takes a few milliseconds to get loud.
    for call, (start, end) in zip(calls, pauses):
        assert not any(start + 0.01 < time < end for time in times), f"the crew rowed unasked after {call}"
    print("The crew waits for the sound.")


main()
