#!/usr/bin/env python3
"""Checks that the pen gets just the strokes that the speakers played, with real sound in Chromium.

It reads the strokes off the tape and off the chart, once the crew has stopped. A slow machine rows
further, and gets the same verdict.
"""
import re

import studio
from dips import LINK, SIDES, STEP_SECONDS, sides_inked, strokes_heard

# The first stall is longer than a loop. The swap and the pause each arrive while beats are waiting.
STALL = """
  press("Row");
  await until(() => stepsInked() > 0);
  freeze(6500);
  press("Swap sides");
  const inked = stepsInked();
  await until(() => stepsInked() > inked + 24);
  freeze(1000);
  press("Pause");
"""

# With these headphones, eight strokes or more are still on their way to the ear when the crew stops.
SLOW_HEADPHONES = """
  window.AudioContext = class extends AudioContext {
    constructor() { super({ sampleRate: %d }) }
    get outputLatency() { return %f }
  };
  press("Row");
  await until(() => stepsInked() > 0);
  const seconds = await secondsTaped();
  press("Pause");
  return seconds - (await tapeNode).context.outputLatency;
"""

# The last strokes of the trial reach the page after another rhythm has been put on the boat.
LOAD_LATE_TRIAL = """
  Object.defineProperty(AudioContext.prototype, "outputLatency", { value: 1 });
  const rhythm = () => [...document.querySelectorAll(".rower")].map(rower => rower.ariaLabel).join();
  const rowed = rhythm();
  press("Row");
  await until(() => stepsInked() > 20);
  press("Rain on Tin");
  press("Restart");
  await until(() => document.querySelector(".pencil"));
  press("Load");
  await until(() => !document.querySelector(".shelf [aria-pressed=true]"));
  return rhythm() == rowed;
"""

# The page stops asking for beats during a pause, and a phone may suspend its sound as well.
WAKE = """
  await (await tapeNode).context.suspend();
  press("Restart");
  await until(() => stepsInked() == 0);
  const seconds = await secondsTaped();
  press("Row");
  await until(() => stepsInked() > 1);
  return (await tape(seconds)).left.some(sample => sample);
"""

# With no sound, the page itself has to make up the seven steps that a stall took.
SILENT_STALL = """
  delete window.AudioContext;
  press("Row");
  await until(() => stepsInked() > 0 && document.querySelector(".alert"));
  const inked = stepsInked();
  freeze(900);
  await until(() => stepsInked() > inked);
  return stepsInked() - inked;
"""


def compare_pen_with_tape(page):
    times, heard = strokes_heard(page)
    steps = [int(time / STEP_SECONDS) for time in times]
    assert steps == list(range(len(heard))), f"the strokes weren't one to a step: {steps}"
    page.run(f"await until(() => stepsInked() >= {len(heard)}).catch(() => {{}})")
    inked = sides_inked(page)
    assert inked == heard, f"the pen and the speakers disagree:\nheard {heard}\ninked {inked}"
    assert page.run("return stepsInked()") == len(heard), "the hull didn't move once for each stroke"

    splashes = page.run("return [...document.querySelectorAll('.rower:has(.splash)')].map(rower => rower.id)")
    rowers = [f"rower-{'left' if side == 'L' else 'right'}-{step % 48 + 1}" for step, side in enumerate(heard)]
    assert sorted(splashes) == sorted(rowers[-6:]), f"the last strokes weren't by {splashes}"
    return heard


def main():
    with studio.open_page(LINK) as page:
        page.run(STALL)
        heard = compare_pen_with_tape(page)
        assert page.run(WAKE), "the pen went on after a pause, but the sound didn't"
    as_written = "".join("=" if side == SIDES[step % 48] else "x" for step, side in enumerate(heard))
    assert re.fullmatch("=+x+", as_written), f"the sides weren't swapped once, in mid-course: {as_written}"

    for rate, delay in [(96_000, 1), (48_000, 2), (44_100, 1), (16_000, 4)]:
        with studio.open_page(LINK) as page:
            assert page.run(SLOW_HEADPHONES % (rate, delay)) > -0.01, f"at {rate} Hz, a stroke was drawn before it was heard"
            assert compare_pen_with_tape(page).startswith(SIDES[:8 * delay])

    with studio.open_page(LINK) as page:
        assert page.run(LOAD_LATE_TRIAL), "a trial was logged with a rhythm that it didn't row"

    with studio.open_page(LINK) as page:
        assert page.run(SILENT_STALL) >= 7, "a stall slowed the silent crew"
    print("The pen follows the sound.")


main()
