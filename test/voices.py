#!/usr/bin/env python3
"""Listens to the high voice in Chromium, as it's chosen by a link, by its drop-down and by a swap."""
import cmath

import studio
from tape import first_seconds, record

PACE = 480

CHOOSE = """
  const voices = document.querySelector("[aria-label=Voices]");
  voices.value = "%s";
  voices.dispatchEvent(new Event("change", { bubbles: true }));
"""

# Gives the tape's times from just before the choice, and from when it must have been heard.
CHOOSE_ON_THE_WAY = """
  press("Row");
  await until(async () => await secondsTaped() > 0.5);
  const before = await secondsTaped(), inked = stepsInked();
  %s
  await until(async () => stepsInked() > inked && await secondsTaped() > before + 0.3);
  const later = stepsInked();
  await until(() => stepsInked() > later);
  return [before, await secondsTaped()];
""" % (CHOOSE % "right_high")


def note_on(recording, seat):
    """The strongest pitch on this seat. The thump is the same in both ears, so their difference has none."""
    heard = recording.of_seat(seat, PACE, share=0.5)
    stroke = [right - left for left, right in zip(heard.left, heard.right)]

    def strength(pitch):
        turn = cmath.exp(2j * cmath.pi * pitch / heard.rate)
        return abs(sum(sample * turn**i for i, sample in enumerate(stroke)))

    return max(range(120, 700, 2), key=strength)


def main():
    answer = f"lake/fours/P.../..P./{PACE}"
    with studio.open_page("#" + answer) as page:
        before, after = page.run(CHOOSE_ON_THE_WAY)
        seconds = int(after) + 2
        changed = first_seconds(page, seconds)
    alike, high = (record(mark + answer, seconds=seconds) for mark in ("#", "#right-high/"))

    # Every sound has died away in half a second.
    start, end = round(before * alike.rate), round((after + 0.5) * alike.rate)
    assert changed.right[:start] == alike.right[:start], "the sound changed before the choice did"
    assert changed.right[end:] == high.right[end:] != alike.right[end:], "the choice wasn't heard on the beat"
    for seat in (3, 7, 11):
        assert 1.9 < note_on(high, seat) / note_on(alike, seat) < 2.1, f"seat {seat} isn't an octave up"

    swapped = record("#right-high/" + answer, before="press('Swap sides')", seconds=seconds)
    assert swapped == high.mirrored(), "a swap isn't a mirror"

    winded = "PPP" + "d" * 45
    raced = record(f"#race/reach/fours/P/P/{PACE}", before=CHOOSE % "left_high", seconds=2)
    assert raced == record(f"#left-high/reach/fours/{winded}/{winded}/{PACE}", seconds=2), "a winded pull isn't its side's dip"
    assert raced.left != raced.right, "a race has no high voice"
    print("The high voice sounds as it should.")


main()
