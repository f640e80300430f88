#!/usr/bin/env python3
"""Listens to the built page in Chromium. The page tests can't, since their audio thread stands still.

It goes by the tape's own clock, so a slow machine gets the same answers.
"""
import studio

STEP_SECONDS = 60 / 408


def record(before="", during=""):
    with studio.open_page() as page:
        page.run(before)
        page.run("press('Row')")
        page.run(during)
        return page.run("await until(async () => await secondsTaped() >= 3); return tape(0, 3)")


def loudness(recording, ear, seat):
    start, end = (round(step * STEP_SECONDS * recording["rate"]) for step in (seat - 1, seat))
    return sum(sample * sample for sample in recording[ear][start:end])


def main():
    plain = record()
    edited = record(during="await editAndFreeze()")
    swapped = record(before="press('Swap sides')")

    # The page opens with a dip on the right of seat 3, and one on the left of seat 4.
    assert loudness(plain, "right", 3) > 2 * loudness(plain, "left", 3), "a right stroke is in the left ear"
    assert loudness(plain, "left", 4) > 2 * loudness(plain, "right", 4), "a left stroke is in the right ear"
    assert (edited["left"], edited["right"]) == (plain["left"], plain["right"]), "editing moved the beat"
    assert (swapped["right"], swapped["left"]) == (plain["left"], plain["right"]), "a swap isn't a mirror"
    print("The page sounds as it should.")


main()
