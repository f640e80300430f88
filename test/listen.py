#!/usr/bin/env python3
"""Listens to the built page in Chromium. The page tests can't, since their audio thread stands still."""
from tape import energy, record

FIRST_PACE = 408


def main():
    plain = record()
    edited = record(during="await editAndFreeze()")
    swapped = record(before="press('Swap sides')")

    # The page opens with a dip on the right of seat 3, and one on the left of seat 4.
    third, fourth = (plain.of_seat(seat, FIRST_PACE) for seat in (3, 4))
    assert energy(third.right) > 2 * energy(third.left), "a right stroke is in the left ear"
    assert energy(fourth.left) > 2 * energy(fourth.right), "a left stroke is in the right ear"
    assert edited == plain, "editing moved the beat"
    assert swapped == plain.mirrored(), "a swap isn't a mirror"
    print("The page sounds as it should.")


main()
