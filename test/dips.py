"""A rhythm whose strokes can be read back, both off the tape and off the chart."""
import re

import tape

# Each seat has one dip, on a side that follows no pattern, so a lost or repeated stroke shows.
SIDES = "LRRLLLRLRRRLRLLRRLRLLLRRLRRRLLRLRLLRRRLLLRLRRLLR"
LEFT, RIGHT = ("".join("d" if side == own else "." for side in SIDES) for own in "LR")
PACE = 480
LINK = f"#lake/fours/{LEFT}/{RIGHT}/{PACE}"
STEP_SECONDS = tape.step_seconds(PACE)


def strokes_heard(page):
    """Waits for the crew to stop, and gives the time of each stroke on the tape, and their sides, as in "LRR".

    The thump is the same in both ears, so any difference between them is a stroke. A pause takes the
    strokes off the beat, so this looks for their starts.
    """
    recording = tape.whole(page)
    left, right, rate = recording.left, recording.right, recording.rate
    times, sides, at, length = [], "", 0, round(0.9 * STEP_SECONDS * rate)
    while at < len(left):
        if abs(left[at] - right[at]) > 0.1:
            times.append(at / rate)
            sides += "L" if tape.energy(left[at:at + length]) > tape.energy(right[at:at + length]) else "R"
            at += length
        at += 1
    return times, sides


def sides_inked(page):
    path = page.run("return document.querySelector('.ticks.is-dip').getAttribute('d')")
    return "".join("L" if float(tip) < float(root) else "R" for root, tip in re.findall(r"M(\S+) \S+?L(\S+) ", path))
