"""A rhythm whose strokes can be read back, both off the tape and off the chart."""
import re

# Each seat has one dip, on a side that follows no pattern, so a lost or repeated stroke shows.
SIDES = "LRRLLLRLRRRLRLLRRLRLLLRRLRRRLLRLRLLRRRLLLRLRRLLR"
LEFT, RIGHT = ("".join("d" if side == own else "." for side in SIDES) for own in "LR")
LINK = f"#lake/fours/{LEFT}/{RIGHT}/480"
STEP_SECONDS = 60 / 480

# The tape's silence shows that the crew has stopped, and that the last stroke has reached the ear.
WHOLE_TAPE = """
  await until(async () => (await tape(-1.2)).left.every(sample => !sample));
  return tape();
"""


def energy(samples):
    return sum(sample * sample for sample in samples) / len(samples)


def strokes_heard(recording):
    """The time and side of each stroke. A pause takes them off the beat, so this looks for their starts."""
    left, right, rate = recording["left"], recording["right"], recording["rate"]
    strokes, at, length = [], 0, round(0.9 * STEP_SECONDS * rate)
    while at < len(left):
        if abs(left[at] - right[at]) > 0.1:
            strokes.append((at / rate, "L" if energy(left[at:at + length]) > energy(right[at:at + length]) else "R"))
            at += length
        at += 1
    return strokes


def sides_inked(page):
    path = page.run("return document.querySelector('.ticks.is-dip').getAttribute('d')")
    return "".join("L" if float(tip) < float(root) else "R" for root, tip in re.findall(r"M(\S+) \S+?L(\S+) ", path))
