"""Records the page's sound, by way of tape.js. All times are the tape's own, so a slow machine gets the same answers."""
import dataclasses

import studio


def step_seconds(pace):
    return 60 / pace


def energy(samples):
    return sum(sample * sample for sample in samples) / len(samples)


@dataclasses.dataclass(repr=False)
class Recording:
    """Two are equal if they have the same samples in each ear."""
    left: list
    right: list
    rate: int

    def mirrored(self):
        return Recording(self.right, self.left, self.rate)

    def between(self, start, end):
        """The part between these times, in seconds."""
        part = slice(round(start * self.rate), round(end * self.rate))
        return Recording(self.left[part], self.right[part], self.rate)

    def of_seat(self, seat, pace, share=1):
        """This seat's step in the first loop, or a share of it. Seats are numbered from 1."""
        return self.between((seat - 1) * step_seconds(pace), (seat - 1 + share) * step_seconds(pace))


def read(page, ready, times):
    found = page.run(f"await until(async () => {ready}); return tape({times})")
    return Recording(found["left"], found["right"], found["rate"])


def first_seconds(page, seconds):
    return read(page, f"await secondsTaped() >= {seconds}", f"0, {seconds}")


def whole(page):
    """Waits for a silence, which shows that the crew has stopped, and that the last stroke has reached the ear."""
    return read(page, "(await tape(-1.2)).left.every(sample => !sample)", "")


def record(link="", before="", during="", seconds=3):
    """What a new visitor hears on pressing Row. `before` and `during` are JavaScript to run."""
    with studio.open_page(link) as page:
        page.run(before)
        page.run("press('Row');" + during)
        return first_seconds(page, seconds)
