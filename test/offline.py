#!/usr/bin/env python3
"""Has the server fail just as the page fetches its sound."""
import json
import random

import studio
from dips import LINK, SIDES, sides_inked, strokes_heard

UNFETCHED = "The sound couldn't be fetched, so the crew rows in silence. Row will try again."
UNABLE = "This browser won't make sound here, so the crew rows in silence."

ROW_TO_TEN = """
  press("Row");
  await until(() => stepsInked() >= 10);
  press("Pause");
  return warning();
"""

ROW_HOME = """
  press("Row");
  await until(() => document.querySelector(".stamp"));
  return [warning(), document.querySelector(".log tbody").innerText.split(/\\s+/).join(" ").trim()];
"""

# Presses these buttons, so many milliseconds apart, and then rows on and pauses.
ROW_ON = """
  const [labels, gap, steps] = %s;
  const before = stepsInked(), from = labels.includes("Restart") ? 0 : before;
  for (const label of labels) {
    // With no gap, Row hasn't yet been redrawn as Pause.
    if (label == "Restart") press(label); else document.querySelector(".go").click();
    if (gap) await new Promise(go => setTimeout(go, gap));
  }
  if (from < before) await until(() => stepsInked() < before);
  await until(() => stepsInked() >= from + steps);
  press("Pause");
  await new Promise(go => setTimeout(go, 200));
  return warning();
"""


def check_the_next_row_has_sound():
    with studio.open_page("#reach/fours/P/P/600") as page:
        with studio.outage(503):
            warning = page.run(ROW_TO_TEN)
        assert warning == UNFETCHED, warning
        ending = page.run(ROW_HOME)
        assert ending == [None, "1 home best 32 Load"], ending
        assert page.run("return secondsTaped()") > 0


def check_any_outage(dice, way_back, gap):
    """However often the fetch fails, the sound takes up the strokes where the silence left off."""
    with studio.open_page(LINK) as page:
        for _ in range(dice.randint(1, 3)):
            with studio.outage(dice.choice([503, 404, "hang up"])):
                labels = dice.choice([["Row"], ["Row", "Pause", "Row"]])
                warning = page.run(ROW_ON % json.dumps([labels, dice.choice([0, 40]), dice.randint(10, 25)]))
            assert warning == UNFETCHED, warning

        unheard = 0 if "Restart" in way_back else len(sides_inked(page))
        warning = page.run(ROW_ON % json.dumps([way_back, gap, 12]))
        assert warning is None, warning
        (_, heard), inked = strokes_heard(page), sides_inked(page)
        assert inked == (SIDES * 6)[:len(inked)] and heard == inked[unheard:], (
            f"after {way_back}, a stroke was skipped or repeated:\nheard {' ' * unheard}{heard}\ninked {inked}"
        )
        page.run('press("Row"); await (await tapeNode).context.suspend(); await until(isPaused)')


def check_a_browser_that_cannot(lack):
    with studio.open_page(LINK) as page:
        page.run(lack)
        warnings = [page.run(ROW_ON % json.dumps([["Row"], 0, 3])) for _ in range(2)]
        inked = sides_inked(page)
        assert warnings == [UNABLE] * 2 and SIDES.startswith(inked), (lack, warnings, inked)


def main():
    check_the_next_row_has_sound()
    dice = random.Random(1)
    for way_back, gap in [(["Row"], 0), (["Row", "Pause", "Row"], 20), (["Restart", "Row"], 40), (["Row", "Restart"], 0)]:
        check_any_outage(dice, way_back, gap)
    for lack in ["delete window.AudioContext", "delete BaseAudioContext.prototype.audioWorklet"]:
        check_a_browser_that_cannot(lack)
    print("The sound comes back.")


main()
