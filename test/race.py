#!/usr/bin/env python3
"""Listens to races in Chromium, and switches to one while strokes are still on their way to the ear."""
import studio
from tape import record

WINDED = "PPP" + "d" * 45

# With these headphones, eight strokes of the last trial reach the page after each switch.
SWITCH_LATE = """
  Object.defineProperty(AudioContext.prototype, "outputLatency", { value: 1 });
  const logged = slot => Object.values(JSON.parse(localStorage[slot] ?? "{}").pages ?? {}).flat(2).filter(it => it.rowed);
  press("Row");
  await until(async () => await secondsTaped() > 0.7);
  press("Race");
  await until(() => logged("logbook").length && stepsInked() > 8);
  press("Practice");
  await until(() => logged("races").length);
  press("Pause");
  return ["logbook", "races"].map(slot => logged(slot)[0].rowed.map(pair => pair.left[0]).join(""));
"""


def main():
    raced = record("#race/reach/fours/P/P/408", during="await editAndFreeze()")
    assert raced == record(f"#reach/fours/{WINDED}/{WINDED}/408"), "winded pulls don't sound like steady dips"

    plain, swapped = record("#race/lake/fours/PPPS.PSP/PPP.SP.P/408"), record("#race/lake/fours/PPP.SP.P/PPPS.PSP/408")
    assert plain.left != plain.right and swapped == plain.mirrored(), "a swap isn't a mirror"

    with studio.open_page("#lake/fours/P/P/480") as page:
        trial, race = page.run(SWITCH_LATE)
    assert set(trial) == {"p"}, f"a race's strokes were logged as practice: {trial}"
    assert race.upper().startswith(WINDED[:9].upper()), f"practice strokes were logged as a race: {race}"
    print("A race sounds as it should.")


main()
