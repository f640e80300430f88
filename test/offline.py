#!/usr/bin/env python3
"""Has the server fail just as the page fetches its sound."""
import studio

UNFETCHED = "The sound couldn't be fetched, so the crew rows in silence. Row will try again."

ROW_TO_TEN = """
  press("Row");
  await until(() => stepsInked() >= 10);
  press("Pause");
  return warning();
"""

ROW_HOME = """
  press("Row");
  await until(() => document.querySelector(".stamp"));
  return [warning(), document.querySelector(".log tbody").innerText.split(/\\s+/).join(" ").trim()];
"""


def check_the_next_row_has_sound():
    with studio.open_page("#reach/fours/P/P/600") as run:
        with studio.outage(503):
            warning = run(ROW_TO_TEN)
        assert warning == UNFETCHED, warning
        ending = run(ROW_HOME)
        assert ending == [None, "1 home best 32 Load"], ending
        assert run("return secondsTaped()") > 0


def main():
    check_the_next_row_has_sound()
    print("The sound comes back.")


main()
