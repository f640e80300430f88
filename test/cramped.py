#!/usr/bin/env python3
"""Leaves Chromium's storage with room for an edit, but not for the rhythm that it would replace."""
import studio

# A frame is a second visit that shares the first one's storage, as another tab would.
EDIT_IN_A_SECOND_VISIT = """
  const frame = document.body.appendChild(Object.assign(document.createElement("iframe"), { src: "/" }));
  const inFrame = selector => frame.contentDocument.querySelector(selector);
  const rightSides = () => [JSON.parse(localStorage.setup).plan, ...JSON.parse(localStorage.spares ?? "[]")]
    .map(plan => plan.right.slice(0, 2).join());
  await until(() => inFrame("#rower-right-1"));

  fillStorage(200);
  inFrame("#rower-right-1").click();
  await until(() => inFrame("#notices"));
  const cramped = rightSides();

  localStorage.removeItem("filler");
  inFrame("#rower-right-2").click();
  await until(() => rightSides().length > 1);
  return [cramped, rightSides()];
"""


def main():
    with studio.open_page("#lake/fours/P.../d./408") as page:
        cramped, roomy = page.run(EDIT_IN_A_SECOND_VISIT)
    assert cramped == ["dip,rest"], f"the first visit's rhythm was written over: {cramped}"
    assert roomy == ["pull,dip", "dip,rest"], f"both should be saved once there's room: {roomy}"
    print("A full store loses no other tab's rhythm.")


main()
