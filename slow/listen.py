#!/usr/bin/env python3
"""Listens to the built page in Chromium. The page tests can't, since their audio thread stands still.

It runs in real time, so it's kept out of the gate. Run `stet build` first.
"""
import functools
import http.server
import pathlib
import signal
import threading

import chromium

HERE = pathlib.Path(__file__).parent
STEP_SECONDS = 60 / 408

# Each edit is to a seat that the pulse won't reach in time, and then the page is frozen for two steps.
EDIT_AND_FREEZE = """(async () => {
  while (!document.querySelector(".pulse")) await new Promise(go => setTimeout(go, 10));
  for (let seat = 40; seat < 46; seat++) {
    document.querySelector(`#rower-left-${seat}`).click();
    for (const until = performance.now() + 300; performance.now() < until;);
    await new Promise(go => setTimeout(go, 50));
  }
})()"""

# Restarts while the bow's first splash is still on the water, and counts the splashes that it makes.
RESTART_EARLY = """(async () => {
  let splashes = 0;
  document.querySelector("#rower-left-1").addEventListener("animationstart", event => {
    if (event.target.matches(".splash")) splashes++;
  });
  document.querySelector(".go").click();
  while (!document.querySelector(".pulse #rower-left-3")) await new Promise(go => setTimeout(go, 10));
  document.querySelector(".transport button").click();
  await new Promise(go => setTimeout(go, 500));
  return splashes;
})()"""

SWAP_SIDES = "[...document.querySelectorAll('button')].find(it => it.textContent == 'Swap sides').click()"


class QuietHandler(http.server.SimpleHTTPRequestHandler):
    def log_message(self, *_):
        pass


def serve():
    handler = functools.partial(QuietHandler, directory=HERE.parent / "site/tmp/site")
    server = http.server.ThreadingHTTPServer(("127.0.0.1", 0), handler)
    threading.Thread(target=server.serve_forever, daemon=True).start()
    return "http://%s:%d/" % server.server_address


def record(tab, address, before="", during=""):
    tab.visit(address)
    tab.run(before)
    tab.run("document.querySelector('.go').click()")
    tab.run(during)
    return tab.run("recording.finally(() => localStorage.clear())")


def loudness(recording, ear, seat):
    start, end = (round(step * STEP_SECONDS * recording["rate"]) for step in (seat - 1, seat))
    return sum(sample * sample for sample in recording[ear][start:end])


def main():
    signal.signal(signal.SIGALRM, signal.default_int_handler)
    signal.alarm(120)
    address = serve()
    with chromium.open_tab() as tab:
        tab.call("Page.setBypassCSP", enabled=True)
        tab.call("Page.addScriptToEvaluateOnNewDocument", source=(HERE / "tape.js").read_text())
        plain = record(tab, address)
        edited = record(tab, address, during=EDIT_AND_FREEZE)
        swapped = record(tab, address, before=SWAP_SIDES)
        tab.visit(address)
        assert tab.run(RESTART_EARLY) == 2, "a stroke after a restart was heard but not seen"

    # The page opens with a dip on the right of seat 3, and one on the left of seat 4.
    assert loudness(plain, "right", 3) > 2 * loudness(plain, "left", 3), "a right stroke is in the left ear"
    assert loudness(plain, "left", 4) > 2 * loudness(plain, "right", 4), "a left stroke is in the right ear"
    assert (edited["left"], edited["right"]) == (plain["left"], plain["right"]), "editing moved the beat"
    assert (swapped["right"], swapped["left"]) == (plain["left"], plain["right"]), "a swap isn't a mirror"

    # Three seconds is 0.06 seconds into seat 21, and the speakers are about that far behind.
    for recording in (plain, edited):
        assert recording["pulse"] in ("rower-left-20", "rower-left-21"), recording["pulse"]
    print("The page sounds as it should.")


main()
