# Reviews

## 2027-01-08, at 92ef8cc
I worked the built page in Chromium with real clicks, keys, taps and sound, in windows from 320 to 1920 pixels wide. Rows below are in a link's letters, and each bug starts from a fresh browser.

### Bugs, worst first
1. **Editing in a second tab loses the first tab's rhythm.**
   - Input: open `#lake/fours/././408`, and click left seats 1, 4, 7 and 12. Open the page in a second tab, choose the shout, drag along the whole left side, and close that tab. The first tab still shows its four dips. Reload it.
   - Right: Undo brings back the four dips. README.md says that if "another tab takes the place of your rhythm, Undo brings it back, even on a later visit".
   - Seen: the boat has 48 shouts, Undo is disabled, and the four dips are gone. (The two-tab test allows this, as an edit of a draft. But the first tab was still showing that rhythm, and nobody edited it there.)
2. **Clicks that were undone come back on the next visit, and push out real rhythms.**
   - Input: open `#lake/fours/PS.d/d.SP/408`, and then `#lake/fours/P.../..P./408`. Pick Even Keel, and Undo. Click left seat 2, and Undo. Reload, and Undo.
   - Right: `PS.d` and `d.SP`, as it is without the click. README.md says that Undo goes back through the rhythms that were replaced, "but not through an earlier visit's single edits".
   - Seen: the rejected click is back, and the left begins `Pd..P...`. With 99 different clicks, each undone at once, the next visit's Undo goes through those 99 and stops. `PS.d` and `d.SP` are lost, though only two rhythms of mine were ever replaced.
3. **The button that rubs out the log can't be read.**
   - Input: open `#reach/fours/P/P/600`, row to the finish, and press Rub out.
   - Right: both answers can be read, above all the one that can't be undone.
   - Seen: "Rub them out" is white on the cream paper (#ffffff on #f8f3e4, a contrast of 1.1 to 1), and looks blank or disabled. Likewise, with storage full, the Dismiss button on "Your changes couldn't be saved on this device" is quite blank (#f8f3e4 on #f8f3e4).
4. **The trials' numbers cover Long Reach's finish, in the ticket's case 7.**
   - Input: at 390 by 844, race on Long Reach in fours with both sides rowing `P`, then `P.`, `PP.d`, `P.Sd`, `P.P.P.dd`, `S` and `Pd`. All seven get home. Then row left `P.S` and right `PS.` in threes to the finish.
   - Right: "The whole finish line shows" (TICKET.md, case 7).
   - Seen: the stamp is clear, but the discs of numbers 3 and 6 hide 42% of the line and part of its right buoy. A quarter is already hidden after the third race. It's 42% at 1366 by 650 too.
5. **On a tablet held sideways, the chart runs off the foot of the window.**
   - Input: open the page with a touch screen, at 1024 by 768, 1080 by 810, 1133 by 744 or 1180 by 820.
   - Right: "In a window over 860 pixels wide, the chart takes the height that's left below the boat" (README.md), as it does at 1024 by 768 with a mouse.
   - Seen: the chart ends 20 pixels below the window, which cuts its zoom buttons. With a mouse and a classic scrollbar, at 861 to 865 by 700, it ends 49 pixels below, and the page scrolls sideways.
6. **In Practice, an edit after the finish is called "Edited on the way".**
   - Input: open `#reach/fours/P/P/600`, pause once it's home in 32, and click left seat 1.
   - Right: "Edited since the finish", as a race says. README.md says that an edit after the finish doesn't count, in Practice too.
   - Seen: the chart says "Edited on the way" under the stamp, while the log rightly has the trial as unedited.

### For the owner to decide
- **Should a second tab be able to take back the choice of voices?** Choose Left side high in one tab, pick The Eel in another that was already open, and reload the first. It has Voices alike.
- **Is it all right that a tab left open across an update can't save its rhythm?** Once the new page has saved, a tab from before there were voices says "Your changes couldn't be saved on this device", and its edits are gone on the next visit. It doesn't save Voices alike, as README.md said. Nor does a tab from before there were pins take them off: the pin stayed, and that tab's new trial wasn't saved.

### What held
- Breath, winded seats, forecasts and results for 150 random races on Long Reach and the lake agreed with a separate model, once it had the page's rounding and its sine. Each swapped course was an exact mirror.
- In recordings, a swap mirrored a race with a high side, and Voices alike matched the page from before there were voices, both sample for sample. Where both sides row, a high voice left the other side alone. Each high stroke was within 2 dB of its usual one, weighted for the ear. I didn't listen by ear.
- Through 600 random edits, swaps, Undos, Loads, switches and stalls while rowing, the pen kept with the pulse and nothing panicked. All twelve logs were the same after a reload.
- Damaged and very long links were refused. The keys worked in dialogs and on the Voices drop-down, and with no audio thread the crew rowed in silence.

I didn't try again the gaps that earlier tickets accepted: a touch between two of a step's 100 points, and two tabs that save at the same instant.
