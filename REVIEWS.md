# Reviews

## 2027-01-08, at 92ef8cc
I worked the built page in Chromium with real clicks, keys, taps and sound, in windows from 320 to 1920 pixels wide. Rows below are in a link's letters, and each bug starts from a fresh browser.

### Bugs, worst first
1. **Editing in a second tab loses the first tab's rhythm.**
   - Input: open `#lake/fours/././408`, and click left seats 1, 4, 7 and 12. Open the page in a second tab, choose the shout, drag along the whole left side, and close that tab. The first tab still shows its four dips. Reload it.
   - Right: Undo brings back the four dips. README.md says that if "another tab takes the place of your rhythm, Undo brings it back, even on a later visit".
   - Seen: the boat has 48 shouts, Undo is disabled, and the four dips are gone. (The two-tab test allows this, as an edit of a draft. But the first tab was still showing that rhythm, and nobody edited it there.)
2. **Clicks that were undone come back on the next visit, and push out real rhythms.**
   - Input: open `#lake/fours/PS.d/d.SP/408`, and then `#lake/fours/P.../..P./408`. Pick Even Keel, and Undo. Click left seat 2, and Undo. Reload, and Undo.
   - Right: `PS.d` and `d.SP`, as it is without the click. README.md says that Undo goes back through the rhythms that were replaced, "but not through an earlier visit's single edits".
   - Seen: the rejected click is back, and the left begins `Pd..P...`. With 99 different clicks, each undone at once, the next visit's Undo goes through those 99 and stops. `PS.d` and `d.SP` are lost, though only two rhythms of mine were ever replaced.
3. **The button that rubs out the log can't be read.**
   - Input: open `#reach/fours/P/P/600`, row to the finish, and press Rub out.
   - Right: both answers can be read, above all the one that can't be undone.
   - Seen: "Rub them out" is white on the cream paper (#ffffff on #f8f3e4, a contrast of 1.1 to 1), and looks blank or disabled. Likewise, with storage full, the Dismiss button on "Your changes couldn't be saved on this device" is quite blank (#f8f3e4 on #f8f3e4).
4. **The trials' numbers cover Long Reach's finish, in the ticket's case 7.**
   - Input: at 390 by 844, race on Long Reach in fours with both sides rowing `P`, then `P.`, `PP.d`, `P.Sd`, `P.P.P.dd`, `S` and `Pd`. All seven get home. Then row left `P.S` and right `PS.` in threes to the finish.
   - Right: "The whole finish line shows" (TICKET.md, case 7).
   - Seen: the stamp is clear, but the discs of numbers 3 and 6 hide 42% of the line and part of its right buoy. A quarter is already hidden after the third race. It's 42% at 1366 by 650 too.
5. **On a tablet held sideways, the chart runs off the foot of the window.**
   - Input: open the page with a touch screen, at 1024 by 768, 1080 by 810, 1133 by 744 or 1180 by 820.
   - Right: "In a window over 860 pixels wide, the chart takes the height that's left below the boat" (README.md), as it does at 1024 by 768 with a mouse.
   - Seen: the chart ends 20 pixels below the window, which cuts its zoom buttons. With a mouse and a classic scrollbar, at 861 to 865 by 700, it ends 49 pixels below, and the page scrolls sideways.
6. **In Practice, an edit after the finish is called "Edited on the way".**
   - Input: open `#reach/fours/P/P/600`, pause once it's home in 32, and click left seat 1.
   - Right: "Edited since the finish", as a race says. README.md says that an edit after the finish doesn't count, in Practice too.
   - Seen: the chart says "Edited on the way" under the stamp, while the log rightly has the trial as unedited.

### For the owner to decide
- **Should a second tab be able to take back the choice of voices?** Choose Left side high in one tab, pick The Eel in another that was already open, and reload the first. It has Voices alike.
- **Is it all right that a tab left open across an update can't save its rhythm?** Once the new page has saved, a tab from before there were voices says "Your changes couldn't be saved on this device", and its edits are gone on the next visit. It doesn't save Voices alike, as README.md said. Nor does a tab from before there were pins take them off: the pin stayed, and that tab's new trial wasn't saved.

### What held
- Breath, winded seats, forecasts and results for 150 random races on Long Reach and the lake agreed with a separate model, once it had the page's rounding and its sine. Each swapped course was an exact mirror.
- In recordings, a swap mirrored a race with a high side, and Voices alike matched the page from before there were voices, both sample for sample. Where both sides row, a high voice left the other side alone. Each high stroke was within 2 dB of its usual one, weighted for the ear. I didn't listen by ear.
- Through 600 random edits, swaps, Undos, Loads, switches and stalls while rowing, the pen kept with the pulse and nothing panicked. All twelve logs were the same after a reload.
- Damaged and very long links were refused. The keys worked in dialogs and on the Voices drop-down, and with no audio thread the crew rowed in silence.

I didn't try again the gaps that earlier tickets accepted: a touch between two of a step's 100 points, and two tabs that save at the same instant.

## 2027-01-08, a second look, at 78097c4
The code is the same as above, so those six bugs stand. I worked the built page in Chromium, and looked where that review didn't: a bad network, long sessions, leaving the page, the four bent channels, touch, and other devices' settings. The window is 1366 by 650 unless I say otherwise.

### Bugs, worst first
1. **A moment without the network silences the whole visit, and the page blames the browser.**
   - Input: open `#reach/fours/P/P/600`, and let it load. Lose the connection (I stopped the server), and press Row. Pause, bring the connection back, wait ten seconds, and press Row again.
   - Right: sound, at least on the second Row, or else a word that the sound couldn't be fetched and that a reload will mend it. The page "makes all its own sound", and README.md has it row in silence only "where there's no audio thread". This browser has one.
   - Seen: "This browser won't make sound here, so the crew rows in silence", both times. Pause, Restart and Row don't bring the sound back, though a reload does. A 503 from the server at the first Row does the same.
2. **From trial 100 on, the numbers on the chart run together.**
   - Input: have Coconut Bend's log reach trial 100 (I put that one in storage). Then row seven trials in fours until they're aground, with both sides rowing `P`, then `P.`, `PP.d`, `S`, `Pd`, `P.Sd` and `d`.
   - Right: seven numbers that keep apart. README.md says "A trial's number can be read".
   - Seen: they overlap, and read as `107103101104` above `105102106`, with their ends off their discs and over the palms. It happens in plain play too. From a fresh browser, one click a loop at the top pace reached trial 106 in under nine minutes, and two numbers read as `103101`.
3. **An edit after a race has run aground is called "Edited on the way".** This is like bug 6 above, but in Race, which that review took to be right.
   - Input: open `#race/reach/fours/P/./600`, pause once it's stamped Aground, and click left seat 1.
   - Right: words that say the edit came afterwards, as they do for a race that got home. The race was decided at step 26, untouched.
   - Seen: the chart says "Edited on the way", while the log rightly has the race as unedited.

### For the owner to decide
- **In Practice, should Load bring back a rhythm that was never on the boat?** Open `#lake/fours/P.../..P./600`, pause at step 20, pick Even Keel, row on to step 40, and Restart. The log doesn't mark that trial as edited, though the chart did. Load gives 20 seats of the first rhythm joined to 28 of Even Keel. It does row the same line, but README.md only says that Load "brings back one's rhythm".
- **Should a paused trial be saved before the page is left?** Pause a lake drawing at step 60. If the tab is closed or the browser quits, it's logged. If the browser is ended by SIGTERM, as at a shutdown, the drawing is gone, though its rhythm is kept. I couldn't try a phone that drops a tab in the background.
- **Should a finger be able to drag, and to pick out a trial?** The help says to drag, but at 1180 by 820 a finger drawn along nine rowers changes none. A trial in the log is picked out only while a finger is held on it, or by tapping one of its buttons. At 390 by 844, that row and the whole chart aren't on the screen together.
- **Should the page be readable in a dark high-contrast theme?** With forced colors, the pen's line on the lake has a contrast of about 1.3 to 1, the inventions' sketches 1.5, and the chosen one of Practice and Race about 2.6. Ordinary dark mode is fine.

### What held
- For 600 random rhythms on the four bent channels, the forecast's verdict, step and bank agreed with a separate judge that read only the drawn banks, line and dots. Eight needed an allowance of 0.003 of a boat, as the drawing is rounded.
- Eleven races with an edit ahead of the pulse came out the same after Clear, Load and Row. Two were wins, and one a dead heat.
- The sound played at seven rates from 8,000 to 384,000 samples a second, at much the same level and without clipping. I didn't listen by ear.
- Fifteen minutes of rowing leaked no memory. With all twelve logs full, an edit took 23 ms, and a pin or a switch under 80.
- Back returned to a trial that was under way, and showed the trials and pins that another tab had saved meanwhile. With storage blocked, rowing, pinning and Undo still worked.
- On all five channels, at eleven sizes, neither the stamp nor the note about edits covered the finish. Pinching and panning the chart, sorting the log and then loading, and links with a query or an escaped letter all worked.
- The keys worked with Caps Lock, and after the focused button was disabled or removed. X does nothing on a Russian layout, nor `[` and `]` where they need AltGr or Option, but each has a button.
