# Reviews

## 2027-01-09, at a9db760

**No bug was found.** All of this was tried on the built page, in Chromium only.

- About 2,800 random moves, strikes, Undos, Redos, Restarts and hints, by mouse and by touch with the phone either way up, at 68 campsites: the trail, 32 wild ones and 24 legs. Knots, marked ropes, gauges, the list, wins and bests all matched a model written for this review, and hints always led to a win.
- Par at those 68 matched a separate search of every hole, and every win in par on a leg 4 moved some peg twice.
- A list of 1,100 moves shifted nothing, and a strike in it took about a tenth of a second.
- Odd addresses, wild numbers up to 2^63 - 1, Back, two tabs, damaged results, held keys, shortcuts behind the help, Undo during a drag, two fingers, turning the phone with a peg held, and Mute.

### For the owner to decide

Each was seen, and each could be what you want. The worst comes first.

1. **A double click or double tap on Hint costs a leg its third star for good.** At `?hike=7&leg=1`, it marks the leg as helped before the warning can be read. A to 6,1 and C to 1,8 then win in par for two stars, even after a reload. Should a second press that quick count as asking again?
2. **The offer of a hint stands after its warning has gone.** At the same leg, press Hint, and drop A on 10,8. The status line now shows only the refusal, but the next press of Hint takes the star. README.md says that a refusal doesn't withdraw the offer.
3. **Saved results that are cut short are all lost, and the page doesn't say so.** With `logbook` set to `{"best":{"First Peg":1,"Give and Take":2,"Short Ro`, it shows "0 of 36 stars". The same goes for `hikes`, where a helped leg also loses its mark, and then earned three stars. The next save keeps the old text under `logbook.unread` or `hikes.unread`, which the page never reads.
4. **If storage is full or blocked, results and helped marks last only until a reload.** With it full, a leg that was helped earned three stars after one. The page does say "Your changes couldn't be saved on this device."
5. **A double click on a move's cross strikes out two moves,** since the next one slides under the pointer. At `?site=3`, after D to 3,8, C to 9,7 and A to 3,1, a double click on the first cross leaves only A's. Each strike is a step for Undo.
6. **Leaving a campsite loses the round without asking.** At `?site=3`, make a move, press the link to campsite 4 and go Back: the list is empty. You chose this before there was a list of moves to lose.
7. **Of two tabs that win at the same instant, one can lose its result,** though both show their stars. It took a script to do it, and 5 ms apart was enough to keep both.

### Noticed, and harmless

- Undo goes back 1,000 steps at most, which README.md doesn't say.
- Tab puts a held peg back only while a peg has the focus. After a click on a strike that's refused, the peg stays held through Tab.
- Back to the bare address opens the campsite that was the first unsolved when the page loaded, even if it has since been won. `?hike=7` chooses afresh, so after winning leg 1 there, "Next site" and then Back both show leg 2.
- At 320 pixels wide, the page is 6 pixels too wide for the window.

## 2027-01-09, a second review, at 2ab89b8

**One bug was found, in how stars are drawn.** None was found in the rules or the saved results. This looked where the first review didn't, on the built and the released page, in Chromium only. Devices and their settings were emulated, and no screen reader was run.

- About 9,700 random events at some 60 campsites, with mouse, finger, pen and keys interleaved, and with resizing, scrolling, Back and changes of campsite in mid-drag. The list, the count, the pegs, wins, bests and helped marks always agreed with each other, and nothing panicked.
- Hints won in par from the start of all 100,000 random campsites, every night's from 2027 to 2036, and all 39,996 legs. No two poles' rings overlap there, and none is off the board. This ran as native code.
- The trail's tips, against the layouts that win in par.
- 29 window sizes, high contrast, large type, three time zones, four locales, Caps Lock and a Russian keyboard.
- Enter held on Hint and on the last cross, a press on a peg that's half scrolled out of view, Back from another page, storage cleared by another tab, and a browser with no sound.

### The bug

1. **In high contrast, stars that weren't earned look just like those that were.**
   - Input: turn on forced colors, as a Windows contrast theme does, or emulate `forced-colors: active` in Chromium. In a fresh browser at `?site=1`, move B to 7,2, then 8,2, 9,2 and 10,2.
   - Right answer: one star, since four moves is more than twice par, and none at campsites 2 to 12, which haven't been played.
   - What it did: the status line shows three solid stars, all alike, and so does each of campsites 2 to 12, under "1 of 36 stars". So the map doesn't show which campsites are won. Only the current one's stars are right, and in a light theme its number is cream on white, and can't be read.
   - Hikes are the same. In a dark theme, a helped win at `?hike=7&leg=1` shows three stars for two, and the unplayed legs show three each. The totals and the labels for a screen reader are right.

### For the owner to decide

1. **In a short window under 800 pixels wide, the status line is out of sight until you scroll.** That was so at 683 by 650, which is half a small laptop's screen, and at 768 by 600 and 768 by 500. The whole board shows, but not a refusal's reason, the verdict or "Next site". At `?hike=7&leg=1`, H seems to do nothing, since its warning is below the window, and a second H costs the third star for good. Should the status line fit there, as it does on a sideways phone?
2. **A peg can hide a marked knot completely.** `?hike=832&leg=4` opens with the sun knot under peg A, so B looks tied to A, and the sun's pole seems to have no knot. In 12 legs and 22 random campsites, a marked knot starts all or mostly under a peg. A peg can cover a pole's emblem too, as at `?wild=20271114`, though the ring still shows.
3. **A peg ignores a click that comes with no press of a pointer or key,** though it's announced as a button. Some assistive tools may send only that. It was tried by script, and not with such a tool.

### Noticed, and harmless

- With the browser's type set to 24 pixels, the page needs 489 pixels on a phone that has 390.
- Back from another page can bring back a half-played round, which README.md says is lost. Its results are up to date.
