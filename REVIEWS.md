# Reviews

## 2027-01-09, at a9db760

**No bug was found.** All of this was tried on the built page, in Chromium only.

- About 2,800 random moves, strikes, Undos, Redos, Restarts and hints, by mouse and by touch with the phone either way up, at 68 campsites: the trail, 32 wild ones and 24 legs. Knots, marked ropes, gauges, the list, wins and bests all matched a model written for this review, and hints always led to a win.
- Par at those 68 matched a separate search of every hole, and every win in par on a leg 4 moved some peg twice.
- A list of 1,100 moves shifted nothing, and a strike in it took about a tenth of a second.
- Odd addresses, wild numbers up to 2^63 - 1, Back, two tabs, damaged results, held keys, shortcuts behind the help, Undo during a drag, two fingers, turning the phone with a peg held, and Mute.

### For the owner to decide

Each was seen, and each could be what you want. The worst comes first.

1. **A double click or double tap on Hint costs a leg its third star for good.** At `?hike=7&leg=1`, it marks the leg as helped before the warning can be read. A to 6,1 and C to 1,8 then win in par for two stars, even after a reload. Should a second press that quick count as asking again?
2. **The offer of a hint stands after its warning has gone.** At the same leg, press Hint, and drop A on 10,8. The status line now shows only the refusal, but the next press of Hint takes the star. README.md says that a refusal doesn't withdraw the offer.
3. **Saved results that are cut short are all lost, and the page doesn't say so.** With `logbook` set to `{"best":{"First Peg":1,"Give and Take":2,"Short Ro`, it shows "0 of 36 stars". The same goes for `hikes`, where a helped leg also loses its mark, and then earned three stars. The next save keeps the old text under `logbook.unread` or `hikes.unread`, which the page never reads.
4. **If storage is full or blocked, results and helped marks last only until a reload.** With it full, a leg that was helped earned three stars after one. The page does say "Your changes couldn't be saved on this device."
5. **A double click on a move's cross strikes out two moves,** since the next one slides under the pointer. At `?site=3`, after D to 3,8, C to 9,7 and A to 3,1, a double click on the first cross leaves only A's. Each strike is a step for Undo.
6. **Leaving a campsite loses the round without asking.** At `?site=3`, make a move, press the link to campsite 4 and go Back: the list is empty. You chose this before there was a list of moves to lose.
7. **Of two tabs that win at the same instant, one can lose its result,** though both show their stars. It took a script to do it, and 5 ms apart was enough to keep both.

### Noticed, and harmless

- Undo goes back 1,000 steps at most, which README.md doesn't say.
- Tab puts a held peg back only while a peg has the focus. After a click on a strike that's refused, the peg stays held through Tab.
- Back to the bare address opens the campsite that was the first unsolved when the page loaded, even if it has since been won. `?hike=7` chooses afresh, so after winning leg 1 there, "Next site" and then Back both show leg 2.
- At 320 pixels wide, the page is 6 pixels too wide for the window.
