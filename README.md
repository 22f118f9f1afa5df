# Move One Tent Peg

This is a puzzle that you play in a web page. A camper has rigged a canopy from stretchy ropes, which are tied to each other and to a few pegs. Each knot settles at the average of what it's tied to, shifted a little by the wind. So when you move one peg, every knot moves, each by a different amount. Bring the marked knots over their poles in as few moves as you can, without overstraining a rope, and the lights come on over the picnic.

Each puzzle is called a campsite. There's a trail of twelve, 9,999 hikes of four legs each, a new wild campsite every day, and as many random ones as you like.

## Running it

    stet run --watch                  # Serves the page, and prints its address.
    stet prove --thorough             # Checks the proofs.
    stet test --thorough --scripts    # Runs the tests, which need node and Chromium.

The page is HTML and SVG, written in Stet. Stet's pages are experimental, and this one has been tried only in Chromium.

## One campsite, played through

Add `?site=3` to the address to open Short Rope, which can be won in two moves. Columns and rows count from 1, starting at the top left. The sun knot starts 2.2 paces from its pole, and the moon knot starts 1.8 paces from its own.

1. Drag peg A to column 2, row 1. The move is refused, because the rope from A to the sun knot would stretch to 3.1 paces, and its limit is 2.9. A refused move costs nothing.
2. Pick up peg C. The labels say that the sun knot will follow 13% of its way, and the moon knot 63%.
3. Put C in column 9, row 7. That gives the ropes some slack, and leaves the sun knot 2.0 paces off and the moon knot 0.4.
4. Drag A to column 2, row 1 again. This time the ropes hold, and both knots settle over their poles. The status line says "Supper is served! That took 2 moves, right on par.", and you earn three stars.

## The rules

### Pegs, ropes and winning

- The field has 11 columns and 9 rows of holes, which are one pace apart. Each campsite's wind is steady, so the same pegs always give the same shape.
- A move takes one peg to another hole. It's refused if that hole is taken, or if a rope would be past its limit once the knots had settled. A rope may reach its limit exactly, and the way that you carry the peg doesn't matter.
- A refused move's hole, and any ropes at fault, are marked for as long as the refusal shows.
- Ropes may cross, and pegs may go under the cloth or the blanket.
- A knot is over its pole when it's within a fifth of a pace, which is when it fits inside the pole's ring. Any layout that does this for every marked knot wins.
- Par is the fewest moves that can win, using any holes, and may be 1. Par earns three stars, up to twice par earns two, and any longer win earns one.
- Undo, Redo and Restart are free.

### Moving a peg

- Drag a peg to another hole, or tap the peg and then the hole. From the keyboard, Tab to a peg, carry it with the arrow keys, and put it down with Enter or Space. The arrow keys stop at the field's edge.
- While you hold a peg, the holes that it may go to are lit, and the canopy shows the shape that it would take.
- A held peg follows only the pointer or the keys that are carrying it, until there's a fresh press on the board. Tab puts it back at no cost, and so do Escape and every other command but Mute.
- "How to play" lists the shortcuts. One that's held down runs once, apart from Undo and Redo.

### Striking out a move

Your moves so far are called the round, and are listed under the four buttons. You can strike any of them out with its cross, even after a win.

- The other moves keep their order, and each peg stands where its last listed move puts it, or else where it started. A later move that's left going nowhere goes too.
- A strike is free, doesn't count as help, and is one step for Undo and Redo. It puts back a held peg, and clears a refusal.
- A strike that leaves the puzzle solved is a win in the moves that are left, and chimes and is saved like any other. Only where the list ends counts, and not a win that it passes on the way.
- The moves that are left have to be playable in order, from the start. If one would land on another peg or overstrain a rope, the strike is refused, even where the pegs could stand as they'd end up. Otherwise you could beat par by striking out a move that made room for another.
- A refused strike changes only the status line, and makes no sound. A held peg, the marks of a refused move and Redo all stay. The status line names the first move that would be refused, by its number in the list, and the peg or rope at fault. That shows until you lift or carry a peg, ask for a hint, or change the round.
- After a strike, the focus goes to the move that takes the struck one's number, or else to the last move, or else to Undo. Holding Enter down strikes once.
- The list has a fixed height, and scrolls. A new move is brought into view, and a strike leaves the list where it's scrolled to.

### Hints

- Press Hint or H to see which peg to move, and press again to see where. A hint lasts until the round changes, so it outlasts a lifted peg, a refused move and a refused strike.
- Wherever one or two moves can win, a hint begins a shortest win. Further out, it begins the shortest win that uses only the camper's holes, which from the start takes par. Those are the holes where the pegs start, those that were used to place the poles, and those of one win in par. If there's no such win, the hint goes back to the round's earliest layout that's one move away, and that counts as a move.
- Hints are free on the trail, in the wild, and on a leg that already has three stars. A hint that costs nothing answers every press at once, and never marks a leg.
- On any other leg, a hint costs the third star, so the first request only offers one, with a warning. A request that comes less than half a second after the previous one only leaves the warning showing.
- A later request names the peg, and marks the leg as helped for good. Further hints there cost nothing more. A win there earns two stars at most, and its verdict says "with a hint".
- The offer stands only while its warning is in the status line. Lifting a peg, trying a move or a strike, Undo, Redo, Restart or leaving withdraws it, and the next request warns again.
- If another tab clears a leg's stars or its mark while a hint is showing, that hint stays. The next request replaces it with the warning.

### Hikes

A hike's four legs get harder, and each says under its name what it promises. Wins through any holes count.

1. The first leg has par 2.
2. The second has par 3.
3. The third has par 4, and for every win in par, some other order of the same moves is refused or doesn't win. It always has a move that's refused if it's made first.
4. The fourth has par 5 and only four pegs, so every win in par moves some peg twice.

No leg is locked, and a hike is finished when all four are won. No leg or wild campsite starts bunched up, or with a knot almost over its pole. Campsites may share a name.

### Getting to a campsite

- An address such as `?site=3`, `?wild=8` or `?hike=7&leg=3` opens the same campsite for everyone, for good, so you can send it to a friend. A good `wild` comes first, then a good `site`, and then `hike`. A bad number is ignored.
- The bare address opens your first unsolved campsite on the trail, so that a bookmark resumes it. A campsite's own address appears once you choose it.
- With a missing or bad leg, a hike's address opens its first leg that's not yet won, or else leg 1. That's decided on arriving, even by Back, and the address stays as it is, so that a bookmark resumes the hike.
- "Go hiking" opens the lowest unfinished hike in the same way, or else hike 1.
- "Next site" opens the trail's next campsite or the hike's next leg, and then leg 1 of the next hike. Hike 1 follows both hike 9,999 and The Big Top, which ends the trail.
- In the wild, "Next site" opens the next number. A number of eight digits may be some date's "Tonight's site", so it leads to a random one below 100,000.

### What's saved

- The browser keeps your best result at each campsite on the trail, and each leg's fewest moves, most stars and helped mark. It keeps nothing from the wild. A hike's stars don't count toward the trail's 36.
- A stored result that's damaged or below par counts as none, and the next win there replaces it. It costs no other result, and a helped leg keeps its mark though its best is damaged.
- A half-played round isn't saved, since it's only a few moves. You lose it without being asked if you reload, or go to another campsite by a link or by Back. The link to the current campsite keeps it.

### What you see and hear

- Lengths and distances are shown rounded up to a tenth of a pace. The wobble after a move is only for show, and ends on the exact shape.
- A marked knot whose center is under a peg, at the size that a held peg has, is drawn again as a tag on that peg's rim. The tag goes on the knot's own side, or further round if another knot is there. It's only a drawing, and the knot stays where it is.
- A knot's label goes above the knot. If that would touch its pole's ring or leave the board, it goes below, or just beyond the ring. It keeps clear of any tag, and of that peg's letter, in the same way.
- In any window of at least 480 pixels each way, at the browser's usual type size, the whole board and the whole status line are in view together, and no message shifts the board. The board shrinks to make room.
- The status line and the buttons go beside the board in a window that's wider than it's tall and at most 480 pixels high, or that's at least 600 wide and under 600 high.
- In high contrast (forced colors), earned stars are solid and the others are hollow. The current campsite or leg has a ring in the theme's color for links.
- Mute stops new sounds. One that has begun plays out, which takes under two seconds.

## Known limits

- A double click or double tap on a cross strikes out two moves, since the next move slides under the pointer. Undo brings them back one at a time.
- A peg ignores a click that comes with no press of a pointer or key, and some assistive tools may send only that.
- Undo goes back 1,000 steps at most.
- Tab puts a held peg back only while a peg has the focus, so it doesn't after a click on a strike that's refused.
- Back from another page can bring back a half-played round, if the browser has kept this page in memory.
- Back to the bare address opens the campsite that was the first unsolved when the page loaded, even if you've since won it.
- Labels can overlap each other when the pegs are bunched up. A peg can hide an unmarked knot or a pole's emblem, and part of a marked knot that's just beside it.
- The page can be too wide for a desktop window of 320 pixels, or for a phone whose type is enlarged. A font that's much wider than usual could push the status line out of view.
- Storage can lose a result or a helped mark in these three ways, and a leg that has lost its mark can earn three stars.
  - If storage is full or blocked, new results and marks last only until a reload. The page says that it couldn't save them.
  - Damage loses results without a word. If the saved text as a whole isn't JSON, as when it's cut short, that's all the trail's results or all the hikes', but not both.
  - If two tabs save within a few milliseconds of each other, one can lose its result, though both show their stars.

## What's proved

The rules use exact fractions, so rounding never decides one. These hold for any ropes, wind and layout of pegs, and each names the files in site/src that prove it.

- **Every knot is in balance,** and the order of the moves never changes the shape (web, pitch).
- **Moves and strikes are allowed or refused just as the rules say.** A refusal changes nothing and gives the true reason. An allowed move shifts one peg, counts once and can be taken back, and a strike leaves the right moves (pitch, round).
- **Every puzzle is the one that its campsite lists,** starts unsolved, and has poles that allowed moves can reach. It's solved just when each marked knot is within a fifth of a pace of its pole (campsite, puzzle).
- **Lengths are rounded up,** and a rope reads as past its limit just when it is. If any is, so is the one that's picked as tightest (shape).
- **Par can always be made and never beaten,** even by a strike, and a win earns the stars that the rules give it (par, round, puzzle).
- **There's a hint until the puzzle is solved, and it's never refused.** Following hints wins from anywhere. It takes par from the start, and the fewest moves wherever one or two can win (advice, advice_proofs).
- **Every leg has its par,** the order matters on leg 3, and some peg moves twice on leg 4 (hike, promise).
- **A hint marks a leg only from an offer that's at least half a second old,** and just when the leg has fewer than three stars. While it has that mark, it never has three (game, hike_log).
- **Only a win is saved as a result,** and the better of the old and new results is kept. No win or hint costs any campsite a star, a best or a mark that it had (logbook, hike_log).
- **The search for where to go on hiking** finds a hike's first leg that's not yet won, or the lowest unfinished hike (hike_log).
- **An address that's accepted names a campsite that exists,** and so does the next site after it, which is never any date's "Tonight's site". A good `wild` or `site` comes before any `hike` (stop).
- **No sound starts while Mute is on** (app).

The proofs about the offer, saving only wins and Mute cover the whole page, and rest on Stet's experimental model of one. No proof rules out a crash or an endless search. A web of about 20 pegs and knots can overflow and crash, and the largest here has 12.

## What's only tested

- **All that the page shows and does is only tested.** That includes which move a gesture makes, and that the rules are given the right puzzle and moves through Undo, Redo and Restart. game.tests plays at random, and compares the page with a slow model.
- **The timing of hints is only tested.** Tests check that an offer goes with its warning, that its half second is read from the clock, and that a later request gets the hint. They also check that no hint shows unpaid, unless another tab has changed the results under it.
- **Saving results and reading them back is only tested,** including that each win is saved under the right campsite with the right count. The proofs are about the results that the page holds.
- **The arithmetic that solves a web of ropes is only tested,** and so is that no web here overflows. Its answer is checked whenever a campsite opens, by a check that is proved.
- **The trail's saved stars take each campsite's written solution as par.** A second search in par.tests checks that, and agrees with par at over a hundred wild campsites.
- **Wild campsites and legs are made at random until one passes a proved check.** It's only tested that one is always found, and that no leg starts bunched up or almost won. stop.tests pins the trail, a thousand wild campsites and every leg, so that they never change. In hikes 1 to 100, no two legs are the same puzzle, and each of the four steps uses at least three webs.
- **It's only tested that the searches for par and for a hint end,** and that hints never come back to a layout. Measured by hand, the slowest leg opened in about 150 ms, or 550 ms with every leg's result stored and one damaged.
- **Window sizes, touch and high contrast are only emulated.** No test listens to the sounds, and no screen reader has been tried.

## The code

| Part | Files in site/src |
|-|-|
| Rules | field, balance, balance_proofs, equations, web, shape, pitch, puzzle, round, remarks |
| Par and hints | wins, wins_proofs, par, par_proofs, advice, advice_proofs |
| Campsites | patterns, campsite, trail, kits, generator, wild, stop |
| Hikes | leg, hike, promise, promise_proofs |
| Geometry and wording | point, cloth, springs, marks, words |
| State | game, hand, commands, sound |
| Saved results | logbook, hike_log, best, salvage |
| The board | board, meadow, weather, picnic, canopy, rigging, pegs, tags, labels, guides |
| The rest of the page | app, status, controls, move_list, gauges, trail_map, stars, help |

Wild campsites and legs are made from kits.stet and patterns.stet, so the trail can grow without changing them. AGENTS.md says where tests go.

Of Stet's parts, the page uses the look, icons, dialog, tooltips, shortcuts and extra/undo. It leaves out extra/sortable, since pegs go to holes and moves keep their order, and extra/data_table, since the list of moves has nothing to sort or filter. It leaves out extra/zoomable, since the whole field always fits and a drag has to move a peg, and toasts, since a refusal should stay beside the board for as long as its rope is marked.
