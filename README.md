# Move One Tent Peg

A puzzle of elastic ropes. Move a peg, and every knot finds a new balance. Bring the marked knots over their poles in as few moves as you can, and the lights come on over the picnic.

    stet run --watch    # Serves the page, and prints its address.

Drag a peg to another hole, or tap the peg and then the hole. From the keyboard, Tab to a peg, carry it with the arrow keys and press Enter. While you hold a peg, the holes that it may go to are lit, and the canopy shows the shape that it would take. Undo is free, and so is striking a wasted move out of your list. So are hints, except on a hike.

There's a trail of twelve campsites, 9,999 hikes of four, a new wild one each day, and as many random ones as you like. Each has an address that you can send to a friend.

The page is HTML and SVG, written in Stet. Stet's pages are experimental, and this one has been tried only in Chromium.

## Striking out a move

The round's moves are listed under the four buttons, and any of them can be struck out, even after a win. The others keep their order, and each peg stands where its last listed move puts it, or else where it started. A later move that's left going nowhere goes too.

- **The moves that are left have to be playable in order, from the start.** If one would land on another peg or overstrain a rope, the strike is refused, even where the pegs could stand as they'd end up. Otherwise striking out the move that made room for another would beat par.
- A refused strike changes only the status line, which names the first move that would be refused, by the number that it has in the list, and the peg or rope at fault. That withdraws the offer of a hint. A held peg, a hint that has been given, the marks of a refused move and Redo all stay, and there's no sound. The reason shows until a peg is lifted or carried, a hint is asked for, or the round changes.
- A strike that leaves the puzzle solved is a win in the moves that are left, and chimes and is saved like any other. Only where the list ends counts, and not a win that it passes on the way.
- A strike is free, isn't help, and is one step for Undo and Redo. It puts back a held peg, and clears a refusal, a hint or the offer of one.
- The focus goes to the move that takes the struck one's number, or else to the last, or else to Undo. Holding Enter down strikes once.
- The list has a fixed height and scrolls. A new move is brought into view, and a strike leaves the list where it's scrolled to.

## Hikes

A hike's four legs climb, and each says what it promises under its name. Wins through any holes count.

1. Par 2.
2. Par 3.
3. Par 4, and for every win in par, some other order of the same moves is refused or doesn't win.
4. Par 5, and every win in par moves some peg twice.

As in the wild, none starts bunched up, or with a knot almost over its pole. Campsites may share a name. Leg 3 always has a move that's refused if it's made first, and leg 4 has four pegs for its five moves.

- `?hike=7&leg=3` is the same campsite for everyone, for good, and no leg is locked. A bad hike number is ignored, and a good `site` or `wild` comes first.
- With a missing or bad leg, the address opens the hike's first leg that's not yet won, or else leg 1. That's decided on arriving, even by Back, and the address stays as it is, so that a bookmark resumes the hike.
- "Go hiking" opens the lowest unfinished hike in the same way, or else hike 1. A hike is finished when all four legs are won.
- "Next site" opens the next leg, and then leg 1 of the next hike. Hike 1 follows hike 9,999 and The Big Top.
- The browser keeps each leg's fewest moves and most stars. They don't count toward the trail's 36.
- A hint costs a leg its third star. The first request only warns, and that offer stands only while its warning is in the status line. So lifting a peg, a move or a strike (even one that's refused), Undo, Redo, Restart or leaving withdraws it, and the next request warns again. A hint that has been given lasts until the round changes.
- While the warning shows, a request that comes less than half a second after the previous one only leaves it showing, by the button or by H. A hint that costs nothing answers every press at once.
- A later request names the peg, and marks the leg as helped for good. A win there earns two stars at most, and its verdict says "with a hint". A leg that already has three stars gives hints freely, and is never marked.

## Choices that the brief left open

- Holes are one pace apart, on a field of 11 by 9. Each campsite's wind is steady.
- A knot is over its pole when it's within a fifth of a pace, which is when it fits inside the pole's ring. Any layout that does this for every marked knot wins.
- A rope may reach its limit exactly. Only the settled shape counts, and not the way that a peg is carried. Lengths are shown rounded up to a tenth.
- Ropes may cross, and pegs may go under the cloth or the blanket.
- Par is the fewest moves that can win, using any holes, and may be 1. Par earns three stars, up to twice par earns two, and finishing earns one.
- Wherever one or two moves can win, a hint begins a shortest win. Further out, it begins the shortest one that uses only the camper's holes, which from the start takes par. If there's none, it goes back to the round's earliest layout that's one move away, and that counts as a move.
- A refused move's hole is marked for as long as the refusal shows, and a refused strike leaves that mark alone.
- A held peg follows only the pointer or keys that are carrying it, until there's a fresh press on the board. Tab puts it back, at no cost. A shortcut that's held down runs once, apart from Undo and Redo.
- In the wild, "Next site" opens the next number. After a wild campsite with eight digits, which may be a night's, it opens a random one.
- A knot's label goes above the knot. If that would touch its pole's ring or leave the board, it goes below, or just beyond the ring. It keeps clear of any tag, and of that peg's letter, in the same way.
- A marked knot whose center is under a peg, at the size that a held peg has, is drawn again as a tag on that peg's rim. The tag goes on the knot's own side, or further round if another knot is there. It's only a drawing, and the knot stays where it is. Unmarked knots and poles' emblems may be covered.
- In any window of at least 480 pixels each way, at the browser's usual type size, the whole board and the whole status line are in view together, and no message shifts the board. The board shrinks to make room.
- The status line and the buttons go beside the board in a window that's wider than it's tall and at most 480 pixels high, or at least 600 wide and under 600 high.
- In high contrast (forced colors), earned stars are solid and the others hollow, and the current campsite or leg has a ring in the theme's color for links.
- Mute stops new sounds. One that has begun plays out, which takes under two seconds.
- A half-played puzzle is lost on leaving it, by a reload, Back or a visit to another campsite, since a round is only a few moves.
- The bare address opens the player's first unsolved campsite, so that a bookmark resumes the trail. A campsite's own address appears once it's chosen.
- The browser keeps your best result at each campsite on the trail or a hike, but not in the wild. A stored result that's damaged or below par counts as none, and the next win there replaces it. It costs no other result, and a helped leg keeps its mark though its best is damaged.

## The rules, and what's proved

The rules use exact fractions, so rounding never decides one. A *web* is a campsite's ropes and knots, and a *layout* is where its pegs stand. Its *plan* is the list of moves that was used to place its poles. These are proved for every web, wind and layout:

| Rule | Where, in site/src |
|-|-|
| Each knot is at the average of what it's tied to, plus the wind. | `Pitch` in pitch.stet, `Web.settle` in web.stet, `tied_to` in balance.stet |
| Pegs are in distinct whole-number holes, and no rope is past its limit. Every layout like that is accepted. | `Pitch`, `Pitch.raise` |
| The same pegs and wind give the same shape, whatever the order of moves. | `move_order_never_matters` in pitch.stet |
| A move is refused just when its hole is taken or it would overstrain a rope. A refusal names the peg that's in the hole, or lists exactly the ropes at fault. | `Pitch.refusal` |
| A refused move changes nothing. An allowed one moves just that peg, keeps the ropes and wind, and counts as one move if the peg changed holes. | `Pitch.make`, `Round.play` in round.stet |
| A strike is refused just when the other moves couldn't be played in order. A refused strike changes nothing, and names the first move that would fail, and why. | `Round.strike` |
| An allowed strike leaves the other moves, less any that now goes nowhere, and the pegs stand where those lead. Each of them is allowed in its turn, so no strike can beat par. | `Round.strike`, `no_round_beats_par` in round.stet |
| A peg that has just been moved may always go back. | `any_move_can_be_taken_back` in pitch.stet |
| A puzzle has the ropes, limits, wind, pegs, plan and marked knots that its campsite lists. If its web can be solved, it's turned down only for breaking a rule. | campsite.stet, `Pattern.tie` in patterns.stet, `Puzzle.set` in puzzle.stet |
| Every puzzle's poles come from the layout that its plan reaches, and each move on the way is allowed. No puzzle starts solved. | `Puzzle`, `Pitch.after` |
| A puzzle is solved just when each marked knot is within a fifth of a pace of its pole. | `Puzzle.is_solved_by`, `Puzzle.is_over_pole` |
| Lengths and distances are rounded up to a tenth, and a rope reads as past its limit just when it is. If any rope is overstrained, so is the one that's picked as tightest. | shape.stet |
| Par can always be made, and can never be beaten, using any holes. | `par_of` in par.stet |
| Every unsolved layout that a player can reach has a hint. It moves a peg to another hole, and is never refused. | `suggest` in advice.stet |
| Following hints wins from anywhere. It takes par from the start, and the fewest moves wherever one or two can win. | `suggest`, and the three `hints_` lemmas in advice_proofs.stet |
| Par earns three stars, up to twice par earns two, and any longer win earns one. A hint on a hike costs a win its third star, and no other. | `stars_for`, `stars_for_win` in puzzle.stet |
| Every leg of every hike has the par that it promises, counting wins through any holes. On leg 3 every win in par fails in some other order, and on leg 4 every win in par moves some peg twice. | `leg_campsite` in hike.stet, `keeps_promise` in promise.stet |
| A hint marks a leg as helped just when the leg has fewer than three stars. While it has that mark, it never has three. | `HikeLog.note_hint`, `HikeLog.stars_at` in hike_log.stet |
| No win or hint takes a star or a helped mark from any leg, or makes its best worse. After a win, a leg has the fewest moves and the most stars that it has earned. | `HikeLog.note`, `HikeLog.note_hint` |
| The search for where to go on hiking finds a hike's first leg that's not yet won, or the lowest unfinished hike. | `HikeLog.first_unwon`, `HikeLog.trailhead` |
| Only a round that's won can be saved as a result. | `record` in logbook.stet and hike_log.stet, and app.stet |
| On the trail, a win keeps the better of the old and new results, and leaves other campsites' alone. A saved best is ignored just when it's shorter than the campsite's plan. | `Logbook.note`, `Logbook.best_at` |
| No sound starts while Mute is on. | app.stet |
| A hint marks a leg as helped only if it's on offer, and the offer was last made at least half a second before. | `accept_offer` in game.stet, and app.stet |
| A number that's accepted from an address, and the next site after it, always name a campsite that exists. "Next site" never gives away any date's "Tonight's site". A good `site` or `wild` comes before any `hike`. | stop.stet |

The proofs stop here:

- **Saving results and reading them back is only tested.** The rules about stars, bests and helped marks are proved for the results that the page holds. It's only tested that each win is saved, under the right campsite and with the right count, and that a leg is marked before its hint shows.
- **Storage can lose a result or a helped mark,** and a leg that has lost its mark can earn three stars. That happens if storage is full or blocked, if what's saved is damaged, or if two tabs save within a few milliseconds.
- **What the page draws, and which move a gesture makes, are only tested.** So is that it gives the rules the right puzzle and list of moves, through Undo, Redo and Restart. The proofs about Mute, about saving only wins and about the offer of a hint do cover the whole page, and rest on Stet's experimental model of one.
- It's only tested that the offer of a hint goes with its warning, that its half second is read from the clock, and that a later request does get the hint.
- The trail's saved stars take the length of each campsite's plan as its par. That the two are equal is only tested.
- The arithmetic that solves a web isn't proved. Its answer is checked each time that a campsite opens, by a check that is proved.
- Wild campsites and legs are made at random until one passes a check. It's proved that none passes if it breaks a rule or its leg's promise, but only tested that one is always found.
- Winning by hints is proved in two parts. First, after no more hints than the round had moves, there's a win in two moves, or one through the camper's holes: those where the pegs start, and those of the plan and of one win in par. From there, each hint shortens that win.
- No proof rules out a crash or an endless search. A web of about 20 pegs and knots can overflow and crash, and the largest here has 12.

## What's only tested

- The elimination gets the right answer, for every web of five points with single ropes, for random larger ones, and for every campsite.
- Every campsite on the trail makes a puzzle, and every web on the trail, on a hike or in the wild is small enough not to overflow.
- Shapes, refusals, poles and wins match a slow model that reads each campsite as it's written (model.tests), on the trail, in the wild and at one leg of a hike.
- On the trail, each plan is as short as par, which the logbook relies on. A second search in par.tests agrees with par there and at over a hundred wild campsites.
- The search for a wild campsite ends. What each address opens never changes: stop.tests pins the trail and a thousand wild numbers. Wild campsites are made from kits.stet and patterns.stet, so the trail can grow without changing them.
- The search for each of the 39,996 legs ends, and stop.tests pins them all. Measured by hand in Chromium, the slowest opened in about 150 ms, or 550 ms with every leg's result stored and one damaged.
- In hikes 1 to 100, no leg starts bunched up or almost won, no two are the same puzzle, and each step uses at least three webs. A second search lists every win in par there, and agrees with each promise.
- A damaged result costs no other. If the stored text as a whole isn't JSON, all the trail's results are lost, or all the hikes', but not both.
- The searches for par and for a hint end, and following hints never comes back to a layout. Their speed was only measured by hand.
- A hint is on offer just while its warning shows, which status.stet checks after each event of every page test. offer.tests draws sessions at any pace, in which a leg is marked just by a request at its warning, half a second or more after the previous one.
- "Next site" opens the next leg or number, or after eight digits one below 100,000.
- The round, its list of moves, the puzzle and the campsite that the page holds belong together, which game.stet checks after each event of every page test.
- All that the page shows and does: the drawing, the marking of ropes, the gauges, the labels, the layout on a phone, dragging, touch, keys, undo, stars, the offer of a hint, the count of finished hikes and saving. game.tests compares the ropes, knots, poles, lit holes and gauges with the model through random play. The wobble after a move is only for show, and is tested to end on the exact shape.
- The board and the status line are in view together in sixty windows from 480 by 480 up, with the longest tip and messages. A font that's much wider than usual could need more room.
- In high contrast, the solid stars are just those that were earned, and the map can be read. test/high_contrast.mjs reads that from the pixels, in Chromium's emulation of a dark theme and a light one.
- A marked knot that's under a peg shows at that peg, clear of its letter and of the labels. tags.tests compares that with the model while pegs are bunched up, held and refused.
- The list shows exactly the moves that are counted, and Undo after a strike brings back the pegs, the list and the count. game.tests compares them with the model through random play. move_list.tests covers the focus, the wording of a refused strike and all that it leaves alone, and that nothing shifts as the list grows.
- A move, a refusal and a win each send their notes to the speaker. No test listens to what the browser makes of them.

    stet prove --thorough
    stet test --thorough --scripts    # The script in test/ needs node and Chromium.

## The code

| Part | Files in site/src |
|-|-|
| Rules | field, balance, balance_proofs, equations, web, shape, pitch, puzzle, round |
| Par and hints | wins, wins_proofs, par, par_proofs, advice, advice_proofs |
| Campsites | patterns, campsite, trail, kits, wild, stop |
| Hikes | leg, hike, promise, promise_proofs |
| Geometry and wording | point, cloth, springs, marks, words |
| State | game, hand, commands, logbook, hike_log, salvage, sound |
| The board | board, meadow, weather, picnic, canopy, rigging, pegs, tags, guides |
| The rest of the page | app, status, controls, move_list, gauges, trail_map, stars, help |

Of Stet's parts, it uses the look, icons, dialog, tooltips, shortcuts and extra/undo. It leaves out extra/sortable, since pegs go to holes and moves keep their order, extra/data_table, since the list of moves has nothing to sort or filter, and extra/zoomable, since the whole field always fits and a drag has to move a peg. It leaves out toasts too, since a refusal should stay beside the board for as long as its rope is marked.
