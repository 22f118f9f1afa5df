# Move One Tent Peg

A puzzle of elastic ropes. Move a peg, and every knot finds a new balance. Bring the marked knots over their poles in as few moves as you can, and the lights come on over the picnic.

    stet run --watch    # Serves the page, and prints its address.

Drag a peg to another hole, or tap the peg and then the hole. From the keyboard, Tab to a peg, carry it with the arrow keys and press Enter. While you hold a peg, the holes that it may go to are lit, and the canopy shows the shape that it would take. Undo and hints are free.

There's a trail of twelve campsites, a new wild one each day, and as many random ones as you like. Each has an address that you can send to a friend.

The page is HTML and SVG, written in Stet. Stet's pages are experimental, and this one has been tried only in Chromium.

## Choices that the brief left open

- Holes are one pace apart, on a field of 11 by 9. Each campsite's wind is steady.
- A knot is over its pole when it's within a fifth of a pace, which is when it fits inside the pole's ring. Any layout that does this for every marked knot wins.
- A rope may reach its limit exactly. Only the settled shape counts, and not the way that a peg is carried. Lengths are shown rounded up to a tenth.
- Ropes may cross, and pegs may go under the cloth or the blanket.
- Par earns three stars, up to twice par earns two, and finishing earns one. A wild campsite's par is the length of the camper's plan, which may not be the shortest.
- The browser keeps your best result at each campsite on the trail. It doesn't keep a puzzle that's half played, or results in the wild.

## The rules, and what's proved

The rules use exact fractions, so rounding never decides one. These are proved for every web, wind and layout:

| Rule | Where, in site/src |
|-|-|
| Each knot is at the average of what it's tied to, plus the wind. | `Pitch` in pitch.stet, `Web.settle` in web.stet |
| Pegs are in distinct whole-number holes, and no rope is past its limit. | `Pitch` |
| The same pegs and wind give the same shape, whatever the order of moves. | `move_order_never_matters` in pitch.stet |
| A move is refused just when its hole is taken or it would overstrain a rope. A refusal for strain lists exactly the ropes at fault. | `Pitch.refusal` |
| A refused move changes nothing. An allowed one moves just that peg, and counts as one move if the peg changed holes. | `Pitch.make`, `Round.play` in round.stet |
| Every puzzle's poles come from the layout that its plan of allowed moves reaches, and no puzzle starts solved. | `Puzzle` in puzzle.stet |

The proofs have two limits. The elimination that solves a web's equations isn't proved, so its answer is checked each time that a web is tied. And they say nothing of a call that panics, as one would if a huge web overflowed.

## What's only tested

- Every campsite on the trail makes a puzzle, and is small enough not to overflow. Its shapes and refusals match a slow model.
- Each campsite on the trail can be played in par, and in no fewer moves, by an exhaustive search in par.tests.
- A number always makes a wild campsite, and the same one. Hints lead to a solution, or say that they've found none.
- All that the page shows and does: the drawing, the marking of ropes, the gauges, dragging, touch, keys, undo, stars and saving. The wobble after a move is only for show, and is tested to end on the exact shape.

No test listens to the sounds.

    stet prove --thorough
    stet test --thorough --scripts

## The code

| Part | Files in site/src |
|-|-|
| Rules | field, balance, balance_proofs, equations, web, shape, pitch, puzzle, round |
| Campsites | patterns, campsite, trail, wild, stop, advice |
| Geometry and wording | point, cloth, springs, marks, words |
| State | game, hand, commands, logbook, sound |
| The board | board, meadow, weather, picnic, canopy, rigging, pegs, guides |
| The rest of the page | app, status, controls, gauges, trail_map, stars, help |

Of Stet's parts, it uses the look, icons, dialog, tooltips, shortcuts and extra/undo. It leaves out extra/sortable, since pegs go to holes and not into an order, and extra/zoomable, since the whole field always fits and a drag has to move a peg. It leaves out toasts too, since a refusal should stay beside the board for as long as its rope is marked.
