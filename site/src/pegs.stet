import ./field { Hole }
import ./game
import ./hand
import ./point { Point }
import ./words { hole_name, letter }

pub view Pegs(points: [Point]) {
  for peg, hole in game.round.pitch.pegs key peg {
    <Peg peg={peg} hole={hole} at={points[peg]}/>
  }
}

view Peg(peg: Size, hole: Hole, at: Point) {
  <g
    id="peg-{peg}"
    class="peg"
    transform="translate({at.svg()})"
    role="button"
    tabindex="0"
    aria-label="Peg {letter(peg)}, {hole_name(hole)}"
    aria-pressed={hand.is_holding(peg)}
    aria-disabled={game.is_solved}
    on.keydown={steer(peg, event)}
  >
    <circle class="halo" r="27"/>
    <circle class="shadow" cx="3" cy="4" r="18"/>
    <g class="head">
      <circle class="wood" r="18"/>
      <circle class="grain" r="13.5"/>
      <text y="6">{letter(peg)}</text>
    </g>
  </g>
}

table arrow_step(key: Str) -> (Int, Int)? {
  "ArrowLeft"  => (-1, 0)
  "ArrowRight" => (1, 0)
  "ArrowUp"    => (0, -1)
  "ArrowDown"  => (0, 1)
  else         => none
}

fn steer(peg: Size, event: KeyEvent) {
  if event.key == "Tab" { return hand.put_back() }
  if event.alt or event.ctrl or event.meta { return }
  if arrow_step(event.key) is some((east, south)) {
    event.prevent_default()
    if not hand.is_holding(peg) { hand.pick_up(peg) }
    hand.nudge(east, south)
  } else if event.key is "Enter" | " " {
    event.prevent_default()
    if event.repeat { return }
    if hand.is_holding(peg) { hand.put_down() } else { hand.pick_up(peg) }
  }
}
