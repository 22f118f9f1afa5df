import ./field { Hole }
import ./game
import ./hand
import ./point { Point }
import ./words { hole_name, letter }

const wood_radius = 18.0
const outline_width = 3.0
const letter_size = 18.0
const held_scale = 1.2

// A peg's radius with its outline, when it's enlarged to be held.
pub const peg_reach = (wood_radius + outline_width / 2.0) * held_scale

// A held peg's letter reaches at most two thirds of its type size from the middle. This has 1 to
// spare.
pub const letter_reach = 2.0 / 3.0 * letter_size + 1.0

pub view Pegs(points: [Point]) {
  for peg, hole in game.round.pitch.pegs key peg {
    <Peg peg={peg} hole={hole} at={points[peg]}/>
  }
}

view Peg(peg: Size, hole: Hole, at: Point) {
  <g
    id="peg-{peg}"
    class="peg"
    transform="translate({at.svg()})"
    role="button"
    tabindex="0"
    aria-label="Peg {letter(peg)}, {hole_name(hole)}"
    aria-pressed={hand.is_holding(peg)}
    aria-disabled={game.is_solved}
    on.keydown={steer(peg, event)}
  >
    <circle class="halo" r="27"/>
    <circle class="shadow" cx="3" cy="4" r={wood_radius}/>
    <g class="head" style.--held-scale={held_scale}>
      <circle class="wood" r={wood_radius} stroke-width={outline_width}/>
      <circle class="grain" r="13.5"/>
      <text y="6" style.--letter-size="{letter_size}px">{letter(peg)}</text>
    </g>
  </g>
}

table arrow_step(key: Str) -> (Int, Int)? {
  "ArrowLeft"  => (-1, 0)
  "ArrowRight" => (1, 0)
  "ArrowUp"    => (0, -1)
  "ArrowDown"  => (0, 1)
  else         => none
}

fn steer(peg: Size, event: KeyEvent) {
  if event.key == "Tab" { return hand.put_back() }
  if event.alt or event.ctrl or event.meta { return }
  if arrow_step(event.key) is some((east, south)) {
    event.prevent_default()
    if not hand.is_holding(peg) { hand.pick_up(peg) }
    hand.nudge(east, south)
  } else if event.key is "Enter" | " " {
    event.prevent_default()
    if event.repeat { return }
    if hand.is_holding(peg) { hand.put_down() } else { hand.pick_up(peg) }
  }
}
