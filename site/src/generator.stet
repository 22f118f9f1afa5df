// The steps that wild.stet and hike.stet share, to make up a campsite. Each pitches a neat canopy,
// and then spoils it by moves that are allowed. Any such move can be taken back, so those moves in
// reverse are the plan.
//
// Every wild campsite and every leg depends on these, so a change here would change what their
// addresses open.
import random { Rng }
import ./campsite { Campsite }
import ./field { Hole, Move, Wind }
import ./kits { Kit }
import ./pitch { Pitch }
import ./puzzle { Puzzle }
import ./web { Web }

const first_names = [
  "Badger", "Bramble", "Clover", "Cricket", "Foxglove", "Heron", "Otter", "Thistle", "Willow",
  "Wren",
]

const last_names = ["Bank", "Common", "Dell", "Glade", "Green", "Hollow", "Knoll", "Meadow"]

// No knot starts almost over its pole, and the canopy isn't bunched up.
pub fn is_inviting(puzzle: Puzzle) -> Bool {
  shape = puzzle.start.shape
  puzzle.marked.all(knot => shape.distance(puzzle.goal.shape, knot) > 6)
    and is_spread_out(puzzle.start)
}

pub fn is_spread_out(pitch: Pitch) -> Bool {
  pitch.web.ropes.all(rope => pitch.shape.length(rope) > 12)
}

// Pitches the kit's web near its neat layout, in some wind.
pub fn pitch_neatly(kit: Kit, web: Web, edit rng: Rng) -> Pitch? {
  wind = Wind { x: between(edit rng, -2, 2), y: between(edit rng, -2, 2) }
  neat = kit.pegs.map(hole => hole.shifted(between(edit rng, -1, 1), between(edit rng, -1, 1)))
  Pitch.raise(web, wind, neat)
}

// Gives a spoiled canopy a name, and chooses its marked knots.
pub fn write_down(kit: Kit, pitch: Pitch, plan: [Move], edit rng: Rng) -> Campsite? {
  Campsite {
    name: "{try one_of(edit rng, first_names)} {try one_of(edit rng, last_names)}",
    pattern: kit.pattern,
    guy_limit: kit.guy_limit,
    line_limit: kit.line_limit,
    wind: pitch.wind,
    pegs: pitch.pegs,
    plan,
    marked: rng.sample(kit.pattern.hem, kit.marks),
  }
}

// Stet promises that `below` and `sample` will give the same numbers in later releases, but doesn't
// say so of its own `between` and `choice`. An address has to outlast a release.
pub fn between(edit rng: Rng, low: Int, high: Int) -> Int { low + rng.below(high - low + 1) }

pub fn one_of<T: Copy>(edit rng: Rng, items: [T]) -> T? {
  if items.is_empty() { none } else { items[rng.below(items.size)] }
}

// From two to four paces, which is enough to notice and seldom tangles the cloth.
pub fn is_a_stride(from: Hole, to: Hole) -> Bool {
  4 <= (to.x - from.x).pow(2) + (to.y - from.y).pow(2) <= 16
}
