// Makes up a wild campsite from a number, by moving a few of a neat canopy's pegs once each.
import random { Rng }
import ./campsite { Campsite }
import ./field { Move, all_holes }
import ./generator { between, is_a_stride, is_inviting, one_of, pitch_neatly, write_down }
import ./kits { kits }

pub fn wild_campsite(number: Int) -> Campsite {
  claim result.puzzle() is not none

  var rng = random.new(number)
  loop {
    site = propose(edit rng) else continue
    if site.puzzle() is some(puzzle) and is_inviting(puzzle) { return site }
  }
}

fn propose(edit rng: Rng) -> Campsite? {
  kit = kits[rng.below(kits.size)]
  var pitch = try pitch_neatly(kit, kit.web(), edit rng)
  neat = copy pitch.pegs

  var plan = List<Move>()
  move_count = between(edit rng, 2, min(kit.marks, 4))
  for home in rng.sample(neat, move_count) {
    peg = try neat.find(home)
    choices =
      all_holes.filter(to => is_a_stride(home, to) and pitch.refusal(Move { peg, to }) is none)
    pitch = try pitch.after([Move { peg, to: try one_of(edit rng, choices) }])
    plan.insert(0, Move { peg, to: home })
  }

  write_down(kit, pitch, plan, edit rng)
}
