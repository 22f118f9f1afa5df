// Makes up a leg of a hike. As in the wild, a neat canopy is spoiled by moves that are allowed.
// That is tried over and over, until what comes of it is exactly as hard as the leg promises.
import random { Rng }
import ./campsite { Campsite }
import ./field { Move, all_holes }
import ./generator { is_a_stride, is_inviting, is_spread_out, pitch_neatly, write_down }
import ./kits { Kit, leg_kits }
import ./leg { Leg, LegNumber, par_of_leg }
import ./pitch { Pitch }
import ./promise { is_as_promised, keeps_promise }
import ./web { Web }

table tip_for(leg: LegNumber) -> Str {
  1    => "This leg can be won in 2 moves, and no fewer."
  2    => "This leg can be won in 3 moves, and no fewer."
  3    => "This leg can be won in 4 moves, but their order matters."
  else => "This leg can be won in 5 moves, but some peg has to move twice."
}

pub fn leg_campsite(leg: Leg) -> Campsite {
  claim result.puzzle() is some(puzzle) and is_as_promised(puzzle, leg.number)

  var rng = random.stream(leg.number, leg.hike)
  choices = leg_kits[leg.number - 1]
  kit = choices[rng.below(choices.size)]
  web = kit.web()
  loop {
    proposal = propose(kit, web, leg.number, edit rng) else continue
    site = Campsite { ..proposal, tip: tip_for(leg.number) }
    puzzle = site.puzzle() else continue
    if is_inviting(puzzle) and keeps_promise(puzzle, leg.number) { return site }
  }
}

fn propose(kit: Kit, web: Web, leg: LegNumber, edit rng: Rng) -> Campsite? {
  neat = try pitch_neatly(kit, web, edit rng)
  moves = par_of_leg(leg)
  order = rng.sample(List.filled_by(neat.pegs.size, peg => peg), moves)
  var pitch = copy neat, plan = List<Move>()
  for step in 0..moves {
    // If every peg has had a turn, the first goes again.
    peg = order[step % order.size]
    plan.insert(0, Move { peg, to: pitch.pegs[peg] })

    // Few random moves depend on each other, so the last two legs look for those that do.
    needs_room = leg >= 3 and step > 0
    pitch =
      try stride(pitch, peg, edit rng, move => not needs_room or neat.refusal(move) is not none)
  }

  write_down(kit, pitch, plan, edit rng)
}

// Moves a peg to a random hole that's wanted, and that doesn't bunch the canopy up.
fn stride(pitch: Pitch, peg: Size, edit rng: Rng, is_wanted: fn(Move) -> Bool) -> Pitch? {
  holes = all_holes.filter(to => is_a_stride(pitch.pegs[peg], to))
  for to in rng.sample(holes, holes.size) {
    move = Move { peg, to }
    if is_wanted(move) and pitch.after([move]) is some(next) and is_spread_out(next) { return next }
  }

  none
}
