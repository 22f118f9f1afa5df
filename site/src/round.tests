import random
import ./campsite { puzzle_of }
import ./field { all_holes }
import ./hammock { hammock, west_rope }
import ./model
import ./trail { campsites }

fn round_of(start: Pitch, moves: [Move]) -> Round {
  var round = Round(start)
  for move in moves { expect round.play(move) is none }
  round
}

fn west(x: Int, y: Int) -> Move { Move { peg: 0, to: Hole(x, y) } }
fn east(x: Int, y: Int) -> Move { Move { peg: 1, to: Hole(x, y) } }

test "a strike takes out its move, and a later one that's left going nowhere" {
  var round = round_of(hammock(), [west(2, 5), east(6, 5), west(2, 4), west(3, 4)])
  expect round.strike(hammock(), 0) is none
  expect round.played == [east(6, 5), west(3, 4)] and round.pitch.pegs == [Hole(3, 4), Hole(6, 5)]
}

test "a strike is refused at any bad step, even one that a later step would mend" {
  var round = round_of(hammock(), [west(4, 4), east(8, 4), east(6, 5)])
  before = copy round
  expect round.strike(hammock(), 0) is some(snag)
    and (snag.struck, snag.blocked) == (0, 1)
    and snag.refusal == :overstrained([west_rope])
  expect round == before
}

test "the move that frees a hole can't be struck out" {
  var round = round_of(hammock(), [west(3, 4), west(4, 4), east(3, 4)])
  expect round.strike(hammock(), 1) is some(snag)
    and snag.blocked == 2
    and snag.refusal == :occupied(0)
}

test "no move of a win in par can be struck out to leave a win" {
  puzzle = puzzle_of(campsites[each(0..campsites.size)])
  for struck in 0..puzzle.plan.size {
    var round = round_of(puzzle.start, puzzle.plan)
    expect round.strike(puzzle.start, struck) is not none or not puzzle.is_solved_by(round.pitch)
  }
}

test "strikes agree with the model, in rounds that often come back to a hole" {
  set_time_limit(120s)
  number = each(0..campsites.size)
  site = campsites[number]
  start = puzzle_of(site).start
  var rng = random.new(number), round = Round(start), losses = Set<Int>()
  holes = site.pegs + site.plan.map(move => move.to) + [all_holes[49]]
  while round.moves() < 30 {
    _ = round.play(Move { peg: rng.below(site.pegs.size), to: holes[rng.below(holes.size)] })
  }

  for struck in 0..round.moves() {
    var after = copy round
    snag = after.strike(start, struck)
    expect snag?.blocked == model.first_blocked(site, round.played, struck)
    left = if snag is none {
      model.left_after_strike(site, round.played, struck)
    } else {
      round.played
    }

    expect after.played == left and after.pitch.pegs == model.moved(site.pegs, left)
    losses.add(round.moves() - after.moves())
  }

  // Some strikes were refused, some took one move, and some took two.
  expect losses == Set.of([0, 1, 2])
}
