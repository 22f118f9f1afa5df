import random
import ./campsite { Campsite, pitch_of, puzzle_of }
import ./field { all_holes }
import ./model
import ./par { par_of, par_route }
import ./hike { leg_campsite }
import ./leg { Leg }
import ./trail { campsites }
import ./wild { wild_campsite }

type Strays = [(u8, i8, i8); 4]

// How many suggestions it takes to solve the puzzle, with no moves to take back.
fn follow_advice(puzzle: Puzzle, pitch: Pitch) -> Int {
  var round = Round(pitch)
  for moves in 0..20 {
    if puzzle.is_solved_by(round.pitch) { return moves }
    move = suggest(puzzle, round) else panic("the advice led nowhere")
    expect round.play(move) is none
  }

  panic("the advice went round in circles")
}

// By the slow model, the fewest moves to a solution, if each is to a hole that the camper had that
// peg in, or that a short cut to par uses.
fn fewest_moves(site: Campsite, pegs: [Hole]) -> Int? {
  short_cut = par_route(puzzle_of(site))
  choices =
    short_cut + site.plan + List.filled_by(pegs.size, peg => Move { peg, to: site.pegs[peg] })
  var tried = Set<List<Hole>>(), latest: List<List<Hole>> = [pegs.list()], moves = 0
  while not latest.is_empty() {
    if latest.any(layout => model.is_solved(site, layout)) { return moves }
    for layout in latest { tried.add(layout) }
    var next = List<List<Hole>>()
    for from in latest {
      for move in choices {
        layout = model.moved(from, [move])
        if tried.has(layout) or next.has(layout) { continue }
        if model.is_allowed(site, layout) { next.push(layout) }
      }
    }

    latest = next
    moves += 1
  }

  none
}

// Every pitch that's one move away.
fn neighbors(pitch: Pitch) -> List<Pitch> {
  var found = List<Pitch>()
  for peg, home in pitch.pegs {
    for to in all_holes {
      if to != home and pitch.after([Move { peg, to }]) is some(next) { found.push(next) }
    }
  }

  found
}

// The fewest moves that win, by trying every hole, or none if that's more than two.
fn quickest_win(puzzle: Puzzle, pitch: Pitch) -> Int? {
  if puzzle.is_solved_by(pitch) { return 0 }
  near = neighbors(pitch)
  if near.any(next => puzzle.is_solved_by(next)) { return 1 }
  if near.any(next => neighbors(next).any(end => puzzle.is_solved_by(end))) { 2 } else { none }
}

fn expect_best_advice(site: Campsite, pitch: Pitch) {
  puzzle = puzzle_of(site)
  if fewest_moves(site, pitch.pegs) is some(moves) { expect follow_advice(puzzle, pitch) <= moves }
}

fn strayed(site: Campsite, strays: Strays) -> Pitch {
  var pitch = pitch_of(site)
  for (choice, east, south) in strays {
    peg = Int(choice) % pitch.pegs.size
    _ = pitch.make(Move { peg, to: pitch.pegs[peg].shifted(east % 4, south % 4) })
  }

  pitch
}

test "from the start, the advice solves each campsite in par" {
  puzzle = puzzle_of(campsites[each(0..campsites.size)])
  expect follow_advice(puzzle, puzzle.start) == par_of(puzzle)
}

test "from the start, the advice solves any wild campsite in par" (number: Int) {
  puzzle = puzzle_of(wild_campsite(number))
  expect follow_advice(puzzle, puzzle.start) == par_of(puzzle)
}

test "after any one stray move there's advice, which takes at most one more than par" {
  set_time_limit(120s)
  site = each(campsites[each(0..campsites.size)], wild_campsite(each(0..12)))
  puzzle = puzzle_of(site)
  par = par_of(puzzle)
  for peg in 0..site.pegs.size {
    for to in all_holes {
      pitch = puzzle.start.after([Move { peg, to }]) else continue
      expect follow_advice(puzzle, pitch) <= par + 1
    }
  }
}

test "after stray moves, the advice is as good as the model's" (number: u8, strays: Strays) {
  site = campsites[Int(number) % campsites.size]
  expect_best_advice(site, strayed(site, strays))
}

test "after stray moves in the wild, the advice is as good as the model's" (
  number: Int,
  strays: Strays,
) {
  site = wild_campsite(number)
  expect_best_advice(site, strayed(site, strays))
}

// Straying from the goal finds more positions that are near a win than straying from the start.
fn expect_quickest_advice(site: Campsite, strays: Strays) {
  puzzle = puzzle_of(site)
  pitch = strayed(Campsite { ..site, pegs: puzzle.goal.pegs }, strays)
  if quickest_win(puzzle, pitch) is some(moves) { expect follow_advice(puzzle, pitch) == moves }
}

test "where one or two moves can win, the advice takes no more" (number: u8, strays: Strays) {
  set_time_limit(120s)
  expect_quickest_advice(campsites[Int(number) % campsites.size], strays)
}

test "where one or two moves can win in the wild, the advice takes no more" (
  number: Int,
  strays: Strays,
) {
  set_time_limit(120s)
  expect_quickest_advice(wild_campsite(number), strays)
}

// Makes so many allowed moves at random, unless one of them wins.
fn scrambled(puzzle: Puzzle, moves: Int, seed: Int) -> Round {
  var rng = random.new(seed), round = Round(puzzle.start)
  while round.moves() < moves and not puzzle.is_solved_by(round.pitch) {
    peg = rng.below(round.pitch.pegs.size)
    _ = round.play(Move { peg, to: all_holes[rng.below(all_holes.size)] })
  }

  round
}

fn expect_advice_wins(site: Campsite, moves: Int, seed: Int) {
  puzzle = puzzle_of(site)
  var round = scrambled(puzzle, moves, seed), seen = Set<List<Hole>>()
  while not model.is_solved(site, round.pitch.pegs) {
    expect not seen.has(round.pitch.pegs)
    seen.add(round.pitch.pegs)
    move = suggest(puzzle, round) else panic("the advice led nowhere")
    expect round.play(move) is none and model.is_allowed(site, round.pitch.pegs)
  }
}

test "however the pegs are scrambled, the advice wins, and never comes back to a layout" {
  set_time_limit(120s)
  site = each(campsites[each(0..campsites.size)], wild_campsite(each(0..12)))
  for seed in 0..60 { expect_advice_wins(site, 4 + seed % 30, seed) }
}

test "the advice makes par at any leg of a hike, and wins there after any scramble" (
  leg: Leg,
  moves: u8,
  seed: Int,
) {
  set_time_limit(120s)
  site = leg_campsite(leg)
  puzzle = puzzle_of(site)
  expect follow_advice(puzzle, puzzle.start) == leg.number + 1
  expect_advice_wins(site, moves, seed)
}

test "the advice wins at any wild campsite, after any scramble" (
  number: Int,
  moves: u8,
  seed: Int,
) {
  set_time_limit(120s)
  expect_advice_wins(wild_campsite(number), moves, seed)
}

test "a step back skips a detour" {
  start = pitch_of(campsites[0])
  var round = Round(start)
  for (peg, x, y) in [(0, 2, 1), (1, 6, 1), (0, 3, 1), (1, 7, 1), (0, 2, 1)] {
    expect round.play(Move { peg, to: Hole(x, y) }) is none
  }

  expect step_back(start, round) == Move { peg: 1, to: Hole(5, 1) }
}
