// Reads each promise word for word, against a list of every win in par. That comes from the second
// search in par.tests, and shares no code with the check.
import ./campsite { Campsite, puzzle_of }
import ./field { all_holes }
import ./par { can_reach, pegs_left_to_move, solving_layouts }
import ./trail { campsites }

// Every series of exactly so many allowed moves that ends in one of these layouts.
fn all_routes(pitch: Pitch, layouts: [List<Hole>], moves: Int) -> List<List<Move>> {
  if moves == 0 { return [[]] }
  var routes = List<List<Move>>()
  for peg in 0..pitch.pegs.size {
    for to in all_holes {
      move = Move { peg, to }
      in_reach = layouts.filter(layout => pegs_left_to_move(pitch, move, layout) < moves)
      if in_reach.is_empty() { continue }
      next = pitch.after([move]) else continue
      for rest in all_routes(next, in_reach, moves - 1) { routes.push([move] + rest) }
    }
  }

  routes
}

fn wins_in_every_order(puzzle: Puzzle, pitch: Pitch, moves: [Move]) -> Bool {
  if moves.is_empty() { return puzzle.is_solved_by(pitch) }
  for i, move in moves {
    next = pitch.after([move]) else return false
    if not wins_in_every_order(puzzle, next, moves[..i] + moves[i + 1..]) { return false }
  }

  true
}

pub fn is_as_hard_as_leg(site: Campsite, leg: LegNumber) -> Bool {
  puzzle = puzzle_of(site)
  (layouts, par) = (solving_layouts(puzzle), [2, 3, 4, 5][leg - 1])
  if can_reach(puzzle.start, layouts, par - 1) { return false }
  wins = all_routes(puzzle.start, layouts, par)
  not wins.is_empty() and wins.all(route => match leg {
    3 => not wins_in_every_order(puzzle, puzzle.start, route)
    4 => Set.of(route.map(move => move.peg)).size < route.size
    else => true
  })
}

fn legs_that_it_could_be(site: Campsite) -> List<Int> {
  puzzle = puzzle_of(site)
  legs = [1, 2, 3, 4].filter(leg => keeps_promise(puzzle, leg))
  expect legs == [1, 2, 3, 4].filter(leg => is_as_hard_as_leg(site, leg))
  legs
}

// The Big Top has par 5, but each of its five moves is of a different peg.
test "each campsite on the trail passes for just the leg that it's as hard as" {
  set_time_limit(120s)
  expect campsites.map(site => legs_that_it_could_be(site))
    == [[], [1], [1], [1], [1], [2], [2], [2], [2], [3], [3], []]
}

// These ropes never reach their limits, and no two pegs want the same hole.
fn slack_campsite(plan: [(Size, Int, Int)]) -> Campsite {
  Campsite {
    ..campsites[0],
    guy_limit: 99,
    line_limit: 99,
    plan: plan.map(((peg, x, y)) => Move { peg, to: Hole(x, y) }),
    marked: [0, 1, 2, 3],
  }
}

test "par 4 isn't enough for leg 3 if any order wins, and a plan of five isn't par 5" {
  plan: List<(Size, Int, Int)> = [(0, 2, 2), (1, 8, 1), (2, 8, 8), (3, 0, 5)]
  site = slack_campsite(if each(true, false) { plan } else { plan + [(0, 3, 2)] })
  expect site.puzzle().map(puzzle => par_of(puzzle)) == 4
  expect legs_that_it_could_be(site) == []
}

test "five moves make leg 4 where two pegs have to trade holes" {
  site = slack_campsite([(0, 3, 3), (1, 1, 1), (0, 5, 1), (2, 8, 8), (3, 0, 5)])
  expect legs_that_it_could_be(site) == [4]
}
