// Checks that no campsite can be solved in fewer moves than its par, by a search that shares no
// code with the one in par.stet.
//
// Trying every series of moves would take too long. So this first lists every layout that solves
// the puzzle, and then tries only the moves that leave one of those within reach.
import ./campsite { Campsite, puzzle_of }
import ./field { all_holes }
import ./hammock { hammock }
import ./puzzle { pole_reach }
import ./trail { campsites }
import ./wild { wild_campsite }

// Along one axis, every way to place the remaining pegs that leaves each marked knot near its pole.
fn near_placings(puzzle: Puzzle, goal: [Int], extent: Int, placed: [Int]) -> List<List<Int>> {
  web = puzzle.start.web
  for knot in puzzle.marked {
    var least = 0, most = 0
    for peg, home in goal {
      least += web.pulls[peg][knot] * 10 * ((placed.get(peg) else 0) - home)
      most += web.pulls[peg][knot] * 10 * ((placed.get(peg) else (extent - 1)) - home)
    }

    if least > pole_reach * web.scale or most < -pole_reach * web.scale { return [] }
  }

  if placed.size == goal.size { return [placed.list()] }
  var found = List<List<Int>>()
  for next in 0..extent {
    found.append(near_placings(puzzle, goal, extent, placed + [next]))
  }

  found
}

pub fn solving_layouts(puzzle: Puzzle) -> List<List<Hole>> {
  all_ys = near_placings(puzzle, puzzle.goal.pegs.map(hole => Int(hole.y)), rows, [])
  var layouts = List<List<Hole>>()
  for xs in near_placings(puzzle, puzzle.goal.pegs.map(hole => Int(hole.x)), columns, []) {
    for ys in all_ys {
      pegs = List.filled_by(xs.size, peg => Hole(xs[peg], ys[peg]))
      pitch = Pitch.raise(puzzle.start.web, puzzle.start.wind, pegs) else continue
      if puzzle.is_solved_by(pitch) { layouts.push(pegs) }
    }
  }

  layouts
}

pub fn pegs_left_to_move(pitch: Pitch, move: Move, layout: [Hole]) -> Int {
  var count = 0
  for peg, hole in pitch.pegs {
    if layout[peg] != (if peg == move.peg { move.to } else { hole }) { count += 1 }
  }

  count
}

pub fn can_reach(pitch: Pitch, layouts: [List<Hole>], moves: Int) -> Bool {
  if layouts.has(pitch.pegs) { return true }
  for peg in 0..pitch.pegs.size {
    for to in all_holes {
      move = Move { peg, to }
      in_reach = layouts.filter(layout => pegs_left_to_move(pitch, move, layout) < moves)
      if in_reach.is_empty() { continue }
      if pitch.after([move]) is some(next) and can_reach(next, in_reach, moves - 1) { return true }
    }
  }

  false
}

fn expect_true_par(site: Campsite) {
  puzzle = puzzle_of(site)
  (layouts, par) = (solving_layouts(puzzle), par_of(puzzle))
  expect can_reach(puzzle.start, layouts, par)
  expect not can_reach(puzzle.start, layouts, par - 1)
}

test "par is the fewest moves that can solve each campsite on the trail" {
  site = campsites[each(0..campsites.size)]
  expect_true_par(site)

  // The logbook takes the plan's length for par, so that it needn't search twelve campsites.
  expect site.puzzle().map(puzzle => par_of(puzzle)) == site.plan.size
}

test "par is the fewest moves at each of the first hundred wild campsites" {
  set_time_limit(120s)
  expect_true_par(wild_campsite(each(0..100)))
}

test "par is the fewest moves at any wild campsite" (number: Int) {
  expect_true_par(wild_campsite(number))
}

// If the search overlooked a layout or a move, a par that could be beaten would pass.
test "the second search lists every layout that solves a small puzzle, and finds a short cut" {
  detour: List<Move> = [Move { peg: 0, to: Hole(2, 5) }, Move { peg: 1, to: Hole(6, 5) }]
  puzzle = Puzzle.set(hammock(), detour, [2]) else panic("the plan is allowed")
  layouts = solving_layouts(puzzle)
  for west in all_holes {
    for east in all_holes {
      pitch = Pitch.raise(puzzle.start.web, puzzle.start.wind, [west, east])
      expect layouts.has([west, east]) == (pitch is some(raised) and puzzle.is_solved_by(raised))
    }
  }

  expect can_reach(puzzle.start, layouts, 1) and not can_reach(puzzle.start, layouts, 0)
}

test "the second search lists every solving layout that's one move from a campsite's goal" {
  puzzle = puzzle_of(campsites[each(0..campsites.size)])
  layouts = solving_layouts(puzzle)
  for peg in 0..puzzle.goal.pegs.size {
    for to in all_holes {
      pitch = puzzle.goal.after([Move { peg, to }]) else continue
      expect layouts.has(pitch.pegs) == puzzle.is_solved_by(pitch)
    }
  }
}
