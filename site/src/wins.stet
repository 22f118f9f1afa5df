// Lists the layouts that solve a puzzle, without trying them all.
//
// East-west and north-south balance separately, and a knot follows a fixed share of each peg's
// movement. So the pegs are placed along each axis alone, one at a time, and a placing is dropped
// as soon as the pegs that are left can't bring some marked knot to its pole.
import ./field { Column, Hole, Row, columns, rows }
import ./pitch { Pitch }
import ./puzzle { Puzzle, pole_reach }

// Every layout that can stand, solves the puzzle, and differs from `from` in at most `moves` pegs.
pub fn winning_layouts(puzzle: Puzzle, from: [Hole], moves: Int) -> List<List<Hole>> {
  goal = puzzle.goal.pegs
  all_xs = placings(puzzle, columns_of(from), columns_of(goal), columns, moves)
  all_ys = placings(puzzle, rows_of(from), rows_of(goal), rows, moves)
  var layouts = List<List<Hole>>()
  for xs in all_xs {
    for ys in all_ys {
      pegs = List.filled_by(from.size, peg => Hole(xs[peg], ys[peg]))
      if differences(pegs, from) > moves { continue }
      pitch = Pitch.raise(copy puzzle.start.web, puzzle.start.wind, pegs) else continue
      if puzzle.is_solved_by(pitch) { layouts.push(pegs) }
    }
  }

  layouts
}

fn columns_of(pegs: [Hole]) -> List<Int> { pegs.map(hole => Int(hole.x)) }
fn rows_of(pegs: [Hole]) -> List<Int> { pegs.map(hole => Int(hole.y)) }

// How many of these pegs are somewhere else in `other`, which may list more.
pub fn differences<T: Equal>(pegs: [T], other: [T]) -> Int {
  var count = 0
  for peg, place in pegs {
    if place != other[peg] { count += 1 }
  }

  count
}

// Along an axis that has `extent` holes, the ways to move at most `moves` pegs that leave each
// marked knot within reach of its pole.
fn placings(puzzle: Puzzle, from: [Int], goal: [Int], extent: Int, moves: Int) -> List<List<Int>> {
  var found: List<List<Int>> = [[]]
  for _ in 0..from.size {
    var longer = List<List<Int>>()
    for placed in found {
      for place in 0..extent {
        next = placed + [place]
        if differences(next, from) > moves { continue }
        if puzzle.marked.all(knot => is_in_range(puzzle, knot, next, goal, extent)) {
          longer.push(next)
        }
      }
    }

    found = longer
  }

  found
}

// False if the knot would miss its pole wherever the pegs after `placed` went.
fn is_in_range(puzzle: Puzzle, knot: Size, placed: [Int], goal: [Int], extent: Int) -> Bool {
  web = puzzle.start.web
  var least = 0, most = 0
  for peg, home in goal {
    pull = web.pulls[peg][knot]
    low = pull * ((placed.get(peg) else 0) - home)
    high = pull * ((placed.get(peg) else (extent - 1)) - home)
    least += min(low, high)
    most += max(low, high)
  }

  10 * least <= pole_reach * web.scale and 10 * most >= -pole_reach * web.scale
}
