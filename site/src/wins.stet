// Lists the layouts that solve a puzzle, without trying them all.
//
// East-west and north-south balance separately, and a knot follows a fixed share of each peg's
// movement. So the pegs are placed along each axis alone, one at a time, and a placing is dropped
// as soon as the pegs that are left can't bring some marked knot to its pole.
import ./field { Hole, columns, rows }
import ./pitch { Pitch, has_one_shape, is_same_canopy }
import ./puzzle { Puzzle, covers_poles, pole_reach }
import ./wins_proofs {
  changes, fewer_in_a_prefix, is_candidate, is_lined_up, is_placing, offset, wins_along_each_axis,
}

// Every layout that can stand, solves the puzzle, and differs from `from` in at most `moves` pegs.
pub fn winning_layouts(puzzle: Puzzle, from: [Hole], moves: Int) -> List<List<Hole>> {
  require from.size == puzzle.start.pegs.size
  claim every layout in result { layout.size == from.size }
  claim every end: Pitch {
    if is_same_canopy(end, puzzle.start) {
      result.has(end.pegs)
        == (covers_poles(puzzle, end.shape) and changes(end.pegs, from, from.size) <= moves)
    }
  }

  goal = puzzle.goal.pegs
  all_xs = placings(puzzle, columns_of(from), columns_of(goal), columns, moves)
  all_ys = placings(puzzle, rows_of(from), rows_of(goal), rows, moves)
  var layouts = List<List<Hole>>()
  prove every end: Pitch {
    if is_same_canopy(end, puzzle.start)
        and covers_poles(puzzle, end.shape)
        and changes(end.pegs, from, from.size) <= moves {
      all_xs.has(columns_of(end.pegs)) and all_ys.has(rows_of(end.pegs))
    }
  } by {
    wins_along_each_axis(puzzle, end, from, moves)
  }

  for i, xs in all_xs {
    invariant every layout in layouts { layout.size == from.size }
    invariant every end: Pitch {
      if is_same_canopy(end, puzzle.start) {
        layouts.has(end.pegs)
          == (covers_poles(puzzle, end.shape)
            and changes(end.pegs, from, from.size) <= moves
            and all_xs[..i].has(columns_of(end.pegs)))
      }
    }

    for j, ys in all_ys {
      invariant every layout in layouts { layout.size == from.size }
      invariant every end: Pitch {
        if is_same_canopy(end, puzzle.start) {
          layouts.has(end.pegs)
            == (covers_poles(puzzle, end.shape)
              and changes(end.pegs, from, from.size) <= moves
              and (all_xs[..i].has(columns_of(end.pegs))
                or (columns_of(end.pegs) == xs and all_ys[..j].has(rows_of(end.pegs)))))
        }
      }

      pegs = List.filled_by(from.size, peg => Hole(xs[peg], ys[peg]))
      prove every end: Pitch {
        (end.pegs == pegs) == (columns_of(end.pegs) == xs and rows_of(end.pegs) == ys)
      }

      if differences(pegs, from) > moves { continue }
      pitch = Pitch.raise(copy puzzle.start.web, puzzle.start.wind, pegs) else continue
      proof has_one_shape(pitch)
      if puzzle.is_solved_by(pitch) { layouts.push(pegs) }
    }
  }

  layouts
}

pub fn columns_of(pegs: [Hole]) -> List<Int> { pegs.map(hole => Int(hole.x)) }
pub fn rows_of(pegs: [Hole]) -> List<Int> { pegs.map(hole => Int(hole.y)) }

// How many of these pegs are somewhere else in `other`, which may list more.
pub fn differences<T: Equal>(pegs: [T], other: [T]) -> Int {
  claim result == changes(pegs, other, pegs.size)

  var count = 0
  for peg, place in pegs {
    if place != other[peg] { count += 1 }
  }

  count
}

// Along an axis that has `extent` holes, the ways to move at most `moves` pegs that leave each
// marked knot within reach of its pole.
fn placings(puzzle: Puzzle, from: [Int], goal: [Int], extent: Int, moves: Int) -> List<List<Int>> {
  require from.size == goal.size
  claim every places in result { places.size == from.size }
  claim every places: List<Int> {
    if is_candidate(puzzle, places, from, goal, extent, moves) { result.has(places) }
  }

  var found: List<List<Int>> = [[]]
  for peg in 0..from.size {
    invariant every places in found { places.size == peg }
    invariant every places: List<Int> {
      if is_candidate(puzzle, places, from, goal, extent, moves) { found.has(places[..peg]) }
    }

    var longer = List<List<Int>>()
    for at, placed in found {
      invariant every places: List<Int> {
        if is_candidate(puzzle, places, from, goal, extent, moves)
            and found[..at].has(places[..peg]) {
          longer.has(places[..peg + 1])
        }
      }

      for place in 0..extent {
        invariant every places: List<Int> {
          if is_candidate(puzzle, places, from, goal, extent, moves)
              and (found[..at].has(places[..peg])
                or (places[..peg] == placed and places[peg] < place)) {
            longer.has(places[..peg + 1])
          }
        }

        next = placed + [place]
        prove every places: List<Int> {
          if places.size == from.size and places[..peg + 1] == next {
            changes(next, from, next.size) <= changes(places, from, from.size)
          }
        } by {
          fewer_in_a_prefix(places, next, from, peg + 1, from.size)
        }

        if differences(next, from) > moves { continue }
        if puzzle.marked.all(knot => is_in_range(puzzle, knot, next, goal, extent)) {
          longer.push(next)
        }
      }
    }

    found = longer
  }

  found
}

// False if the knot would miss its pole wherever the pegs after `placed` went.
fn is_in_range(puzzle: Puzzle, knot: Size, placed: [Int], goal: [Int], extent: Int) -> Bool {
  claim every places: List<Int> {
    if is_placing(places, goal.size, extent)
        and placed.size <= places.size
        and places[..placed.size] == placed
        and is_lined_up(puzzle, knot, places, goal) {
      result
    }
  }

  web = puzzle.start.web
  var least = 0, most = 0
  for peg, home in goal {
    invariant every places: List<Int> {
      if is_placing(places, goal.size, extent)
          and placed.size <= places.size
          and places[..placed.size] == placed {
        least <= offset(web, knot, places, goal, peg) <= most
      }
    }

    pull = web.pulls[peg][knot]
    low = pull * ((placed.get(peg) else 0) - home)
    high = pull * ((placed.get(peg) else (extent - 1)) - home)
    least += min(low, high)
    most += max(low, high)
  }

  10 * least <= pole_reach * web.scale and 10 * most >= -pole_reach * web.scale
}
