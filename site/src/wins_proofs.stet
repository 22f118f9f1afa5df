// Why placing the pegs along each axis alone misses no layout that wins. None of this runs.
import ./balance { place }
import ./field { Hole, columns, rows }
import ./pitch { Pitch, is_same_canopy }
import ./puzzle { Puzzle, covers_poles, pole_reach }
import ./web { Web, pull, pulled }
import ./wins { columns_of, rows_of }

// How many of the first `count` pegs are in different places.
pub spec fn changes<T: Equal>(a: [T], b: [T], count: Int) -> Int {
  claim result >= 0

  if count <= 0 { return 0 }
  is_same = count <= a.size and count <= b.size and a[count - 1] == b[count - 1]
  changes(a, b, count - 1) + if is_same { 0 } else { 1 }
}

// How far the first `count` pegs pull a knot from its pole, in paces times the web's scale.
pub spec fn offset(web: Web, knot: Int, places: [Int], goal: [Int], count: Int) -> Int {
  if count <= 0 { return 0 }
  offset(web, knot, places, goal, count - 1)
    + pull(web, count - 1, knot) * (place(places, count - 1) - place(goal, count - 1))
}

// Along just one axis, the knot is within reach of its pole. A knot that's over its pole is lined
// up along both, but that isn't enough to be over it.
pub spec fn is_lined_up(puzzle: Puzzle, knot: Int, places: [Int], goal: [Int]) -> Bool {
  web = puzzle.start.web
  -pole_reach * web.scale
    <= 10 * offset(web, knot, places, goal, goal.size)
    <= pole_reach * web.scale
}

pub spec fn is_placing(places: [Int], count: Int, extent: Int) -> Bool {
  places.size == count and every at in places { 0 <= at < extent }
}

pub spec fn is_candidate(
  puzzle: Puzzle,
  places: [Int],
  from: [Int],
  goal: [Int],
  extent: Int,
  moves: Int,
) -> Bool {
  is_placing(places, goal.size, extent)
    and changes(places, from, from.size) <= moves
    and every knot in puzzle.marked { is_lined_up(puzzle, knot, places, goal) }
}

pub proof fn fewer_in_a_prefix(places: [Int], prefix: [Int], from: [Int], count: Int, all: Int) {
  require 0 <= count <= prefix.size <= places.size
    and places[..prefix.size] == prefix
    and count <= all
  claim changes(prefix, from, count) <= changes(places, from, all)

  if all > count {
    fewer_in_a_prefix(places, prefix, from, count, all - 1)
  } else if count > 0 {
    fewer_in_a_prefix(places, prefix, from, count - 1, all - 1)
  }
}

proof fn offset_is_difference(
  web: Web,
  knot: Int,
  places: [Int],
  goal: [Int],
  a: [Int],
  b: [Int],
  count: Int,
) {
  require every peg in 0..count {
    place(a, peg) == 10 * place(places, peg) and place(b, peg) == 10 * place(goal, peg)
  }

  claim pulled(web, knot, a, count) - pulled(web, knot, b, count)
    == 10 * offset(web, knot, places, goal, count)

  if count > 0 {
    offset_is_difference(web, knot, places, goal, a, b, count - 1)
  }
}

proof fn lines_up_along_each_axis(puzzle: Puzzle, end: Pitch, knot: Size) {
  require is_same_canopy(end, puzzle.start)
    and covers_poles(puzzle, end.shape)
    and puzzle.marked.has(knot)
  claim is_lined_up(puzzle, knot, columns_of(end.pegs), columns_of(puzzle.goal.pegs))
  claim is_lined_up(puzzle, knot, rows_of(end.pegs), rows_of(puzzle.goal.pegs))

  (web, goal) = (end.web, puzzle.goal)
  (xs, goal_xs) = (end.pegs.map(hole => hole.x * 10), goal.pegs.map(hole => hole.x * 10))
  (ys, goal_ys) = (end.pegs.map(hole => hole.y * 10), goal.pegs.map(hole => hole.y * 10))
  offset_is_difference(
    web,
    knot,
    columns_of(end.pegs),
    columns_of(goal.pegs),
    xs,
    goal_xs,
    web.peg_count,
  )
  offset_is_difference(web, knot, rows_of(end.pegs), rows_of(goal.pegs), ys, goal_ys, web.peg_count)
  sides_are_within(
    end.shape.xs[knot] - goal.shape.xs[knot],
    end.shape.ys[knot] - goal.shape.ys[knot],
    pole_reach * web.scale,
  )
}

proof fn sides_are_within(east: Int, south: Int, reach: Int) {
  require reach >= 0 and east * east + south * south <= reach * reach
  claim -reach <= east <= reach and -reach <= south <= reach
}

pub proof fn wins_along_each_axis(puzzle: Puzzle, end: Pitch, from: [Hole], moves: Int) {
  require is_same_canopy(end, puzzle.start) and covers_poles(puzzle, end.shape)
  require from.size == end.pegs.size and changes(end.pegs, from, from.size) <= moves
  claim is_candidate(
    puzzle,
    columns_of(end.pegs),
    columns_of(from),
    columns_of(puzzle.goal.pegs),
    columns,
    moves,
  )
  claim is_candidate(
    puzzle,
    rows_of(end.pegs),
    rows_of(from),
    rows_of(puzzle.goal.pegs),
    rows,
    moves,
  )

  prove every knot in puzzle.marked {
    is_lined_up(puzzle, knot, columns_of(end.pegs), columns_of(puzzle.goal.pegs))
      and is_lined_up(puzzle, knot, rows_of(end.pegs), rows_of(puzzle.goal.pegs))
  } by {
    lines_up_along_each_axis(puzzle, end, knot)
  }
}
