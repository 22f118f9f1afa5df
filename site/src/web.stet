// Finds where a web's knots settle, along one axis.
//
// Balance is linear. So a web is solved just once, for the pull of each peg alone and for the wind
// alone, and every shape is a weighted sum of those answers.
import ./balance { Rope, is_anchored, is_at_average, is_balanced, place, tied_to }
import ./balance_proofs { balance_adds_up }
import ./equations

// When a peg moves by `scale`, a point moves by `pulls[peg][point]`. When the wind pushes each knot
// by `scale`, a point moves by `drift[point]`.
pub type Web {
  pub readonly peg_count: Size,
  pub readonly ropes: List<Rope>,
  pub readonly ties: List<List<Size>>,
  pub readonly scale: Int,
  pub readonly pulls: List<List<Int>>,
  pub readonly drift: List<Int>,
}
  claim @scale > 0 and @pulls.size == @peg_count and @peg_count <= @ties.size
  claim every rope in @ropes { rope.from < @ties.size and rope.to < @ties.size }
  claim every point in 0..@ties.size { @ties[point] == tied_to(@ropes, point) }
  claim is_anchored(@ties, @peg_count)
  claim is_balanced(@ties, @peg_count, @drift, @scale)
  claim every peg in 0..@peg_count { @drift[peg] == 0 }
  claim every peg in 0..@peg_count { is_balanced(@ties, @peg_count, @pulls[peg], 0) }
  claim every peg in 0..@peg_count { moves_one_peg(@pulls[peg], @peg_count, peg, @scale) }

// Every rope ends at a point, and every knot is tied to a peg or to an earlier knot.
pub spec fn is_well_tied(peg_count: Int, point_count: Int, ropes: [Rope]) -> Bool {
  peg_count <= point_count
    and (every rope in ropes { rope.from < point_count and rope.to < point_count })
    and every knot in peg_count..point_count {
      any rope in ropes { max(rope.from, rope.to) == knot and rope.from != rope.to }
    }
}

// Gives none unless the ropes are well tied.
pub fn Web.tie(peg_count: Size, point_count: Size, take ropes: List<Rope>) -> Web? {
  claim if result is some(web) {
    web.peg_count == peg_count and web.ties.size == point_count and web.ropes == old ropes
  }

  claim (result is not none)
    == (is_well_tied(peg_count, point_count, old ropes)
      and is_solved_rightly(peg_count, point_count, old ropes))

  if peg_count > point_count { return none }
  if ropes.any(rope => rope.from >= point_count or rope.to >= point_count) { return none }
  ties = all_ties(point_count, ropes)
  if not is_anchored(ties, peg_count) { return none }

  Answer { scale, pulls, drift } = try solve(ties, peg_count)
  if scale <= 0 or not balances(ties, peg_count, drift, scale) { return none }
  for peg in 0..peg_count {
    if drift[peg] != 0 or not balances(ties, peg_count, pulls[peg], 0) { return none }
    if not moves_one_peg(pulls[peg], peg_count, peg, scale) { return none }
  }

  Web { peg_count, ropes, ties, scale, pulls, drift }
}

fn all_ties(point_count: Size, ropes: [Rope]) -> List<List<Size>> {
  List.filled_by(point_count, point => tied_to(ropes, point))
}

// What the elimination says that a Web's fields of the same names should be.
data Answer { scale: Int, pulls: List<List<Int>>, drift: List<Int> }

// This should be true of all ropes that are well tied, but that's only tested.
pub spec fn is_solved_rightly(peg_count: Size, point_count: Size, ropes: [Rope]) -> Bool {
  ties = all_ties(point_count, ropes)
  answer = solve(ties, peg_count) else return false
  answer.scale > 0
    and is_balanced(ties, peg_count, answer.drift, answer.scale)
    and every peg in 0..peg_count {
      answer.drift[peg] == 0
        and is_balanced(ties, peg_count, answer.pulls[peg], 0)
        and moves_one_peg(answer.pulls[peg], peg_count, peg, answer.scale)
    }
}

fn solve(ties: [List<Size>], peg_count: Size) -> Answer? {
  solution =
    try equations.solve(List.filled_by(ties.size, point => equation(ties, peg_count, point)))
  Answer {
    scale: solution.denominator,
    pulls: List.filled_by(peg_count, peg => solution.numerators.map(row => row[peg])),
    drift: solution.numerators.map(row => row[peg_count]),
  }
}

// A point's equation, which has a right-hand side for each peg and then one for the wind.
fn equation(ties: [List<Size>], peg_count: Size, point: Int) -> List<Int> {
  var row = List.filled(ties.size + peg_count + 1, 0)
  if point < peg_count {
    row[point] = 1
    row[ties.size + point] = 1
  } else {
    row[point] = ties[point].size
    for other in ties[point] { row[other] -= 1 }
    row[ties.size + peg_count] = ties[point].size
  }

  row
}

fn balances(ties: [List<Size>], peg_count: Size, places: [Int], push: Int) -> Bool {
  claim result == is_balanced(ties, peg_count, places, push)

  if places.size != ties.size { return false }
  for knot in peg_count..ties.size {
    var total = 0
    for other in ties[knot] { total += places[other] }

    if (places[knot] - push) * ties[knot].size != total { return false }
  }

  true
}

fn moves_one_peg(places: [Int], peg_count: Size, peg: Int, scale: Int) -> Bool {
  claim result
    == (peg_count <= places.size and every other in 0..peg_count {
      places[other] == if other == peg { scale } else { 0 }
    })

  if places.size < peg_count { return false }
  for other in 0..peg_count {
    if places[other] != if other == peg { scale } else { 0 } { return false }
  }

  true
}

// How far the first `count` pegs pull a point from the origin, times `scale`.
pub spec fn pulled(web: Web, point: Int, pegs: [Int], count: Int) -> Int {
  if count <= 0 { return 0 }
  pulled(web, point, pegs, count - 1) + place(pegs, count - 1) * pull(web, count - 1, point)
}

pub spec fn pull(web: Web, peg: Int, point: Int) -> Int {
  if 0 <= peg < web.pulls.size { place(web.pulls[peg], point) } else { 0 }
}

// Where every point settles, times `scale`, given where the pegs are and how far the wind pushes.
pub fn Web.settle(self, pegs: [Int], wind: Int) -> List<Int> {
  require pegs.size == @peg_count
  claim is_balanced(@ties, @peg_count, result, wind * @scale)
  claim every peg in 0..@peg_count { result[peg] == pegs[peg] * @scale }
  claim every point in 0..@ties.size {
    result[point] == wind * @drift[point] + pulled(self, point, pegs, @peg_count)
  }

  origin = List.filled(@ties.size, 0)
  var places = add_scaled(origin, @drift, wind)
  proof balance_adds_up(@ties, @peg_count, origin, 0, @drift, @scale, wind, places)
  for peg in 0..@peg_count {
    // The web stays in balance as each peg in turn is carried out from the origin.
    invariant is_balanced(@ties, @peg_count, places, wind * @scale)
    invariant every other in 0..@peg_count {
      places[other] == if other < peg { pegs[other] * @scale } else { 0 }
    }

    spec before = places
    places = add_scaled(places, @pulls[peg], pegs[peg])
    proof balance_adds_up(
      @ties,
      @peg_count,
      before,
      wind * @scale,
      @pulls[peg],
      0,
      pegs[peg],
      places,
    )
  }

  places
}

fn add_scaled(base: [Int], extra: [Int], times: Int) -> List<Int> {
  require base.size == extra.size
  claim result.size == base.size
  claim every i in 0..base.size { result[i] == base[i] + times * extra[i] }

  List.filled_by(base.size, i => base[i] + times * extra[i])
}
