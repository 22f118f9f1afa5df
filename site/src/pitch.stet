// A canopy as it's pitched now, and the one way to change it.
import ./balance { Rope, is_balanced, place }
import ./balance_proofs { balance_is_unique }
import ./field { Hole, Move, Wind }
import ./shape { Shape, is_too_long }
import ./web { Web, pulled }

pub type Refusal = occupied(peg: Int) | overstrained(ropes: List<Rope>)

pub type Pitch {
  pub readonly web: Web,
  pub readonly wind: Wind,
  pub readonly pegs: List<Hole>,
  pub readonly shape: Shape,
}
  // No two pegs share a hole.
  claim every later in 0..@pegs.size {
    every earlier in 0..later { @pegs[earlier] != @pegs[later] }
  }
  claim is_settled(@shape, @web, @wind, @pegs) and is_sum_of_pulls(@shape, @web, @wind, @pegs)
  claim every rope in @web.ropes { not is_too_long(@shape, rope) }

// Each peg is in its hole, and each knot is at the average of its ties, shifted by the wind.
spec fn is_settled(shape: Shape, web: Web, wind: Wind, pegs: [Hole]) -> Bool {
  pegs.size == web.peg_count
    and shape.tenth == web.scale
    and is_balanced(web.ties, web.peg_count, shape.xs, wind.x * shape.tenth)
    and is_balanced(web.ties, web.peg_count, shape.ys, wind.y * shape.tenth)
    and every peg, hole in pegs {
      shape.xs[peg] == hole.x * 10 * shape.tenth and shape.ys[peg] == hole.y * 10 * shape.tenth
    }
}

// Each point follows a fixed share of each peg's movement, wherever the others are.
spec fn is_sum_of_pulls(shape: Shape, web: Web, wind: Wind, pegs: [Hole]) -> Bool {
  (xs, ys) = (pegs.map(hole => hole.x * 10), pegs.map(hole => hole.y * 10))
  every point, drift in web.drift {
    place(shape.xs, point) == wind.x * drift + pulled(web, point, xs, web.peg_count)
      and place(shape.ys, point) == wind.y * drift + pulled(web, point, ys, web.peg_count)
  }
}

fn settle(web: Web, wind: Wind, pegs: [Hole]) -> Shape {
  require pegs.size == web.peg_count
  claim is_settled(result, web, wind, pegs) and is_sum_of_pulls(result, web, wind, pegs)

  Shape {
    xs: web.settle(pegs.map(hole => hole.x * 10), wind.x),
    ys: web.settle(pegs.map(hole => hole.y * 10), wind.y),
    tenth: web.scale,
  }
}

// Each of the web's pegs has a hole of its own, and the web can settle there with every rope
// holding.
pub spec fn can_stand(web: Web, wind: Wind, pegs: [Hole]) -> Bool {
  (every later in 0..pegs.size {
    every earlier in 0..later { pegs[earlier] != pegs[later] }
  })
    and any shape: Shape {
      is_settled(shape, web, wind, pegs)
        and every rope in web.ropes { not is_too_long(shape, rope) }
    }
}

pub fn Pitch.raise(take web: Web, wind: Wind, take pegs: List<Hole>) -> Pitch? {
  claim (result is not none) == can_stand(old web, wind, old pegs)
  claim if result is some(pitch) {
    pitch.web == old web and pitch.wind == wind and pitch.pegs == old pegs
  }

  if pegs.size != web.peg_count { return none }
  for peg, hole in pegs {
    if pegs[..peg].has(hole) { return none }
  }

  shape = settle(web, wind, pegs)
  proof settles_one_way(shape, web, wind, pegs)
  if web.ropes.any(rope => shape.overstrains(rope)) { return none }
  Pitch { web, wind, pegs, shape }
}

// The shape that a move would give, whether or not it's allowed.
pub fn Pitch.shape_after(self, move: Move) -> Shape {
  require move.peg < @pegs.size
  claim is_settled(result, @web, @wind, @pegs.with_item_at(move.peg, move.to))

  var pegs = copy @pegs
  pegs[move.peg] = move.to
  settle(@web, @wind, pegs)
}

// Why a move would be refused, or none if it's allowed.
pub fn Pitch.refusal(self, move: Move) -> Refusal? {
  require move.peg < @pegs.size
  spec is_taken = any peg in 0..@pegs.size { peg != move.peg and @pegs[peg] == move.to }
  spec after = @shape_after(move)
  claim (result is none)
    == (not is_taken and every rope in @web.ropes { not is_too_long(after, rope) })
  claim (result is none) == can_stand(@web, @wind, @pegs.with_item_at(move.peg, move.to))
  claim (result is some(:occupied(_))) == is_taken
  claim if result is some(:occupied(peg)) {
    0 <= peg < @pegs.size and peg != move.peg and @pegs[peg] == move.to
  }

  claim if result is some(:overstrained(ropes)) {
    ropes == @web.ropes.filter(rope => is_too_long(after, rope))
  }

  if @pegs.find(move.to) is some(peg) and peg != move.peg { return :occupied(peg) }
  shape = @shape_after(move)
  proof settles_one_way(shape, @web, @wind, @pegs.with_item_at(move.peg, move.to))
  strained = @web.ropes.filter(rope => shape.overstrains(rope))
  if strained.is_empty() { none } else { :overstrained(strained) }
}

// Makes the move, or else changes nothing and says why not.
pub fn Pitch.make(edit self, move: Move) -> Refusal? {
  require move.peg < @pegs.size
  claim result == old @refusal(move)
  claim if result is none {
    @pegs == (old @pegs).with_item_at(move.peg, move.to)
  } else {
    identical(self, old self)
  }

  claim @web == old @web and @wind == old @wind

  if @refusal(move) is some(refusal) { return refusal }
  @shape = @shape_after(move)
  @pegs[move.peg] = move.to
  none
}

// Where the pegs are after these moves, whether or not they're allowed.
pub spec fn layout_after(pegs: [Hole], moves: [Move]) -> [Hole] {
  claim result.size == pegs.size

  last = moves.last() else return pegs
  before = layout_after(pegs, moves[..moves.size - 1])
  if last.peg < pegs.size { before.with_item_at(last.peg, last.to) } else { before }
}

// Each move is of a peg that exists, and the canopy can stand after every one of them.
pub spec fn can_follow(start: Pitch, moves: [Move]) -> Bool {
  every i, move in moves {
    move.peg < start.pegs.size
      and can_stand(start.web, start.wind, layout_after(start.pegs, moves[..i + 1]))
  }
}

// The pitch that these moves lead to, or none if one of them is refused or names no peg.
pub fn Pitch.after(self, moves: [Move]) -> Pitch? {
  claim if result is some(end) { end.web == @web and end.wind == @wind }
  claim if result is some(end) { end.pegs == layout_after(@pegs, moves) }
  claim (result is not none) == can_follow(self, moves)

  var pitch = copy self
  for at, move in moves {
    invariant pitch.pegs == layout_after(@pegs, moves[..at]) and can_follow(self, moves[..at])

    if move.peg >= pitch.pegs.size or pitch.make(move) is not none { return none }
  }

  pitch
}

pub spec fn is_same_canopy(a: Pitch, b: Pitch) -> Bool { a.web == b.web and a.wind == b.wind }

// Whatever moves led to two pitches, the same pegs and wind give them the same shape.
pub proof fn move_order_never_matters(a: Pitch, b: Pitch) {
  require a.web == b.web and a.wind == b.wind and a.pegs == b.pegs
  claim a.shape == b.shape

  // Both shapes are in balance, and these pegs and this wind have only one balance.
  settles_one_way(a.shape, a.web, a.wind, a.pegs)
}

pub proof fn has_one_shape(pitch: Pitch) {
  claim every other: Pitch {
    if is_same_canopy(other, pitch) and other.pegs == pitch.pegs { other.shape == pitch.shape }
  } by {
    // This is the lemma above, for every other pitch at once.
    move_order_never_matters(other, pitch)
  }
}

// No move is a trap, since the peg can always be put back where it was.
pub proof fn any_move_can_be_taken_back(before: Pitch, move: Move, after: Pitch) {
  require move.peg < before.pegs.size and after.web == before.web and after.wind == before.wind
  require after.pegs == before.pegs.with_item_at(move.peg, move.to)
  claim after.refusal(Move { ..move, to: before.pegs[move.peg] }) is none
}

proof fn settles_one_way(shape: Shape, web: Web, wind: Wind, pegs: [Hole]) {
  require is_settled(shape, web, wind, pegs)
  claim every other: Shape {
    if is_settled(other, web, wind, pegs) { other == shape }
  } by {
    balance_is_unique(web.ties, web.peg_count, shape.xs, other.xs, wind.x * web.scale)
    balance_is_unique(web.ties, web.peg_count, shape.ys, other.ys, wind.y * web.scale)
  }
}
