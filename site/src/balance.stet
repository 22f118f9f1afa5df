// What it means for a web of ropes to be in balance.
//
// A web's points are numbered, with its pegs first and then its knots. East-west and north-south
// balance separately, so `places` has each point's position along just one of them.

// `limit` is the longest that the rope may be stretched, in tenths of a pace.
pub data Rope { from: Size, to: Size, limit: Size }

pub fn tied_to(ropes: [Rope], point: Int) -> List<Size> {
  claim result.size == ropes.count(rope => rope.from == point or rope.to == point)
  claim every other in result {
    any rope in ropes {
      (rope.from, rope.to) == (point, other) or (rope.from, rope.to) == (other, point)
    }
  }

  claim every rope in ropes {
    if rope.from == point { result.has(rope.to) }
  }

  claim every rope in ropes {
    if rope.to == point { result.has(rope.from) }
  }

  // Two ropes between the same points pull twice as hard as one.
  claim every other: Size {
    result.count(tie => tie == other) == ropes.count(
      rope => (rope.from, rope.to) == (point, other) or (rope.from, rope.to) == (other, point)
    )
  }

  ropes
    .filter(rope => rope.from == point or rope.to == point)
    .map(rope => if rope.from == point { rope.to } else { rope.from })
}

// The knot is at the average of the points that it's tied to, plus `push`. Both sides are
// multiplied by the number of ties, so that nothing is rounded.
pub spec fn is_at_average(places: [Int], knot: Int, ties: [Size], push: Int) -> Bool {
  (place(places, knot) - push) * ties.size == ties.sum(other => place(places, other))
}

pub spec fn place(places: [Int], point: Int) -> Int { places.get(point) else 0 }

// Every knot is at its average. `ties` lists the points that each point is tied to.
pub spec fn is_balanced(ties: [List<Size>], peg_count: Size, places: [Int], push: Int) -> Bool {
  places.size == ties.size
    and every knot in peg_count..ties.size { is_at_average(places, knot, ties[knot], push) }
}

// Every knot is tied to a peg or to an earlier knot, so no part of the web floats free.
pub fn is_anchored(ties: [List<Size>], peg_count: Size) -> Bool {
  claim result == every knot in peg_count..ties.size {
    any other in ties[knot] { other < knot }
  }

  for knot in peg_count..ties.size {
    if not ties[knot].any(other => other < knot) { return false }
  }

  true
}
