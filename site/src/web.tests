fn ropes_between(ends: [(Size, Size)]) -> List<Rope> {
  ends.map(((from, to)) => Rope { from, to, limit: 50 })
}

// Two knots on a line between two pegs.
fn clothesline() -> Web {
  Web.tie(2, 4, ropes_between([(0, 2), (2, 3), (3, 1)])) else panic("it's anchored")
}

test "in still air, two knots cut a line into thirds" {
  web = clothesline()
  expect web.settle([0, 90], 0) == [0, 90, 30, 60].map(place => place * web.scale)
}

test "the wind shifts each knot from the average of its ties" {
  // 34 is (0 + 64) / 2 + 2, and 64 is (34 + 90) / 2 + 2.
  web = clothesline()
  expect web.settle([0, 90], 2) == [0, 90, 34, 64].map(place => place * web.scale)
}

test "a web with loose knots, or a rope to nowhere, can't be tied" {
  expect Web.tie(1, 4, ropes_between([(0, 1), (2, 3)])) is none
  expect Web.tie(1, 2, ropes_between([(0, 1), (1, 2)])) is none
}

type Point = Int where 0 <= it < 9

test "any anchored web can be tied" (extra: [(Point, Point); 8]) {
  var ends: List<(Size, Size)> = [(0, 3), (1, 4), (2, 5), (3, 6), (4, 7), (7, 8)]
  for (from, to) in extra { ends.push((from, to)) }
  expect Web.tie(3, 9, ropes_between(ends)) is not none
}

// The elimination isn't proved, and a wrong answer from it would refuse a good web.
test "every web of five points is tied just when it's anchored" {
  pairs: List<(Size, Size)> = [
    (0, 1), (0, 2), (0, 3), (0, 4), (2, 1), (3, 1), (4, 1), (2, 3), (4, 2), (3, 4),
  ]
  for peg_count in 0..=6 {
    for chosen in 0..1 << pairs.size {
      var ends = List<(Size, Size)>()
      for bit, pair in pairs {
        if ((chosen >> bit) & 1) == 1 { ends.push(pair) }
      }

      var is_good = peg_count <= 5
      for knot in peg_count..5 {
        if not ends.any(((a, b)) => max(a, b) == knot) { is_good = false }
      }

      expect (Web.tie(peg_count, 5, ropes_between(ends)) is not none) == is_good
    }
  }
}

test "a second rope between two points pulls as hard as the first" {
  web = Web.tie(2, 3, ropes_between([(0, 2), (2, 0), (2, 1)])) else panic("it's anchored")
  expect web.settle([0, 90], 0) == [0, 90, 30].map(place => place * web.scale)
}
