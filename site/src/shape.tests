// Two points, so many hundredths of a pace apart.
fn pair(east: Int, south: Int) -> Shape { Shape { xs: [0, east], ys: [0, south], tenth: 10 } }

test "a length is rounded up, and is past a limit just when the rope is overstrained" {
  rope = Rope { from: 0, to: 1, limit: 5 }
  shapes = [pair(0, 0), pair(0, -1), pair(30, -39), pair(30, -40), pair(30, -41)]
  expect shapes.map(shape => shape.length(rope)) == [0, 1, 5, 5, 6]
  expect shapes.map(shape => shape.distance(pair(0, 0), 1)) == [0, 1, 5, 5, 6]
  expect shapes.map(shape => shape.overstrains(rope)) == [false, false, false, false, true]
}

test "the tightest rope has the least to spare, and needn't be the longest" {
  shape = Shape { xs: [0, 100, 400], ys: [0, 0, 0], tenth: 10 }
  (short, long) = (Rope { from: 0, to: 1, limit: 11 }, Rope { from: 1, to: 2, limit: 32 })
  expect shape.tightest([long, short]) == short and shape.tightest([]) is none
}
