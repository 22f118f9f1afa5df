import ./hammock { east_rope, hammock, hammock_web, west_rope }

test "a knot settles between its pegs, shifted by the wind" {
  shape = hammock(wind: Wind { x: 1, y: -2 }).shape
  expect (shape.xs[2], shape.ys[2]) == (41 * shape.tenth, 38 * shape.tenth)
}

test "a rope may reach its limit exactly, but no more" {
  var pitch = hammock()
  expect pitch.make(Move { peg: 1, to: Hole(5, 8) }) is none
  expect pitch.make(Move { peg: 1, to: Hole(7, 5) }) == some(:overstrained([west_rope]))
  expect pitch.pegs == [Hole(2, 4), Hole(5, 8)]
}

test "the wind can be what overstrains a rope" {
  move = Move { peg: 1, to: Hole(7, 4) }
  expect hammock(wind: Wind { x: -1 }).refusal(move) is none
  expect hammock(wind: Wind { x: 1 }).refusal(move) == some(:overstrained([west_rope]))
}

test "a refusal names every rope that would be overstrained" {
  refusal = hammock().refusal(Move { peg: 1, to: Hole(10, 0) })
  expect refusal == some(:overstrained([west_rope, east_rope]))
}

test "a peg can't go in another's hole" {
  expect hammock().refusal(Move { peg: 0, to: Hole(6, 4) }) == some(:occupied(1))
}

test "a canopy can't be raised against the rules" {
  expect Pitch.raise(hammock_web(), Wind {}, [Hole(2, 4)]) is none
  expect Pitch.raise(hammock_web(), Wind {}, [Hole(2, 4), Hole(2, 4)]) is none
  expect Pitch.raise(hammock_web(), Wind {}, [Hole(2, 4), Hole(8, 4)]) is none
}

test "a series of moves is refused at any bad step, even one that a later step would mend" {
  (down, too_far) = (Move { peg: 1, to: Hole(6, 6) }, Move { peg: 1, to: Hole(10, 4) })
  expect hammock().after([down, Move { peg: 0, to: Hole(2, 5) }])?.pegs == [Hole(2, 5), Hole(6, 6)]
  expect hammock().after([too_far, down]) is none
  expect hammock().after([Move { peg: 2, to: Hole(0, 0) }]) is none
}
