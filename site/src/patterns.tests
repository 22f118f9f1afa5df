test "guys and lines get their own limits, and knots are numbered after the pegs" {
  web = tripod.tie(31, 17) else panic("it's anchored")
  expect web.ropes.map(rope => (rope.from, rope.to, rope.limit))
    == [(0, 3, 31), (1, 4, 31), (2, 5, 31), (3, 6, 17), (4, 6, 17), (5, 6, 17)]
}

test "a pattern with a loose knot, or a line to nowhere, can't be tied" {
  expect Pattern { ..tripod, knots: 5 }.tie(30, 30) is none
  expect Pattern { ..tripod, knots: 3 }.tie(30, 30) is none
}
