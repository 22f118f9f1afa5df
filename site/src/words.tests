import ./campsite { puzzle_of }
import ./field { Move, all_holes }
import ./trail { campsites }

test "a refusal names the rope that's furthest past its limit, by its two ends" {
  // Points 0 to 3 are pegs, 4 is the sun knot, and 6 the moon knot.
  puzzle = puzzle_of(campsites[2])
  shape = Shape { xs: [0, 0, 0, 0, 30, 51, 42, 0, 84], ys: List.filled(9, 0), tenth: 1 }
  (sun_guy, moon_guy, plain_line) = (
    Rope { from: 0, to: 4, limit: 29 },
    Rope { from: 2, to: 6, limit: 29 },
    Rope { from: 5, to: 8, limit: 29 },
  )
  expect explain(:overstrained([sun_guy, moon_guy, plain_line]), puzzle, shape)
    == "The rope from peg C to the moon knot would stretch to 4.2 paces, and its limit is 2.9. That would overstrain 2 other ropes too."
  expect explain(:overstrained([plain_line]), puzzle, shape)
    == "A rope between two plain knots would stretch to 3.3 paces, and its limit is 2.9."

  snag = Snag { struck: 0, blocked: 2, refusal: :overstrained([sun_guy, plain_line]), shape }
  expect explain_snag(snag, puzzle)
    == "Move 1 must stay, or move 3 would overstrain a rope between two plain knots."
}

test "in every refusal, there's a word between one figure and the next" {
  puzzle = puzzle_of(campsites[each(0..campsites.size)])
  for peg in 0..puzzle.start.pegs.size {
    for to in all_holes {
      refusal = puzzle.start.refusal(Move { peg, to }) else continue
      words = explain(refusal, puzzle, puzzle.start.shape_after(Move { peg, to })).words().list()
      for i in 1..words.size {
        expect not (words[i - 1][0].is_digit() and words[i][0].is_digit())
      }
    }
  }
}
