import ./field { all_holes }
import ./model
import ./trail { campsites }
import ./wild { wild_campsite }

// Any test may use these two, for a campsite that it knows to keep the rules.
pub fn puzzle_of(site: Campsite) -> Puzzle {
  site.puzzle() else panic("{site.name} makes no puzzle")
}

pub fn pitch_of(site: Campsite) -> Pitch { site.pitch() else panic("{site.name} can't be pitched") }

fn expect_same_shape(site: Campsite, pitch: Pitch, pegs: [Hole]) {
  expect pitch.pegs == pegs
  pace = F64(pitch.shape.tenth * 10)
  for i, point in model.relaxed(site, pegs) {
    expect model.gap(point, (F64(pitch.shape.xs[i]) / pace, F64(pitch.shape.ys[i]) / pace)) < 1e-9
  }
}

// Tries a move in both the game and the model.
fn try_move(site: Campsite, puzzle: Puzzle, edit pitch: Pitch, move: Move) {
  before = copy pitch
  pegs = model.moved(before.pegs, [move])
  strained = model.strained(site, pegs)
  refusal = pitch.make(move)
  if Set.of(pegs).size < pegs.size {
    expect refusal is some(:occupied(peg)) and before.pegs[peg] == move.to and pitch == before
  } else if not strained.is_empty() {
    expect refusal == some(:overstrained(strained)) and pitch == before
  } else {
    expect refusal is none
    expect_same_shape(site, pitch, pegs)
    expect puzzle.is_solved_by(pitch) == model.is_solved(site, pegs)
  }
}

fn wander(site: Campsite, steps: [(u8, i8, i8)]) {
  puzzle = puzzle_of(site)
  var pitch = copy puzzle.start
  expect_same_shape(site, pitch, site.pegs)
  for (choice, east, south) in steps {
    peg = Int(choice) % pitch.pegs.size
    try_move(site, puzzle, edit pitch, Move {
      peg,
      to: pitch.pegs[peg].shifted(east % 4, south % 4),
    })
  }
}

test "shapes and refusals on the trail match the slow model" (site: u8, steps: [(u8, i8, i8); 6]) {
  wander(campsites[Int(site) % campsites.size], steps)
}

test "shapes and refusals in the wild match the slow model" (
  number: Int,
  steps: [(u8, i8, i8); 6],
) {
  wander(wild_campsite(number), steps)
}

// Random steps seldom come near a solution, or land exactly on a limit.
test "every move from a solved campsite matches the model" {
  set_time_limit(120s)
  site = campsites[each(0..campsites.size)]
  puzzle = puzzle_of(site)
  for peg in 0..site.pegs.size {
    for to in all_holes {
      var pitch = copy puzzle.goal
      try_move(site, puzzle, edit pitch, Move { peg, to })
    }
  }
}

fn expect_plan_works(site: Campsite) {
  for done in 0..=site.plan.size {
    expect model.is_allowed(site, model.moved(site.pegs, site.plan[..done]))
  }

  expect not model.is_solved(site, site.pegs)
  puzzle = puzzle_of(site)
  expect_same_shape(site, puzzle.goal, model.moved(site.pegs, site.plan))
}

test "the model allows each plan on the trail, and puts the poles in the same places" {
  expect_plan_works(campsites[each(0..campsites.size)])
}

test "the model allows any plan in the wild, and puts the poles in the same places" (number: Int) {
  expect_plan_works(wild_campsite(number))
}
