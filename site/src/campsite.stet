// A campsite is a puzzle as it's written down, with its name and a word of advice.
import ./field { Hole, Move, Wind }
import ./patterns { Pattern }
import ./pitch { Pitch }
import ./puzzle { Puzzle }

pub data Campsite {
  name: Text,
  tip: Text,
  pattern: Pattern,
  guy_limit: Size,
  line_limit: Size,
  wind: Wind = Wind {},
  pegs: List<Hole>,
  plan: List<Move>,
  marked: List<Size>,
}

// These two give none if the campsite breaks a rule.
pub fn Campsite.pitch(self) -> Pitch? {
  Pitch.raise(try @pattern.tie(@guy_limit, @line_limit), @wind, @pegs)
}

pub fn Campsite.puzzle(self) -> Puzzle? {
  Puzzle.set(try @pitch(), @plan, @pattern.points(@marked))
}
