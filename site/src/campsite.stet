// A campsite is a puzzle as it's written down, with its name and perhaps a word of advice.
import ./field { Hole, Move, Wind }
import ./patterns { Pattern, is_tied_as }
import ./pitch { Pitch, can_stand }
import ./puzzle { Puzzle, can_be_set }

pub data Campsite {
  name: Text,
  tip: Text? = none,
  pattern: Pattern,
  guy_limit: Size,
  line_limit: Size,
  wind: Wind = Wind {},
  pegs: List<Hole>,
  plan: List<Move>,
  marked: List<Size>,
}

spec fn is_pitched_as(pitch: Pitch, site: Campsite) -> Bool {
  is_tied_as(pitch.web, site.pattern, site.guy_limit, site.line_limit)
    and pitch.wind == site.wind
    and pitch.pegs == site.pegs
}

// These two give none if the campsite breaks a rule.
pub fn Campsite.pitch(self) -> Pitch? {
  claim if result is some(pitch) { is_pitched_as(pitch, self) }
  claim (result is not none)
    == (@pattern.tie(@guy_limit, @line_limit) is some(web) and can_stand(web, @wind, @pegs))

  Pitch.raise(try @pattern.tie(@guy_limit, @line_limit), @wind, @pegs)
}

pub fn Campsite.puzzle(self) -> Puzzle? {
  claim if result is some(puzzle) {
    is_pitched_as(puzzle.start, self)
      and puzzle.plan == @plan
      and puzzle.marked == @pattern.points(@marked)
  }

  claim (result is not none)
    == (@pitch() is some(start) and can_be_set(start, @plan, @pattern.points(@marked)))

  Puzzle.set(try @pitch(), @plan, @pattern.points(@marked))
}
