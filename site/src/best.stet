// A best is the fewest moves that a campsite has been won in. The trail's logbook and the hikes'
// log both keep theirs by these rules.

// Nobody can beat par, so a stored best that does is damage, and counts as no result.
pub fn checked(stored: Int?, par: Int) -> Int? {
  moves = try stored
  if moves < par { none } else { moves }
}

pub fn improved(best: Int?, moves: Int) -> Int { min(moves, best else moves) }
