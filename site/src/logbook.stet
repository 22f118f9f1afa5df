// The player's best results, which the browser keeps.
import json { Json }
import storage
import ./campsite { Campsite }
import ./puzzle { Puzzle, covers_poles, stars_for }
import ./round { Round }
import ./stop { Stop }
import ./trail { campsites }

// The fewest moves that each campsite on the trail has taken, by its name.
data Logbook { best: Map<Text, Int> = Map() }
Logbook is Json

fn Logbook.note(edit self, name: Str, moves: Int) {
  claim @best.get(name) == min(moves, (old @best).get(name) else moves)
  claim every other: Text {
    if other != name { @best.get(other) == (old @best).get(other) }
  }

  // No result is ever lost or made worse.
  claim every site, before in old @best { @best.get(site) is some(now) and now <= before }

  @best[name] = min(moves, @best.get(name) else moves)
}

live saved = storage.slot("logbook", Logbook {})

pub live total_stars = campsites.sum(site => stars_at(site))

pub fn best_at(site: Campsite) -> Int? { @saved.value.best.get(site.name) }

pub fn stars_at(site: Campsite) -> Int {
  if best_at(site) is some(moves) { stars_for(moves, site.plan.size) } else { 0 }
}

pub fn first_unsolved() -> Stop {
  :trail((campsites.find_where(site => best_at(site) is none) else 0) + 1)
}

pub fn record(site: Campsite, puzzle: Puzzle, round: Round) {
  // No handler, even one that's added later, can save a result for a round that isn't won.
  proved require covers_poles(puzzle, round.pitch.shape)

  @saved.change(it => it.note(site.name, round.moves()))
}
