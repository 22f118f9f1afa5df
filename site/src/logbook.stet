// The player's best results, which the browser keeps.
import json { Json }
import storage
import ./campsite { Campsite }
import ./puzzle { stars_for }
import ./stop { Stop }
import ./trail { campsites }

// The fewest moves that each campsite on the trail has taken, by its name.
data Logbook { best: Map<Text, Int> = Map() }
Logbook is Json

live saved = storage.slot("logbook", Logbook {})

pub live total_stars = campsites.sum(site => stars_at(site))

pub fn best_at(site: Campsite) -> Int? { @saved.value.best.get(site.name) }

pub fn stars_at(site: Campsite) -> Int {
  if best_at(site) is some(moves) { stars_for(moves, site.plan.size) } else { 0 }
}

pub fn first_unsolved() -> Stop {
  :trail((campsites.find_where(site => best_at(site) is none) else 0) + 1)
}

pub fn record(site: Campsite, moves: Int) {
  @saved.change(it => it.best[site.name] = min(moves, it.best.get(site.name) else moves))
}
