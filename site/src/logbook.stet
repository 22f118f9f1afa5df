// The player's results on the trail, which the browser keeps. hike_log.stet has those on hikes.
import json { Json }
import storage
import ./best { checked, improved }
import ./campsite { Campsite }
import ./puzzle { Puzzle, covers_poles, stars_for }
import ./round { Round }
import ./salvage { read_log }
import ./stop { Stop }
import ./trail { campsites }

// The fewest moves that each campsite on the trail has taken, by its name.
data Logbook { best: Map<Text, Int> = Map() }
Logbook is Json

// Leaves out any best that isn't a whole number.
fn read_logbook(text: Str) -> Logbook? {
  read_log(text, "best", Logbook {}, (logbook, name, value) => {
    logbook.best[name] = json.try_decode<Int>(value) else return
  })
}

// On the trail, each plan is as short as any win can be.
fn par_at(site: Campsite) -> Int { site.plan.size }

fn Logbook.best_at(self, site: Campsite) -> Int? {
  claim every moves: Int {
    (result == moves) == (@best.get(site.name) == moves and moves >= site.plan.size)
  }

  checked(@best.get(site.name), par_at(site))
}

fn Logbook.note(edit self, site: Campsite, moves: Int) {
  claim @best.get(site.name) == min(moves, (old self).best_at(site) else moves)
  claim every other: Text {
    if other != site.name { @best.get(other) == (old @best).get(other) }
  }

  // No result that could have been played is ever lost or made worse.
  claim every name, before in old @best {
    @best.get(name) is some(now)
      and (now <= before or (name == site.name and before < site.plan.size))
  }

  @best[site.name] = improved(@best_at(site), moves)
}

live saved = storage.slot("logbook", Logbook {}, from_text: read_logbook)

pub live total_stars = campsites.sum(site => stars_at(site))

pub fn best_at(site: Campsite) -> Int? { @saved.value.best_at(site) }

pub fn stars_at(site: Campsite) -> Int {
  if best_at(site) is some(moves) { stars_for(moves, par_at(site)) } else { 0 }
}

pub fn first_unsolved() -> Stop {
  :trail((campsites.find_where(site => best_at(site) is none) else 0) + 1)
}

pub fn record(site: Campsite, puzzle: Puzzle, round: Round) {
  // No handler, even one that's added later, can save a result for a round that isn't won.
  proved require covers_poles(puzzle, round.pitch.shape)

  @saved.change(it => it.note(site, round.moves()))
}
