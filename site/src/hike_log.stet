// The player's results on hikes, which the browser keeps apart from the trail's.
import json { Json }
import storage
import ./leg { HikeNumber, Leg, hike_count, legs_of, par_of_leg }
import ./puzzle { Puzzle, covers_poles, stars_for }
import ./round { Round }
import ./salvage { members }

data Entry is Json { best: Int? }

// Results are kept by leg, since campsites may share a name.
data HikeLog is Json { legs: Map<Leg, Entry> = Map() }

// Leaves out any entry that's damaged.
fn read_hike_log(text: Str) -> HikeLog? {
  if json.try_decode<HikeLog>(text) is some(whole) { return whole }
  var log = HikeLog {}
  for name, value in members(try members(text).get("legs")) {
    leg = Leg.read(name) else continue
    log.legs[leg] = json.try_decode<Entry>(value) else continue
  }

  log
}

// Nobody can beat par, so a best that does is damage, and counts as no result.
fn HikeLog.best_at(self, leg: Leg) -> Int? {
  claim every moves: Int {
    (result == moves) == (@legs.get(leg)?.best == moves and moves >= leg.number + 1)
  }

  moves = try @legs.get(leg)?.best
  if moves < par_of_leg(leg.number) { none } else { moves }
}

fn HikeLog.stars_at(self, leg: Leg) -> Int {
  if @best_at(leg) is some(moves) { stars_for(moves, par_of_leg(leg.number)) } else { 0 }
}

fn HikeLog.note(edit self, leg: Leg, moves: Int) {
  claim @legs.get(leg)?.best == min(moves, (old self).best_at(leg) else moves)
  claim every other: Leg {
    if other != leg { @legs.get(other) == (old @legs).get(other) }
  }

  @legs[leg] = Entry { best: min(moves, @best_at(leg) else moves) }
}

// Gives none if the hike is finished.
fn HikeLog.first_unwon(self, hike: HikeNumber) -> Leg? {
  legs_of(hike).first_where(leg => @best_at(leg) is none)
}

fn HikeLog.finished_count(self) -> Int {
  @legs.count((leg, _) => leg.number == 1 and @first_unwon(leg.hike) is none)
}

// The first leg of all that isn't won, or else the very first.
fn HikeLog.trailhead(self) -> Leg {
  for hike in 1..=hike_count {
    if @first_unwon(hike) is some(leg) { return leg }
  }

  Leg(1, 1)
}

live saved = storage.slot("hikes", HikeLog {}, from_text: read_hike_log)

pub live finished_count = @saved.value.finished_count()

pub fn best_at(leg: Leg) -> Int? { @saved.value.best_at(leg) }
pub fn stars_at(leg: Leg) -> Int { @saved.value.stars_at(leg) }
pub fn leg_to_resume(hike: HikeNumber) -> Leg { @saved.value.first_unwon(hike) else Leg(hike, 1) }
pub fn trailhead() -> Leg { @saved.value.trailhead() }

pub fn record(leg: Leg, puzzle: Puzzle, round: Round) {
  // No handler, even one that's added later, can save a result for a round that isn't won.
  proved require covers_poles(puzzle, round.pitch.shape)

  @saved.change(it => it.note(leg, round.moves()))
}
