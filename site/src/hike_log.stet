// The player's results on hikes, which the browser keeps apart from the trail's.
import json { Json }
import storage
import ./best { checked, improved }
import ./leg { HikeNumber, Leg, hike_count, legs_of, par_of_leg }
import ./puzzle { Puzzle, covers_poles, stars_for_win }
import ./round { Round }
import ./salvage { members, read_log }

// A leg's most stars follow from these, so they aren't saved. `is_helped` has no default, since an
// entry that had lost it would gain a star.
data Entry is Json { best: Int?, is_helped: Bool }

// Results are kept by leg, since campsites may share a name.
data HikeLog is Json { legs: Map<Leg, Entry> = Map() }

fn read_hike_log(text: Str) -> HikeLog? {
  read_log(text, "legs", HikeLog {}, (log, name, value) => {
    leg = Leg.read(name) else return
    log.legs[leg] = json.try_decode<Entry>(value) else damaged_entry(value)
  })
}

// It has no result, but keeps its mark if that can still be read.
fn damaged_entry(text: Str) -> Entry {
  Entry { best: none, is_helped: members(text).get("is_helped") == "true" }
}

fn HikeLog.best_at(self, leg: Leg) -> Int? {
  claim every moves: Int {
    (result == moves) == (@legs.get(leg)?.best == moves and moves >= leg.number + 1)
  }

  checked(@legs.get(leg)?.best, par_of_leg(leg.number))
}

fn HikeLog.is_helped(self, leg: Leg) -> Bool { @legs.get(leg)?.is_helped else false }

fn HikeLog.stars_at(self, leg: Leg) -> Int {
  // Whatever is stored, a helped leg never has three stars.
  claim if @is_helped(leg) { result < 3 }

  moves = @best_at(leg) else return 0
  stars_for_win(moves, par_of_leg(leg.number), @is_helped(leg))
}

// No leg has lost a star, its best or its mark, and no best is worse.
spec fn loses_nothing(before: HikeLog, after: HikeLog) -> Bool {
  every leg: Leg {
    after.stars_at(leg) >= before.stars_at(leg)
      and (if before.best_at(leg) is some(best) { after.best_at(leg) is some(now) and now <= best })
      and (if before.is_helped(leg) { after.is_helped(leg) })
  }
}

fn HikeLog.note(edit self, leg: Leg, moves: Int) {
  claim @legs.get(leg)?.best == min(moves, (old self).best_at(leg) else moves)
  claim @is_helped(leg) == old @is_helped(leg)
  claim every other: Leg {
    if other != leg { @legs.get(other) == (old @legs).get(other) }
  }

  // No win is shorter than par. Given that, a leg has the most stars that any win there has earned.
  claim if moves >= par_of_leg(leg.number) {
    loses_nothing(old self, self)
      and @stars_at(leg)
        == max(old @stars_at(leg), stars_for_win(moves, par_of_leg(leg.number), @is_helped(leg)))
  }

  @legs[leg] = Entry { best: improved(@best_at(leg), moves), is_helped: @is_helped(leg) }
}

fn HikeLog.hint_costs_a_star(self, leg: Leg) -> Bool { not @is_helped(leg) and @stars_at(leg) < 3 }

fn HikeLog.note_hint(edit self, leg: Leg) {
  claim @is_helped(leg) == (old @stars_at(leg) < 3)
  claim @best_at(leg) == old @best_at(leg) and @stars_at(leg) == old @stars_at(leg)
  claim every other: Leg {
    if other != leg { @legs.get(other) == (old @legs).get(other) }
  }

  claim loses_nothing(old self, self)

  if @hint_costs_a_star(leg) { @legs[leg] = Entry { best: @best_at(leg), is_helped: true } }
}

// Gives none if the hike is finished.
fn HikeLog.first_unwon(self, hike: HikeNumber) -> Leg? {
  claim (result is none) == every number in 1..=4 { @best_at(Leg(hike, number)) is not none }
  claim if result is some(leg) {
    leg.hike == hike
      and @best_at(leg) is none
      and every earlier in 1..leg.number { @best_at(Leg(hike, earlier)) is not none }
  }

  legs_of(hike).first_where(leg => @best_at(leg) is none)
}

fn HikeLog.finished_count(self) -> Int {
  @legs.count((leg, _) => leg.number == 1 and @first_unwon(leg.hike) is none)
}

// The first leg of all that isn't won, or else the very first.
fn HikeLog.trailhead(self) -> Leg {
  claim if every hike in 1..=hike_count { @first_unwon(hike) is none } {
    result == Leg(1, 1)
  } else {
    @first_unwon(result.hike) == result
      and every lower in 1..result.hike { @first_unwon(lower) is none }
  }

  for hike in 1..=hike_count {
    if @first_unwon(hike) is some(leg) { return leg }
  }

  Leg(1, 1)
}

// How often another tab has changed what's saved. A claim in game.stet goes by this.
pub var outside_changes = 0

live saved = storage.slot(
  "hikes",
  HikeLog {},
  from_text: read_hike_log,
  on.outside_change: @outside_changes += 1,
)

pub live finished_count = @saved.value.finished_count()

pub fn best_at(leg: Leg) -> Int? { @saved.value.best_at(leg) }
pub fn stars_at(leg: Leg) -> Int { @saved.value.stars_at(leg) }
pub fn is_helped(leg: Leg) -> Bool { @saved.value.is_helped(leg) }
pub fn hint_costs_a_star(leg: Leg) -> Bool { @saved.value.hint_costs_a_star(leg) }
pub fn leg_to_resume(hike: HikeNumber) -> Leg { @saved.value.first_unwon(hike) else Leg(hike, 1) }
pub fn trailhead() -> Leg { @saved.value.trailhead() }

pub fn record(leg: Leg, puzzle: Puzzle, round: Round) {
  // No handler, even one that's added later, can save a result for a round that isn't won.
  proved require covers_poles(puzzle, round.pitch.shape)

  @saved.change(it => it.note(leg, round.moves()))
}

// This goes by what's saved now, in case another tab has just earned the third star.
pub fn record_hint(leg: Leg) { @saved.change(it => it.note_hint(leg)) }
